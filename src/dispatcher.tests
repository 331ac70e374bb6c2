import random
import ./planner { Quote }
import ./protocol { Bids, Call, Report }
import ./roster { Crew, Pickup }
import ./samples {
  crew_until, crew_with_overtime, pickup_on, straight_road, urgent_on, with_backups,
}

fn call(asked_at: Size, pickups: [PickupId]) -> ToTruck { :call(Call { asked_at, pickups }) }

// Bids on pickups 0 and 1.
fn bids(asked_at: Size, first: Quote, second: Quote) -> ToDispatcher {
  :bids(Bids { asked_at, quotes: [(0, first), (1, second)] })
}

fn bid_on_first(asked_at: Size, seconds: clock.Seconds) -> ToDispatcher {
  :bids(Bids { asked_at, quotes: [(0, :price(Price(seconds)))] })
}

fn bid_on_second(asked_at: Size, seconds: clock.Seconds) -> ToDispatcher {
  :bids(Bids { asked_at, quotes: [(1, :price(Price(seconds)))] })
}

const breakdown = ToDispatcher.report(Report { collected: [], is_broken: true })

// Runs the dispatcher with nothing more heard, and returns when it sells the pickup.
fn time_of_sale(edit office: Dispatcher, from: Time, pickup: PickupId) -> Time? {
  for now in from..9000 {
    _ = office.tick(now)
    if office.ledger.statuses[pickup] is not :unserved { return now }
  }

  none
}

// Truck 0 has left pickups 0 and 1, and trucks 1 and 2 were called at time 0. Truck 3 takes glass.
fn after_call(second: Pickup = pickup_on(1), backup: TruckId? = none) -> Dispatcher {
  crew = crew_until(9000)
  crews = [Crew { ..crew, backup }, crew, crew, crew_until(9000, "glass")]
  var office = Dispatcher(straight_road(crews, [pickup_on(0), second]), Timing {})
  expect office.tick(0).is_empty()
  expect office.receive(0, 0, breakdown) == :noted(1)
  expect office.tick(0) == [(1, call(0, [0, 1])), (2, call(0, [0, 1]))]
  office
}

const won = Award { number: 1, pickup: 1, price: Price(100) }

// Both trucks have bid, and truck 2 was sent its award at time 3.
fn after_award() -> Dispatcher {
  var office = after_call()
  _ = office.receive(1, 1, bids(0, :price(Price(300)), :price(Price(400))))
  expect office.tick(1).is_empty() and office.ledger.unserved() == [0, 1]

  _ = office.receive(2, 2, bids(0, :price(Price(200)), :price(Price(100))))
  expect office.tick(2).is_empty()
  expect office.tick(3) == [(2, :award(won))]
  office
}

test "a winner bids again before the next sale, and its old bids don't count" {
  var office = after_award()
  _ = office.receive(5, 2, :accepted(won))
  expect office.tick(5) == [(2, call(5, [0]))]

  _ = office.receive(6, 2, bids(0, :price(Price(200)), :price(Price(100))))
  expect office.tick(6).is_empty() and office.ledger.unserved() == [0]

  _ = office.receive(7, 2, bid_on_first(5, 301))
  _ = office.tick(7)
  expect office.tick(8) == [(1, :award(Award { number: 2, pickup: 0, price: Price(300) }))]
}

test "a bid from before a win doesn't count, even if the win took no time" {
  var office = after_call()
  _ = office.receive(0, 1, bids(0, :price(Price(300)), :price(Price(400))))
  _ = office.receive(0, 2, bids(0, :price(Price(200)), :price(Price(100))))
  _ = office.tick(0)
  _ = office.receive(0, 2, :accepted(won))
  _ = office.tick(0)

  _ = office.receive(0, 2, bids(0, :price(Price(200)), :price(Price(100))))
  _ = office.tick(0)
  expect office.ledger.statuses == [:unserved, :assigned(2)]
}

test "while a winner is awaited, a pickup that another truck bid less for is sold" {
  var office = after_call()
  _ = office.receive(1, 1, bids(0, :price(Price(199)), :price(Price(400))))
  _ = office.receive(1, 2, bids(0, :price(Price(200)), :price(Price(100))))
  for now in 1..=2 { _ = office.tick(now) }
  expect office.ledger.statuses is [:awaiting(1, _), :awaiting(2, _)]
}

test "while a winner is awaited, a pickup that it refused is sold" {
  var office = after_call()
  _ = office.receive(1, 1, bids(0, :price(Price(300)), :price(Price(400))))
  _ = office.receive(1, 2, bids(0, :refusal(:too_heavy), :price(Price(100))))
  for now in 1..=2 { _ = office.tick(now) }
  expect office.ledger.statuses is [:awaiting(1, _), :awaiting(2, _)]
}

test "a truck that bids while its award is unanswered wins nothing more" {
  var office = after_award()
  _ = office.receive(4, 2, bids(3, :price(Price(1)), :price(Price(1))))
  for now in 4..100 { _ = office.tick(now) }
  expect office.ledger.statuses is [:awaiting(1, _), :awaiting(2, _)]
}

test "a declined pickup is auctioned again" {
  var office = after_award()
  _ = office.receive(5, 2, :declined(won))
  expect office.tick(5) == [(2, call(5, [0, 1]))]
}

test "an unanswered award is repeated and never resold, while the rest are sold" {
  var office = after_award(), repeats = 0
  for now in 4..=10_003 {
    repeats += office.tick(now).count(sent => sent == (2, :award(won)))
  }

  expect repeats == 1000
  expect office.ledger.statuses
    == [:awaiting(1, Award { number: 2, pickup: 0, price: Price(300) }), :awaiting(2, won)]
}

test "a silent truck is asked again, and holds up the sale for a minute" {
  var office = after_call()
  _ = office.receive(9, 1, bids(0, :price(Price(300)), :price(Price(400))))
  expect office.tick(9).is_empty() and office.tick(10) == [(2, call(10, [0, 1]))]

  _ = office.tick(59)
  expect office.ledger.unserved() == [0, 1]
  _ = office.tick(60)
  expect office.ledger.unserved() == [1]
}

test "a truck that has been given up on holds up neither the next sale nor a declined one" {
  var office = after_call()
  _ = office.receive(60, 1, bids(0, :price(Price(200)), :price(Price(100))))
  _ = office.tick(60)
  _ = office.receive(61, 1, :accepted(won))

  // Truck 1 wins the last pickup, and declines it after a second in which nothing is for sale.
  for (number, now) in [(2, 61), (3, 64)] {
    _ = office.tick(now)
    _ = office.receive(now + 1, 1, bid_on_first(now, 50))
    _ = office.tick(now + 1)
    award = Award { number, pickup: 0, price: Price(50) }
    expect office.tick(now + 2) == [(1, :award(award))]
    _ = office.receive(now + 3, 1, :declined(award))
  }
}

test "a truck that missed one call as an auction ended is still waited for in the next" {
  var office = after_call()
  _ = office.receive(1, 1, bids(0, :price(Price(100)), :price(Price(400))))
  _ = office.receive(1, 2, bids(0, :price(Price(300)), :price(Price(350))))
  _ = office.tick(1)
  _ = office.receive(2, 1, :accepted(Award { number: 1, pickup: 0, price: Price(100) }))

  // This call is lost, and isn't repeated, since the last pickup is sold without it.
  expect office.tick(2) == [(1, call(2, [1]))]
  _ = office.tick(3)
  _ = office.receive(200, 2, :declined(Award { number: 2, pickup: 1, price: Price(350) }))

  _ = office.tick(200)
  _ = office.receive(201, 2, bid_on_second(200, 900))
  _ = office.tick(259)
  expect office.ledger.unserved() == [1]
  _ = office.tick(260)
  expect office.ledger.unserved().is_empty()
}

test "only an answer to its latest call has a truck called again early" {
  var office = after_call()
  _ = office.tick(10)
  asked_at = each(0, 10)
  _ = office.receive(12, 1, bid_on_first(asked_at, 300))
  expect office.tick(12).has((1, call(12, [0, 1]))) == (asked_at == 10)
}

test "a bid wins nothing once it's over ten minutes old, and is asked for again" {
  var office = after_call()
  _ = office.receive(1, 1, bids(0, :price(Price(300)), :price(Price(400))))
  now = each(600, 601)
  expect office.tick(now).has((1, call(now, [0, 1])))
  expect office.ledger.unserved().size == if now == 600 { 1 } else { 2 }
}

test "a bid that expires during the auction holds up a dearer one for a minute, but not a tie" {
  var office = after_call()
  expired = each(299, 300)
  _ = office.receive(1, 1, bids(0, :price(Price(expired)), :refusal(:no_time)))
  for now in [1, 601] { _ = office.tick(now) }

  _ = office.receive(602, 2, bids(601, :price(Price(300)), :refusal(:no_time)))
  _ = office.tick(660)
  expect office.ledger.unserved().has(0) == (expired < 300)
  _ = office.tick(661)
  expect office.ledger.statuses[0].truck() == 2
}

test "a tie goes to the first truck and the first pickup" {
  var office = after_call()
  for truck in [2, 1] {
    _ = office.receive(1, truck, bids(0, :price(Price(50)), :price(Price(50))))
  }

  _ = office.tick(1)
  expect office.ledger.statuses[0].truck() == 1 and office.ledger.unserved() == [1]
}

test "a truck isn't asked again after it refuses, or after its shift" {
  var office = after_call()
  _ = office.receive(1, 1, bids(0, :refusal(:no_time), :refusal(:too_heavy)))
  expect office.tick(8000) == [(2, call(8000, [0, 1]))]
  expect office.tick(9001).is_empty() and office.ledger.unserved() == [0, 1]
}

test "after its shift, a truck is called about urgent pickups only, until its overtime ends" {
  crews = [crew_until(9000), crew_with_overtime(100, 200)]
  var office = Dispatcher(straight_road(crews, [pickup_on(0), urgent_on(1)]), Timing {})
  _ = office.receive(0, 0, breakdown)
  expect office.tick(100) == [(1, call(100, [0, 1]))]
  expect office.tick(200) == [(1, call(200, [1]))]
  expect office.tick(300).is_empty()
}

test "a report that settles an award doesn't start the wait for a bid again" {
  var office = after_award()
  _ = office.receive(50, 2, :report(Report { collected: [1], is_broken: false }))
  expect office.tick(50) == [(2, call(50, [0]))]
  expect time_of_sale(edit office, 51, 0) == 63
}

// Truck 1 has won pickup 0, and still has its own pickup 1. Truck 2 bid 200 and truck 3 bid 300, on
// a call at time 0.
fn before_second_breakdown() -> Dispatcher {
  day = straight_road(List.filled(4, crew_until(9000)), [pickup_on(0), pickup_on(1, truck: 1)])
  var office = Dispatcher(day, Timing {})
  _ = office.receive(0, 0, breakdown)
  _ = office.tick(0)
  for truck in 1..=3 { _ = office.receive(1, truck, bid_on_first(0, 100 * truck)) }

  _ = office.tick(1)
  _ = office.receive(2, 1, :accepted(Award { number: 1, pickup: 0, price: Price(100) }))
  _ = office.tick(2)
  office
}

test "a silent truck that wins on an earlier bid isn't waited for any longer" {
  var office = before_second_breakdown()
  _ = office.receive(100, 1, breakdown)
  _ = office.tick(100)
  expect office.ledger.statuses is [:awaiting(2, _), :unserved]

  _ = office.receive(101, 3, bids(100, :price(Price(300)), :price(Price(300))))
  expect time_of_sale(edit office, 101, 1) == 160
}

test "the waits for a truck that's been silent since a breakdown add up, until it answers" {
  var office = before_second_breakdown()
  _ = office.tick(600)
  _ = office.receive(601, 1, :report(Report { collected: [1], is_broken: true }))
  _ = office.tick(601)

  // Truck 2's bid has just expired. It holds up the sale for 50 seconds, until truck 3 bids less.
  _ = office.receive(602, 3, bid_on_first(601, 300))
  _ = office.tick(649)
  _ = office.receive(650, 3, bid_on_first(601, 150))
  expect time_of_sale(edit office, 650, 0) == 650

  _ = office.tick(651)
  has_answered = each(false, true)
  if has_answered { _ = office.receive(660, 2, bid_on_first(649, 200)) }

  _ = office.tick(1299)
  _ = office.receive(1300, 3, :declined(Award { number: 2, pickup: 0, price: Price(150) }))
  _ = office.tick(1300)
  _ = office.receive(1301, 3, bid_on_first(1300, 300))
  expect time_of_sale(edit office, 1301, 0) == some(if has_answered { 1360 } else { 1310 })
}

test "a truck that wins on a bid made during the wait has a full minute to answer" {
  var office = after_call()
  _ = office.receive(1, 1, bids(0, :price(Price(300)), :price(Price(400))))
  _ = office.receive(59, 2, bid_on_second(0, 100))
  expect time_of_sale(edit office, 59, 0) == 120
}

test "a report that settles an award restores patience if no bid is needed" {
  var office = after_award()
  expect time_of_sale(edit office, 4, 0) == 63
  _ = office.receive(100, 2, :report(Report { collected: [1], is_broken: false }))
  _ = office.tick(100)

  _ = office.receive(200, 1, :declined(Award { number: 2, pickup: 0, price: Price(300) }))
  _ = office.tick(200)
  _ = office.receive(201, 1, bid_on_first(200, 900))
  expect time_of_sale(edit office, 201, 0) == 260
}

// Pickup 1 is urgent, and has gone to truck 2 at time 1, though pickup 0 was cheaper.
fn after_urgent_award() -> Dispatcher {
  var office = after_call(urgent_on(1))
  _ = office.receive(1, 1, bids(0, :price(Price(10)), :price(Price(400))))
  _ = office.receive(1, 2, bids(0, :price(Price(20)), :price(Price(100))))
  _ = office.tick(1)
  expect office.ledger.statuses == [:unserved, :awaiting(2, won)]
  office
}

test "an unanswered urgent award holds up an ordinary pickup for a minute" {
  var office = after_urgent_award()
  expect time_of_sale(edit office, 2, 0) == 62
}

test "an ordinary pickup is sold once the urgent one is accepted, but not if it's declined" {
  var office = after_urgent_award()
  _ = office.tick(2)
  is_accepted = each(false, true)
  _ = office.receive(4, 2, if is_accepted { :accepted(won) } else { :declined(won) })
  _ = office.tick(4)
  expect office.ledger.unserved() == if is_accepted { [] } else { [0, 1] }
}

test "an urgent pickup that every truck has refused holds up nothing" {
  var office = after_call(urgent_on(1))
  for truck in [1, 2] {
    _ = office.receive(1, truck, bids(0, :price(Price(10)), :refusal(:no_time)))
  }

  expect time_of_sale(edit office, 1, 0) == 1
}

test "a truck that owes a bid on an urgent pickup holds up an ordinary one for a minute" {
  var office = after_call(urgent_on(1))
  _ = office.receive(1, 1, bids(0, :price(Price(10)), :refusal(:no_time)))
  _ = office.receive(0, 2, bid_on_first(0, 20))
  expect time_of_sale(edit office, 1, 0) == 60
}

test "the least overtime wins an urgent pickup, then the lowest price, then the first truck" {
  (first, second, winner) = each(
    (Price(10, 1), Price(900), 2),
    (Price(10, 61), Price(900, 60), 2),
    (Price(11, 60), Price(10, 60), 2),
    (Price(10, 60), Price(10, 60), 1),
  )

  var office = after_call(urgent_on(1))
  _ = office.receive(1, 1, bids(0, :refusal(:no_time), :price(first)))
  _ = office.receive(1, 2, bids(0, :refusal(:no_time), :price(second)))
  _ = office.tick(1)
  expect office.ledger.statuses[1].truck() == winner
}

test "an expired bid is waited for if it added less overtime, and not if it was only cheaper" {
  (expired, sold_at) = each((Price(900, 59), 661), (Price(10, 61), 602))
  var office = after_call(urgent_on(1))
  _ = office.receive(1, 1, bids(0, :refusal(:no_time), :price(expired)))
  for now in [1, 601] { _ = office.tick(now) }

  _ = office.receive(602, 2, bids(601, :price(Price(1)), :price(Price(300, 60))))
  expect time_of_sale(edit office, 602, 1) == sold_at and office.ledger.unserved() == [0]
}

// Truck 1's last bid is 602 seconds old when truck 2's arrives.
test "overtime that was growing is taken to have grown since its bid expired" {
  (earlier, rival, sold_at) = each((99, 701, 702), (99, 710, 710), (100, 701, 761))
  var office = after_call(urgent_on(1))
  _ = office.receive(1, 1, bids(0, :refusal(:no_time), :price(Price(10, earlier))))
  _ = office.receive(101, 1, bids(100, :refusal(:no_time), :price(Price(10, 100))))
  _ = office.receive(101, 1, :report(Report { collected: [], is_broken: false }))
  _ = office.tick(701)
  _ = office.receive(702, 2, bids(701, :refusal(:no_time), :price(Price(10, rival))))
  expect time_of_sale(edit office, 702, 1) == sold_at
}

test "an urgent pickup doesn't hold up another waste" {
  crews = [crew_until(9000), crew_until(9000), crew_until(9000, "glass"), crew_until(9000, "glass")]
  day = straight_road(crews, [urgent_on(0), pickup_on(1, truck: 2, waste: "glass")])
  var office = Dispatcher(day, Timing {})
  for truck in [0, 2] { _ = office.receive(0, truck, breakdown) }
  _ = office.tick(0)
  _ = office.receive(1, 3, bid_on_second(0, 10))
  expect time_of_sale(edit office, 1, 1) == 1
}

// Truck 2 is called about pickup 0 at time 4, while urgent pickup 2 is with truck 1. That's
// declined at 40, so truck 2's answer at 44 leaves it owing another, which is due by 84.
test "an urgent pickup waits for a truck that answers each call in time, but is never up to date" {
  day = straight_road(List.filled(3, crew_until(9000)), [pickup_on(0), urgent_on(1), urgent_on(2)])
  var office = Dispatcher(day, Timing {})
  _ = office.receive(0, 0, breakdown)
  _ = office.tick(0)
  for (truck, second, third) in [(1, 900, 200), (2, 100, 900)] {
    quotes: List<(PickupId, Quote)> = [
      (0, :price(Price(10))),
      (1, :price(Price(second))),
      (2, :price(Price(third))),
    ]
    _ = office.receive(1, truck, :bids(Bids { asked_at: 0, quotes }))
  }

  for now in 1..=3 { _ = office.tick(now) }
  _ = office.receive(4, 2, :accepted(won))
  expect office.tick(4) == [(2, call(4, [0]))]

  _ = office.receive(40, 1, :declined(Award { number: 2, pickup: 2, price: Price(200) }))
  _ = office.tick(40)
  quotes: List<(PickupId, Quote)> = [(0, :price(Price(20))), (2, :refusal(:no_time))]
  _ = office.receive(44, 1, :bids(Bids { asked_at: 40, quotes }))
  _ = office.receive(44, 2, bid_on_first(4, 10))
  expect time_of_sale(edit office, 44, 0) == 104
}

test "a backup wins at its own bid, unless it needs overtime and another truck doesn't" {
  (rival, backup, winner) = each(
    (Price(10), Price(900), 2),
    (Price(10), Price(10), 2),
    (Price(10, 1), Price(900), 2),
    (Price(10, 1), Price(900, 600), 2),
    (Price(900), Price(10, 1), 1),
  )

  var office = after_call(urgent_on(1), backup: 2)
  _ = office.receive(1, 1, bids(0, :refusal(:no_time), :price(rival)))
  _ = office.receive(1, 2, bids(0, :refusal(:no_time), :price(backup)))
  _ = office.tick(1)
  price = if winner == 2 { backup } else { rival }
  expect office.ledger.statuses[1] == :awaiting(winner, Award { number: 1, pickup: 1, price })
}

// Truck 2 is the backup, and has won pickup 1 at time 1, though truck 1 bid least on pickup 0.
fn after_backup_wins() -> Dispatcher {
  var office = after_call(backup: 2)
  _ = office.receive(1, 1, bids(0, :price(Price(10)), :price(Price(20))))
  _ = office.receive(1, 2, bids(0, :price(Price(200)), :price(Price(100))))
  _ = office.tick(1)
  expect office.tick(2) == [(2, :award(won))]
  office
}

test "a backup has a minute to answer its award, and another to bid again" {
  var office = after_backup_wins()
  has_accepted = each(false, true)
  if has_accepted { _ = office.receive(50, 2, :accepted(won)) }
  expect time_of_sale(edit office, 50, 0) == some(if has_accepted { 110 } else { 62 })
  expect office.ledger.statuses[0].truck() == 1
}

test "a backup that declines and bids again wins again" {
  var office = after_backup_wins()
  _ = office.receive(4, 2, :declined(won))
  _ = office.tick(4)
  _ = office.receive(6, 2, bids(4, :price(Price(200)), :price(Price(150))))
  _ = office.tick(6)
  expect office.ledger.statuses
    == [:unserved, :awaiting(2, Award { number: 2, pickup: 1, price: Price(150) })]
}

test "a backup's win waits a minute for a truck that has yet to bid" {
  var office = after_call(backup: 2)
  _ = office.receive(1, 2, bids(0, :price(Price(200)), :price(Price(100))))
  expect time_of_sale(edit office, 1, 1) == 60
}

// Truck 2 is the backup. In each pair, only one of the two bids is waited for.
test "a backup and another truck never both wait for the other's expired bid" {
  (rival, backup, winner) = each(
    (Price(10), Price(900), 2),
    (Price(10, 1), Price(900, 600), 2),
    (Price(900), Price(10, 1), 1),
  )

  (expired, fresh) = each(((1, rival), (2, backup)), ((2, backup), (1, rival)))
  var office = after_call(urgent_on(1), backup: 2)
  _ = office.receive(1, expired.0, bids(0, :refusal(:no_time), :price(expired.1)))
  for now in [1, 601] { _ = office.tick(now) }

  _ = office.receive(602, fresh.0, bids(601, :refusal(:no_time), :price(fresh.1)))
  expect time_of_sale(edit office, 602, 1) == some(if expired.0 == winner { 661 } else { 602 })
  expect office.ledger.statuses[1].truck() == fresh.0
}

test "a broken truck's bid holds up nothing, whether it was the backup's or beat the backup's" {
  (broken, overtime, winner) = each((2, 0, 1), (1, 60, 2))
  var office = after_call(urgent_on(1), backup: 2)
  _ = office.receive(1, 1, bids(0, :refusal(:no_time), :price(Price(10))))
  _ = office.receive(1, 2, bids(0, :refusal(:no_time), :price(Price(90, overtime))))
  _ = office.receive(1, broken, breakdown)
  _ = office.tick(1)
  expect office.ledger.statuses[1].truck() == winner
}

// The first sale once every bid is in, worked out a pickup at a time.
fn model_sale(day: Roster, offers: [Offer]) -> Offer? {
  var winners = List<Offer>()
  for id, pickup in day.pickups {
    on_it = offers.filter(offer => offer.pickup == id)
    lowest = on_it.min_by(offer => (offer.price, offer.truck)) else continue
    backup = on_it.first_where(offer => day.crews[pickup.truck].backup == offer.truck) else lowest
    is_needless = backup.price.overtime > 0 and lowest.price.overtime == 0
    winners.push(if is_needless { lowest } else { backup })
  }

  winners.min_by(
    offer => (not day.pickups[offer.pickup].is_urgent, offer.price, offer.truck, offer.pickup)
  )
}

// There are few prices, so ties are common.
fn random_quote(edit rng: random.Rng, pickup: Pickup) -> Quote {
  if rng.chance(0.3) { return :refusal(:no_time) }
  :price(Price(rng.below(4), if pickup.is_urgent { rng.below(3) } else { 0 }))
}

test "pickups sell in the usual order, each counted at the bid that would win it" {
  var rng = random.new(each(0..500))
  pickups = List.filled_by(4, n => Pickup { ..pickup_on(n, n % 2), is_urgent: rng.chance(0.3) })
  day = with_backups(edit rng, straight_road(List.filled(5, crew_until(9000)), pickups))
  var office = Dispatcher(day, Timing {}), offers = List<Offer>()
  for truck in 0..2 { _ = office.receive(0, truck, breakdown) }
  _ = office.tick(0)
  for truck in 2..5 {
    var quotes = List<(PickupId, Quote)>()
    for id, pickup in pickups {
      quote = random_quote(edit rng, pickup)
      quotes.push((id, quote))
      if quote is :price(price) { offers.push(Offer { truck, pickup: id, price }) }
    }

    _ = office.receive(1, truck, :bids(Bids { asked_at: 0, quotes }))
  }

  _ = office.tick(1)
  Offer { truck, pickup, price } =
    model_sale(day, offers) else panic("each of these days has a bid")
  expect office.ledger.statuses[pickup] == :awaiting(truck, Award { number: 1, pickup, price })
}

test "a backup is waited for after a win, though its last bid would lose for its overtime" {
  crew = crew_until(9000)
  day = straight_road([Crew { ..crew, backup: 2 }, crew, crew], [urgent_on(0), urgent_on(1)])
  var office = Dispatcher(day, Timing {})
  _ = office.receive(0, 0, breakdown)
  _ = office.tick(0)
  _ = office.receive(1, 1, bids(0, :price(Price(300)), :price(Price(400))))
  _ = office.receive(1, 2, bids(0, :price(Price(200, 60)), :price(Price(100))))
  expect time_of_sale(edit office, 1, 0) == 62 and office.ledger.is_awaiting(2, won)
}

test "a bid that leaves a backup owing another doesn't renew the wait for it" {
  var office = after_call(backup: 2)
  _ = office.receive(1, 1, bids(0, :price(Price(300)), :refusal(:no_time)))
  _ = office.receive(50, 2, :bids(Bids { asked_at: 0, quotes: [(1, :refusal(:no_time))] }))
  expect time_of_sale(edit office, 50, 0) == 60
}

// Truck 1 has bid 100 for pickup 0, and truck 2, its backup, has bid too. Silent truck 5 holds up
// the sale until time 100, as there were more breakdowns at 10 and 40. The backup wasn't asked
// about the last, so it's given up on at 70, which is when this ends.
fn after_giving_up(backup_bid: clock.Seconds) -> Dispatcher {
  crew = crew_until(9000)
  crews = [Crew { ..crew, backup: 2 }, crew, crew_with_overtime(30, 9000), crew, crew, crew]
  pickups = [urgent_on(0), urgent_on(1, truck: 3), pickup_on(2, truck: 4), urgent_on(3, truck: 5)]
  var office = Dispatcher(straight_road(crews, pickups), Timing {})
  for now in 0..=70 {
    match now {
      0 => _ = office.receive(now, 0, breakdown)
      1 => _ = office.receive(now, 1, bid_on_first(0, 100))
      2 => _ = office.receive(now, 2, bid_on_first(0, backup_bid))
      10 => _ = office.receive(now, 3, breakdown)
      40 => _ = office.receive(now, 4, breakdown)
      else => {}
    }

    _ = office.tick(now)
  }

  office
}

test "a bid from before a backup was given up on wins only as any other truck's would" {
  (backup_bid, winner) = each((99, 2), (100, 1), (101, 1))
  var office = after_giving_up(backup_bid)
  expect time_of_sale(edit office, 71, 0) == 100 and office.ledger.statuses[0].truck() == winner
}

test "a backup's next bid has its place again, though it owes more, but a late copy doesn't" {
  (asked_at, winner) = each((10, 2), (0, 1))
  var office = after_giving_up(900)
  _ = office.receive(71, 2, bid_on_first(asked_at, 900))
  expect time_of_sale(edit office, 71, 0) == 100 and office.ledger.statuses[0].truck() == winner
}

test "a breakdown has a backup waited for again, but doesn't give its earlier bid its place back" {
  var office = after_giving_up(900)
  _ = office.receive(71, 5, breakdown)
  expect time_of_sale(edit office, 71, 0) == 131 and office.ledger.statuses[0].truck() == 1
}

test "a backup that declines a pickup three times may still bid, and keeps its place for another" {
  var office = after_call(backup: 2)
  _ = office.receive(0, 1, bids(0, :price(Price(10)), :price(Price(20))))
  for now in 1..=3 {
    _ = office.tick(now)
    _ = office.receive(now, 2, bids(now, :price(Price(200)), :price(Price(15))))
    _ = office.tick(now)
    award = Award { number: now, pickup: 1, price: Price(15) }
    expect office.ledger.is_awaiting(2, award)
    for _ in 0..3 { _ = office.receive(now + 1, 2, :declined(award)) }
  }

  (price, winner) = each((Price(19), 2), (Price(20), 1))
  _ = office.tick(4)
  _ = office.receive(4, 2, bids(4, :price(Price(200)), :price(price)))
  expect time_of_sale(edit office, 4, 1) == 4 and office.ledger.statuses[1].truck() == winner

  // If it has just won, the other pickup waits a minute for it.
  expect time_of_sale(edit office, 5, 0) == some(if winner == 2 { 65 } else { 5 })
  expect office.ledger.statuses[0].truck() != winner
}
