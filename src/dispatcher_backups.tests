// When a backup wins, then how long it's waited for, and then how it loses its place.
import random
import ./clock { Seconds }
import ./dispatcher { Dispatcher }
import ./dispatcher_samples { after_call, bid_on_first, bids, breakdown, time_of_sale, won }
import ./planner { Price, Quote }
import ./protocol { Award, Bids, Timing }
import ./roster { Crew, Pickup, PickupId, Roster, TruckId }
import ./samples {
  crew_until, crew_with_overtime, pickup_on, straight_road, urgent_on, with_backups,
}

test "a backup wins at its own bid, unless it needs overtime and another truck doesn't" {
  (rival, backup, winner) = each(
    (Price(10), Price(900), 2),
    (Price(10), Price(10), 2),
    (Price(10, 1), Price(900), 2),
    (Price(10, 1), Price(900, 600), 2),
    (Price(900), Price(10, 1), 1),
  )

  var office = after_call(urgent_on(1), backup: 2)
  _ = office.receive(1, 1, bids(0, :refusal(:no_time), :price(rival)))
  _ = office.receive(1, 2, bids(0, :refusal(:no_time), :price(backup)))
  _ = office.tick(1)
  price = if winner == 2 { backup } else { rival }
  expect office.ledger.statuses[1] == :awaiting(winner, Award { number: 1, pickup: 1, price })
}

test "a broken truck's bid holds up nothing, whether it was the backup's or beat the backup's" {
  (broken, overtime, winner) = each((2, 0, 1), (1, 60, 2))
  var office = after_call(urgent_on(1), backup: 2)
  _ = office.receive(1, 1, bids(0, :refusal(:no_time), :price(Price(10))))
  _ = office.receive(1, 2, bids(0, :refusal(:no_time), :price(Price(90, overtime))))
  _ = office.receive(1, broken, breakdown)
  _ = office.tick(1)
  expect office.ledger.statuses[1].truck() == winner
}

data Offer { truck: TruckId, pickup: PickupId, price: Price }

// The first sale once every bid is in, worked out a pickup at a time.
fn model_sale(day: Roster, offers: [Offer]) -> Offer? {
  var winners = List<Offer>()
  for id, pickup in day.pickups {
    on_it = offers.filter(offer => offer.pickup == id)
    lowest = on_it.min_by(offer => (offer.price, offer.truck)) else continue
    backup = on_it.first_where(offer => day.crews[pickup.truck].backup == offer.truck) else lowest
    is_needless = backup.price.overtime > 0 and lowest.price.overtime == 0
    winners.push(if is_needless { lowest } else { backup })
  }

  winners.min_by(
    offer => (not day.pickups[offer.pickup].is_urgent, offer.price, offer.truck, offer.pickup)
  )
}

// There are few prices, so ties are common.
fn random_quote(edit rng: random.Rng, pickup: Pickup) -> Quote {
  if rng.chance(0.3) { return :refusal(:no_time) }
  :price(Price(rng.below(4), if pickup.is_urgent { rng.below(3) } else { 0 }))
}

test "pickups sell in the usual order, each counted at the bid that would win it" {
  var rng = random.new(each(0..500))
  pickups = List.filled_by(4, n => Pickup { ..pickup_on(n, n % 2), is_urgent: rng.chance(0.3) })
  day = with_backups(edit rng, straight_road(List.filled(5, crew_until(9000)), pickups))
  var office = Dispatcher(day, Timing {}), offers = List<Offer>()
  for truck in 0..2 { _ = office.receive(0, truck, breakdown) }
  _ = office.tick(0)
  for truck in 2..5 {
    var quotes = List<(PickupId, Quote)>()
    for id, pickup in pickups {
      quote = random_quote(edit rng, pickup)
      quotes.push((id, quote))
      if quote is :price(price) { offers.push(Offer { truck, pickup: id, price }) }
    }

    _ = office.receive(1, truck, :bids(Bids { asked_at: 0, quotes }))
  }

  _ = office.tick(1)
  Offer { truck, pickup, price } =
    model_sale(day, offers) else panic("each of these days has a bid")
  expect office.ledger.statuses[pickup] == :awaiting(truck, Award { number: 1, pickup, price })
}

test "a backup's win waits a minute for a truck that has yet to bid" {
  var office = after_call(backup: 2)
  _ = office.receive(1, 2, bids(0, :price(Price(200)), :price(Price(100))))
  expect time_of_sale(edit office, 1, 1) == 60
}

// Truck 2 is the backup. In each pair, only one of the two bids is waited for.
test "a backup and another truck never both wait for the other's expired bid" {
  (rival, backup, winner) = each(
    (Price(10), Price(900), 2),
    (Price(10, 1), Price(900, 600), 2),
    (Price(900), Price(10, 1), 1),
  )

  (expired, fresh) = each(((1, rival), (2, backup)), ((2, backup), (1, rival)))
  var office = after_call(urgent_on(1), backup: 2)
  _ = office.receive(1, expired.0, bids(0, :refusal(:no_time), :price(expired.1)))
  for now in [1, 601] { _ = office.tick(now) }

  _ = office.receive(602, fresh.0, bids(601, :refusal(:no_time), :price(fresh.1)))
  expect time_of_sale(edit office, 602, 1) == some(if expired.0 == winner { 661 } else { 602 })
  expect office.ledger.statuses[1].truck() == fresh.0
}

test "a backup is waited for after a win, though its last bid would lose for its overtime" {
  crew = crew_until(9000)
  day = straight_road([Crew { ..crew, backup: 2 }, crew, crew], [urgent_on(0), urgent_on(1)])
  var office = Dispatcher(day, Timing {})
  _ = office.receive(0, 0, breakdown)
  _ = office.tick(0)
  _ = office.receive(1, 1, bids(0, :price(Price(300)), :price(Price(400))))
  _ = office.receive(1, 2, bids(0, :price(Price(200, 60)), :price(Price(100))))
  expect time_of_sale(edit office, 1, 0) == 62 and office.ledger.is_awaiting(2, won)
}

test "a bid that leaves a backup owing another doesn't renew the wait for it" {
  var office = after_call(backup: 2)
  _ = office.receive(1, 1, bids(0, :price(Price(300)), :refusal(:no_time)))
  _ = office.receive(50, 2, :bids(Bids { asked_at: 0, quotes: [(1, :refusal(:no_time))] }))
  expect time_of_sale(edit office, 50, 0) == 60
}

// Truck 2 is the backup, and has won pickup 1 at time 1, though truck 1 bid least on pickup 0.
fn after_backup_wins() -> Dispatcher {
  var office = after_call(backup: 2)
  _ = office.receive(1, 1, bids(0, :price(Price(10)), :price(Price(20))))
  _ = office.receive(1, 2, bids(0, :price(Price(200)), :price(Price(100))))
  _ = office.tick(1)
  expect office.tick(2) == [(2, :award(won))]
  office
}

test "a backup has a minute to answer its award, and another to bid again" {
  var office = after_backup_wins()
  has_accepted = each(false, true)
  if has_accepted { _ = office.receive(50, 2, :accepted(won)) }
  expect time_of_sale(edit office, 50, 0) == some(if has_accepted { 110 } else { 62 })
  expect office.ledger.statuses[0].truck() == 1
}

test "a backup that declines and bids again wins again" {
  var office = after_backup_wins()
  _ = office.receive(4, 2, :declined(won))
  _ = office.tick(4)
  _ = office.receive(6, 2, bids(4, :price(Price(200)), :price(Price(150))))
  _ = office.tick(6)
  expect office.ledger.statuses
    == [:unserved, :awaiting(2, Award { number: 2, pickup: 1, price: Price(150) })]
}

test "a backup that declines a pickup three times may still bid, and keeps its place for another" {
  var office = after_call(backup: 2)
  _ = office.receive(0, 1, bids(0, :price(Price(10)), :price(Price(20))))
  for now in 1..=3 {
    _ = office.tick(now)
    _ = office.receive(now, 2, bids(now, :price(Price(200)), :price(Price(15))))
    _ = office.tick(now)
    award = Award { number: now, pickup: 1, price: Price(15) }
    expect office.ledger.is_awaiting(2, award)
    for _ in 0..3 { _ = office.receive(now + 1, 2, :declined(award)) }
  }

  (price, winner) = each((Price(19), 2), (Price(20), 1))
  _ = office.tick(4)
  _ = office.receive(4, 2, bids(4, :price(Price(200)), :price(price)))
  expect time_of_sale(edit office, 4, 1) == 4 and office.ledger.statuses[1].truck() == winner

  // If it has just won, the other pickup waits a minute for it.
  expect time_of_sale(edit office, 5, 0) == some(if winner == 2 { 65 } else { 5 })
  expect office.ledger.statuses[0].truck() != winner
}

// Truck 1 has bid 100 for pickup 0, and truck 2, its backup, has bid too. Silent truck 5 holds up
// the sale until time 100, as there were more breakdowns at 10 and 40. The backup wasn't asked
// about the last, so it's given up on at 70, which is when this ends.
fn after_giving_up(backup_bid: Seconds) -> Dispatcher {
  crew = crew_until(9000)
  crews = [Crew { ..crew, backup: 2 }, crew, crew_with_overtime(30, 9000), crew, crew, crew]
  pickups = [urgent_on(0), urgent_on(1, truck: 3), pickup_on(2, truck: 4), urgent_on(3, truck: 5)]
  var office = Dispatcher(straight_road(crews, pickups), Timing {})
  for now in 0..=70 {
    match now {
      0 => _ = office.receive(now, 0, breakdown)
      1 => _ = office.receive(now, 1, bid_on_first(0, 100))
      2 => _ = office.receive(now, 2, bid_on_first(0, backup_bid))
      10 => _ = office.receive(now, 3, breakdown)
      40 => _ = office.receive(now, 4, breakdown)
      else => {}
    }

    _ = office.tick(now)
  }

  office
}

test "a bid from before a backup was given up on wins only as any other truck's would" {
  (backup_bid, winner) = each((99, 2), (100, 1), (101, 1))
  var office = after_giving_up(backup_bid)
  expect time_of_sale(edit office, 71, 0) == 100 and office.ledger.statuses[0].truck() == winner
}

test "a backup's next bid has its place again, though it owes more, but a late copy doesn't" {
  (asked_at, winner) = each((10, 2), (0, 1))
  var office = after_giving_up(900)
  _ = office.receive(71, 2, bid_on_first(asked_at, 900))
  expect time_of_sale(edit office, 71, 0) == 100 and office.ledger.statuses[0].truck() == winner
}

test "a breakdown has a backup waited for again, but doesn't give its earlier bid its place back" {
  var office = after_giving_up(900)
  _ = office.receive(71, 5, breakdown)
  expect time_of_sale(edit office, 71, 0) == 131 and office.ledger.statuses[0].truck() == 1
}
