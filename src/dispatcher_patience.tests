// How long the dispatcher waits for a silent truck, to the second. patience.tests has drawn days.
import ./dispatcher { Dispatcher }
import ./dispatcher_samples {
  after_award, after_call, bid_on_first, bid_on_second, bids, breakdown, call, time_of_sale, won,
}
import ./planner { Price }
import ./protocol { Award, Report, Timing }
import ./samples { crew_until, pickup_on, straight_road }

test "a silent truck is asked again, and holds up the sale for a minute" {
  var office = after_call()
  _ = office.receive(9, 1, bids(0, :price(Price(300)), :price(Price(400))))
  expect office.tick(9).is_empty() and office.tick(10) == [(2, call(10, [0, 1]))]

  _ = office.tick(59)
  expect office.ledger.unserved() == [0, 1]
  _ = office.tick(60)
  expect office.ledger.unserved() == [1]
}

test "a bid that expires during the auction holds up a dearer one for a minute, but not a tie" {
  var office = after_call()
  expired = each(299, 300)
  _ = office.receive(1, 1, bids(0, :price(Price(expired)), :refusal(:no_time)))
  for now in [1, 601] { _ = office.tick(now) }

  _ = office.receive(602, 2, bids(601, :price(Price(300)), :refusal(:no_time)))
  _ = office.tick(660)
  expect office.ledger.unserved().has(0) == (expired < 300)
  _ = office.tick(661)
  expect office.ledger.statuses[0].truck() == 2
}

test "a truck that has been given up on holds up neither the next sale nor a declined one" {
  var office = after_call()
  _ = office.receive(60, 1, bids(0, :price(Price(200)), :price(Price(100))))
  _ = office.tick(60)
  _ = office.receive(61, 1, :accepted(won))

  // Truck 1 wins the last pickup, and declines it after a second in which nothing is for sale.
  for (number, now) in [(2, 61), (3, 64)] {
    _ = office.tick(now)
    _ = office.receive(now + 1, 1, bid_on_first(now, 50))
    _ = office.tick(now + 1)
    award = Award { number, pickup: 0, price: Price(50) }
    expect office.tick(now + 2) == [(1, :award(award))]
    _ = office.receive(now + 3, 1, :declined(award))
  }
}

test "a truck that missed one call as an auction ended is still waited for in the next" {
  var office = after_call()
  _ = office.receive(1, 1, bids(0, :price(Price(100)), :price(Price(400))))
  _ = office.receive(1, 2, bids(0, :price(Price(300)), :price(Price(350))))
  _ = office.tick(1)
  _ = office.receive(2, 1, :accepted(Award { number: 1, pickup: 0, price: Price(100) }))

  // This call is lost, and isn't repeated, since the last pickup is sold without it.
  expect office.tick(2) == [(1, call(2, [1]))]
  _ = office.tick(3)
  _ = office.receive(200, 2, :declined(Award { number: 2, pickup: 1, price: Price(350) }))

  _ = office.tick(200)
  _ = office.receive(201, 2, bid_on_second(200, 900))
  _ = office.tick(259)
  expect office.ledger.unserved() == [1]
  _ = office.tick(260)
  expect office.ledger.unserved().is_empty()
}

test "a truck that wins on a bid made during the wait has a full minute to answer" {
  var office = after_call()
  _ = office.receive(1, 1, bids(0, :price(Price(300)), :price(Price(400))))
  _ = office.receive(59, 2, bid_on_second(0, 100))
  expect time_of_sale(edit office, 59, 0) == 120
}

test "a report that settles an award doesn't start the wait for a bid again" {
  var office = after_award()
  _ = office.receive(50, 2, :report(Report { collected: [1], is_broken: false }))
  expect office.tick(50) == [(2, call(50, [0]))]
  expect time_of_sale(edit office, 51, 0) == 63
}

test "a report that settles an award restores patience if no bid is needed" {
  var office = after_award()
  expect time_of_sale(edit office, 4, 0) == 63
  _ = office.receive(100, 2, :report(Report { collected: [1], is_broken: false }))
  _ = office.tick(100)

  _ = office.receive(200, 1, :declined(Award { number: 2, pickup: 0, price: Price(300) }))
  _ = office.tick(200)
  _ = office.receive(201, 1, bid_on_first(200, 900))
  expect time_of_sale(edit office, 201, 0) == 260
}

// Truck 1 has won pickup 0, and still has its own pickup 1. Truck 2 bid 200 and truck 3 bid 300, on
// a call at time 0.
fn before_second_breakdown() -> Dispatcher {
  day = straight_road(List.filled(4, crew_until(9000)), [pickup_on(0), pickup_on(1, truck: 1)])
  var office = Dispatcher(day, Timing {})
  _ = office.receive(0, 0, breakdown)
  _ = office.tick(0)
  for truck in 1..=3 { _ = office.receive(1, truck, bid_on_first(0, 100 * truck)) }

  _ = office.tick(1)
  _ = office.receive(2, 1, :accepted(Award { number: 1, pickup: 0, price: Price(100) }))
  _ = office.tick(2)
  office
}

test "a silent truck that wins on an earlier bid isn't waited for any longer" {
  var office = before_second_breakdown()
  _ = office.receive(100, 1, breakdown)
  _ = office.tick(100)
  expect office.ledger.statuses is [:awaiting(2, _), :unserved]

  _ = office.receive(101, 3, bids(100, :price(Price(300)), :price(Price(300))))
  expect time_of_sale(edit office, 101, 1) == 160
}

test "the waits for a truck that's been silent since a breakdown add up, until it answers" {
  var office = before_second_breakdown()
  _ = office.tick(600)
  _ = office.receive(601, 1, :report(Report { collected: [1], is_broken: true }))
  _ = office.tick(601)

  // Truck 2's bid has just expired. It holds up the sale for 50 seconds, until truck 3 bids less.
  _ = office.receive(602, 3, bid_on_first(601, 300))
  _ = office.tick(649)
  _ = office.receive(650, 3, bid_on_first(601, 150))
  expect time_of_sale(edit office, 650, 0) == 650

  _ = office.tick(651)
  has_answered = each(false, true)
  if has_answered { _ = office.receive(660, 2, bid_on_first(649, 200)) }

  _ = office.tick(1299)
  _ = office.receive(1300, 3, :declined(Award { number: 2, pickup: 0, price: Price(150) }))
  _ = office.tick(1300)
  _ = office.receive(1301, 3, bid_on_first(1300, 300))
  expect time_of_sale(edit office, 1301, 0) == some(if has_answered { 1360 } else { 1310 })
}
