// How the dispatcher sells urgent pickups first, and weighs the overtime in their bids.
import ./dispatcher { Dispatcher }
import ./dispatcher_samples {
  after_call, bid_on_first, bid_on_second, bids, breakdown, call, time_of_sale, won,
}
import ./planner { Price, Quote }
import ./protocol { Award, Bids, Report, Timing }
import ./roster { PickupId }
import ./samples { crew_until, crew_with_overtime, pickup_on, straight_road, urgent_on }

test "an urgent pickup that every truck has refused holds up nothing" {
  var office = after_call(urgent_on(1))
  for truck in [1, 2] {
    _ = office.receive(1, truck, bids(0, :price(Price(10)), :refusal(:no_time)))
  }

  expect time_of_sale(edit office, 1, 0) == 1
}

test "a truck that owes a bid on an urgent pickup holds up an ordinary one for a minute" {
  var office = after_call(urgent_on(1))
  _ = office.receive(1, 1, bids(0, :price(Price(10)), :refusal(:no_time)))
  _ = office.receive(0, 2, bid_on_first(0, 20))
  expect time_of_sale(edit office, 1, 0) == 60
}

test "an urgent pickup doesn't hold up another waste" {
  crews = [crew_until(9000), crew_until(9000), crew_until(9000, "glass"), crew_until(9000, "glass")]
  day = straight_road(crews, [urgent_on(0), pickup_on(1, truck: 2, waste: "glass")])
  var office = Dispatcher(day, Timing {})
  for truck in [0, 2] { _ = office.receive(0, truck, breakdown) }
  _ = office.tick(0)
  _ = office.receive(1, 3, bid_on_second(0, 10))
  expect time_of_sale(edit office, 1, 1) == 1
}

// Truck 2 is called about pickup 0 at time 4, while urgent pickup 2 is with truck 1. That's
// declined at 40, so truck 2's answer at 44 leaves it owing another, which is due by 84.
test "an urgent pickup waits for a truck that answers each call in time, but is never up to date" {
  day = straight_road(List.filled(3, crew_until(9000)), [pickup_on(0), urgent_on(1), urgent_on(2)])
  var office = Dispatcher(day, Timing {})
  _ = office.receive(0, 0, breakdown)
  _ = office.tick(0)
  for (truck, second, third) in [(1, 900, 200), (2, 100, 900)] {
    quotes: List<(PickupId, Quote)> = [
      (0, :price(Price(10))),
      (1, :price(Price(second))),
      (2, :price(Price(third))),
    ]
    _ = office.receive(1, truck, :bids(Bids { asked_at: 0, quotes }))
  }

  for now in 1..=3 { _ = office.tick(now) }
  _ = office.receive(4, 2, :accepted(won))
  expect office.tick(4) == [(2, call(4, [0]))]

  _ = office.receive(40, 1, :declined(Award { number: 2, pickup: 2, price: Price(200) }))
  _ = office.tick(40)
  quotes: List<(PickupId, Quote)> = [(0, :price(Price(20))), (2, :refusal(:no_time))]
  _ = office.receive(44, 1, :bids(Bids { asked_at: 40, quotes }))
  _ = office.receive(44, 2, bid_on_first(4, 10))
  expect time_of_sale(edit office, 44, 0) == 104
}

// Pickup 1 is urgent, and has gone to truck 2 at time 1, though pickup 0 was cheaper.
fn after_urgent_award() -> Dispatcher {
  var office = after_call(urgent_on(1))
  _ = office.receive(1, 1, bids(0, :price(Price(10)), :price(Price(400))))
  _ = office.receive(1, 2, bids(0, :price(Price(20)), :price(Price(100))))
  _ = office.tick(1)
  expect office.ledger.statuses == [:unserved, :awaiting(2, won)]
  office
}

test "an unanswered urgent award holds up an ordinary pickup for a minute" {
  var office = after_urgent_award()
  expect time_of_sale(edit office, 2, 0) == 62
}

test "an ordinary pickup is sold once the urgent one is accepted, but not if it's declined" {
  var office = after_urgent_award()
  _ = office.tick(2)
  is_accepted = each(false, true)
  _ = office.receive(4, 2, if is_accepted { :accepted(won) } else { :declined(won) })
  _ = office.tick(4)
  expect office.ledger.unserved() == if is_accepted { [] } else { [0, 1] }
}

test "after its shift, a truck is called about urgent pickups only, until its overtime ends" {
  crews = [crew_until(9000), crew_with_overtime(100, 200)]
  var office = Dispatcher(straight_road(crews, [pickup_on(0), urgent_on(1)]), Timing {})
  _ = office.receive(0, 0, breakdown)
  expect office.tick(100) == [(1, call(100, [0, 1]))]
  expect office.tick(200) == [(1, call(200, [1]))]
  expect office.tick(300).is_empty()
}

test "the least overtime wins an urgent pickup, then the lowest price, then the first truck" {
  (first, second, winner) = each(
    (Price(10, 1), Price(900), 2),
    (Price(10, 61), Price(900, 60), 2),
    (Price(11, 60), Price(10, 60), 2),
    (Price(10, 60), Price(10, 60), 1),
  )

  var office = after_call(urgent_on(1))
  _ = office.receive(1, 1, bids(0, :refusal(:no_time), :price(first)))
  _ = office.receive(1, 2, bids(0, :refusal(:no_time), :price(second)))
  _ = office.tick(1)
  expect office.ledger.statuses[1].truck() == winner
}

test "an expired bid is waited for if it added less overtime, and not if it was only cheaper" {
  (expired, sold_at) = each((Price(900, 59), 661), (Price(10, 61), 602))
  var office = after_call(urgent_on(1))
  _ = office.receive(1, 1, bids(0, :refusal(:no_time), :price(expired)))
  for now in [1, 601] { _ = office.tick(now) }

  _ = office.receive(602, 2, bids(601, :price(Price(1)), :price(Price(300, 60))))
  expect time_of_sale(edit office, 602, 1) == sold_at and office.ledger.unserved() == [0]
}

// Truck 1's last bid is 602 seconds old when truck 2's arrives.
test "overtime that was growing is taken to have grown since its bid expired" {
  (earlier, rival, sold_at) = each((99, 701, 702), (99, 710, 710), (100, 701, 761))
  var office = after_call(urgent_on(1))
  _ = office.receive(1, 1, bids(0, :refusal(:no_time), :price(Price(10, earlier))))
  _ = office.receive(101, 1, bids(100, :refusal(:no_time), :price(Price(10, 100))))
  _ = office.receive(101, 1, :report(Report { collected: [], is_broken: false }))
  _ = office.tick(701)
  _ = office.receive(702, 2, bids(701, :refusal(:no_time), :price(Price(10, rival))))
  expect time_of_sale(edit office, 702, 1) == sold_at
}
