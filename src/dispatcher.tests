// Calls, bids and awards. The other dispatcher_*.tests have patience, urgency and backups.
import ./dispatcher_samples { after_award, after_call, bid_on_first, bids, call, won }

test "only an answer to its latest call has a truck called again early" {
  var office = after_call()
  _ = office.tick(10)
  asked_at = each(0, 10)
  _ = office.receive(12, 1, bid_on_first(asked_at, 300))
  expect office.tick(12).has((1, call(12, [0, 1]))) == (asked_at == 10)
}

test "a truck isn't asked again after it refuses, or after its shift" {
  var office = after_call()
  _ = office.receive(1, 1, bids(0, :refusal(:no_time), :refusal(:too_heavy)))
  expect office.tick(8000) == [(2, call(8000, [0, 1]))]
  expect office.tick(9001).is_empty() and office.ledger.unserved() == [0, 1]
}

test "a bid wins nothing once it's over ten minutes old, and is asked for again" {
  var office = after_call()
  _ = office.receive(1, 1, bids(0, :price(Price(300)), :price(Price(400))))
  now = each(600, 601)
  expect office.tick(now).has((1, call(now, [0, 1])))
  expect office.ledger.unserved().size == if now == 600 { 1 } else { 2 }
}

test "a tie goes to the first truck and the first pickup" {
  var office = after_call()
  for truck in [2, 1] {
    _ = office.receive(1, truck, bids(0, :price(Price(50)), :price(Price(50))))
  }

  _ = office.tick(1)
  expect office.ledger.statuses[0].truck() == 1 and office.ledger.unserved() == [1]
}

test "a winner bids again before the next sale, and its old bids don't count" {
  var office = after_award()
  _ = office.receive(5, 2, :accepted(won))
  expect office.tick(5) == [(2, call(5, [0]))]

  _ = office.receive(6, 2, bids(0, :price(Price(200)), :price(Price(100))))
  expect office.tick(6).is_empty() and office.ledger.unserved() == [0]

  _ = office.receive(7, 2, bid_on_first(5, 301))
  _ = office.tick(7)
  expect office.tick(8) == [(1, :award(Award { number: 2, pickup: 0, price: Price(300) }))]
}

test "a bid from before a win doesn't count, even if the win took no time" {
  var office = after_call()
  _ = office.receive(0, 1, bids(0, :price(Price(300)), :price(Price(400))))
  _ = office.receive(0, 2, bids(0, :price(Price(200)), :price(Price(100))))
  _ = office.tick(0)
  _ = office.receive(0, 2, :accepted(won))
  _ = office.tick(0)

  _ = office.receive(0, 2, bids(0, :price(Price(200)), :price(Price(100))))
  _ = office.tick(0)
  expect office.ledger.statuses == [:unserved, :assigned(2)]
}

test "while a winner is awaited, a pickup that another truck bid less for is sold" {
  var office = after_call()
  _ = office.receive(1, 1, bids(0, :price(Price(199)), :price(Price(400))))
  _ = office.receive(1, 2, bids(0, :price(Price(200)), :price(Price(100))))
  for now in 1..=2 { _ = office.tick(now) }
  expect office.ledger.statuses is [:awaiting(1, _), :awaiting(2, _)]
}

test "while a winner is awaited, a pickup that it refused is sold" {
  var office = after_call()
  _ = office.receive(1, 1, bids(0, :price(Price(300)), :price(Price(400))))
  _ = office.receive(1, 2, bids(0, :refusal(:too_heavy), :price(Price(100))))
  for now in 1..=2 { _ = office.tick(now) }
  expect office.ledger.statuses is [:awaiting(1, _), :awaiting(2, _)]
}

test "a truck that bids while its award is unanswered wins nothing more" {
  var office = after_award()
  _ = office.receive(4, 2, bids(3, :price(Price(1)), :price(Price(1))))
  for now in 4..100 { _ = office.tick(now) }
  expect office.ledger.statuses is [:awaiting(1, _), :awaiting(2, _)]
}

test "a declined pickup is auctioned again" {
  var office = after_award()
  _ = office.receive(5, 2, :declined(won))
  expect office.tick(5) == [(2, call(5, [0, 1]))]
}

test "an unanswered award is repeated and never resold, while the rest are sold" {
  var office = after_award(), repeats = 0
  for now in 4..=10_003 {
    repeats += office.tick(now).count(sent => sent == (2, :award(won)))
  }

  expect repeats == 1000
  expect office.ledger.statuses
    == [:awaiting(1, Award { number: 2, pickup: 0, price: Price(300) }), :awaiting(2, won)]
}
