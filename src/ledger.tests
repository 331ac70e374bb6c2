import ./planner { Price }
import ./samples { pickup_on }

const award = Award { number: 2, pickup: 1, price: Price(60) }

// Truck 0 broke down after pickup 0, and pickup 1 has been awarded to truck 1, which has pickup 2.
fn after_award() -> Ledger {
  var ledger = Ledger([pickup_on(0), pickup_on(1), pickup_on(2, truck: 1)])
  _ = ledger.record_report(0, Report { collected: [0], is_broken: true })
  expect ledger.statuses == [:collected(0), :unserved, :assigned(1)]
  ledger.record_award(1, award)
  ledger
}

test "an acceptance assigns the pickup, and a decline frees it" {
  var accepted = after_award(), declined = after_award()
  accepted.record_accepted(1, award)
  declined.record_declined(1, award)
  expect accepted.statuses[1] == :assigned(1) and declined.unserved() == [1]
}

test "old answers and repeated reports change nothing" {
  var ledger = after_award()
  ledger.record_declined(1, Award { ..award, number: 1 })
  ledger.record_accepted(0, award)
  _ = ledger.record_report(0, Report { collected: [], is_broken: false })
  _ = ledger.record_report(0, Report { collected: [0], is_broken: true })
  expect ledger.statuses == [:collected(0), :awaiting(1, award), :assigned(1)]
}

test "a collection can be heard before its acceptance" {
  var ledger = after_award()
  _ = ledger.record_report(1, Report { collected: [1], is_broken: false })
  ledger.record_accepted(1, award)
  expect ledger.statuses[1] == :collected(1)
}

test "a winner's breakdown frees its award, even if its acceptance comes later" {
  var ledger = after_award()
  _ = ledger.record_report(1, Report { collected: [], is_broken: true })
  ledger.record_accepted(1, award)
  expect ledger.unserved() == [1, 2]
}
