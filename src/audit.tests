// Checks the rules in NOTES.md against what the trucks drive. It reads their routes and not their
// logbooks, so it would notice the two drifting apart.
import ./fleet { Fleet }
import ./route { Leg }

pub fn visits(legs: [Leg], pickup: Int) -> Int {
  legs.count(leg => leg.task is :collect(id, _) and id == pickup)
}

pub fn expect_true_ledger(nodes: Fleet) {
  for pickup, status in nodes.dispatcher.ledger.statuses {
    var done_by = List<Int>(), planned_by = List<Int>()
    for id, truck in nodes.trucks {
      done_by.grow_by(visits(truck.route.legs[..truck.legs_done], pickup), id)
      if truck.logbook.is_broken { continue }
      planned_by.grow_by(visits(truck.route.legs[truck.legs_done..], pickup), id)
    }

    holders = done_by + planned_by
    match status {
      :collected(id) => expect done_by == [id] and planned_by.is_empty()
      :assigned(id) =>
        expect holders == [id] or (holders.is_empty() and nodes.trucks[id].logbook.is_broken)
      :awaiting(id, _) => expect holders == [id] or holders.is_empty()
      :unserved => expect holders.is_empty()
    }
  }

  awaited = nodes.dispatcher.ledger.statuses.filter(status => status is :awaiting(_, _))
  for id in 0..nodes.trucks.size { expect awaited.count(status => status.truck() == id) <= 1 }
}
