// Checks the rules in NOTES.md against what the trucks drive. It reads their routes and not their
// logbooks, so it would notice the two drifting apart.
import ./fleet { Fleet }
import ./route { Leg }

pub fn visits(legs: [Leg], pickup: Int) -> Int {
  legs.count(leg => leg.task is :collect(id, _) and id == pickup)
}

// A crew is out after its shift only if it has another truck's urgent pickup, and then only within
// its overtime.
pub fn expect_hours_kept(nodes: Fleet) {
  day = nodes.dispatcher.roster
  for id, truck in nodes.trucks {
    crew = day.crews[id]
    has_taken_urgent = truck.route.legs.any(
      leg => leg.task is :collect(pickup, _)
        and day.pickups[pickup].is_urgent
        and day.pickups[pickup].truck != id
    )

    limit = if has_taken_urgent { crew.overtime_until else crew.shift_end } else { crew.shift_end }
    expect truck.route.legs.all(leg => leg.end.time <= limit)
  }
}

pub fn expect_true_ledger(nodes: Fleet) {
  for pickup, status in nodes.dispatcher.ledger.statuses {
    var done_by = List<Int>(), planned_by = List<Int>()
    for id, truck in nodes.trucks {
      done_by.grow_by(visits(truck.route.legs[..truck.legs_done], pickup), id)
      if truck.logbook.is_broken { continue }
      planned_by.grow_by(visits(truck.route.legs[truck.legs_done..], pickup), id)
    }

    holders = done_by + planned_by
    match status {
      :collected(id) => expect done_by == [id] and planned_by.is_empty()
      :assigned(id) =>
        expect holders == [id] or (holders.is_empty() and nodes.trucks[id].logbook.is_broken)
      :awaiting(id, _) => expect holders == [id] or holders.is_empty()
      :unserved => expect holders.is_empty()
    }
  }

  awaited = nodes.dispatcher.ledger.statuses.filter(status => status is :awaiting(_, _))
  for id in 0..nodes.trucks.size { expect awaited.count(status => status.truck() == id) <= 1 }
}
