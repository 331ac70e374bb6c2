// Works out what a pickup would cost a crew, so that the planner isn't the judge of its own bids
// and refusals. It reads a route's legs and the table of drives, and calls no method of Route or
// Planner.
import ./planner { Price }
import ./roster { Crew, Roster }
import ./route { Position, Route }

// The soonest that the truck can be at each junction with each load.
type Soonest = Map<(Int, Int), Int>

fn reach(edit soonest: Soonest, at: Int, kg: Int, time: Int) {
  edit best = soonest.get_or_insert((at, kg), time)
  best = min(best, time)
}

fn with_unloading(day: Roster, crew: Crew, before: Soonest) -> Soonest {
  var after = copy before
  for (at, _), time in before {
    for dump in day.dumps {
      if not dump.wastes.has(crew.waste) { continue }
      drive = day.city.drive(at, dump.at) else continue
      reach(edit after, dump.at, 0, time + drive + dump.unloading_seconds)
    }
  }

  after
}

fn after_collecting(day: Roster, crew: Crew, before: Soonest, id: Int) -> Soonest {
  roster.Pickup { street, waste, kg, loading_seconds, .. } = day.pickups[id]
  var after: Soonest = Map()
  for (at, load_kg), time in before {
    if waste != crew.waste or load_kg + kg > crew.capacity_kg { continue }
    for (entry, exit) in [(street.from, street.to), (street.to, street.from)] {
      if street.is_one_way and entry != street.from { continue }
      drive = day.city.drive(at, entry) else continue
      reach(edit after, exit, load_kg + kg, time + drive + street.drive_seconds + loading_seconds)
    }
  }

  after
}

// The soonest that the crew can do `order` and park empty.
fn soonest_finish(day: Roster, crew: Crew, from: Position, order: [Int]) -> Int? {
  var soonest: Soonest = Map(), finishes = List<Int>()
  reach(edit soonest, from.at, from.load_kg, from.time)
  for id in order {
    soonest = after_collecting(day, crew, with_unloading(day, crew, soonest), id)
  }

  for (at, load_kg), time in with_unloading(day, crew, soonest) {
    finish = time + (day.city.drive(at, crew.depot) else continue)
    if load_kg == 0 { finishes.push(finish) }
  }

  finishes.min()
}

// The least time and overtime that the pickup would add, or none if the crew can't fit it in.
pub fn fair_price(plan: Route, now: Size, pickup: Int) -> Price? {
  var free = Position { at: plan.crew.depot, time: max(plan.crew.shift_start, now), load_kg: 0 }
  var finish = free.time, ahead = List<Int>(), paid_until = plan.crew.shift_end
  for leg in plan.legs {
    finish = max(leg.end.time, now)
    paid_until = max(paid_until, leg.end.time)
    if leg.start < now or leg.end.time <= now {
      free = Position { ..leg.end, time: finish }
    } else if leg.task is :collect(id, _) {
      ahead.push(id)
    }
  }

  orders = List.filled_by(ahead.size + 1, gap => ahead[..gap] + [pickup] + ahead[gap..])
  finishes = orders.filter_map(order => soonest_finish(plan.roster, plan.crew, free, order))
  soonest = try finishes.min()
  is_allowed_late = plan.roster.pickups[pickup].is_urgent
    and plan.crew.overtime_until is some(until)
    and soonest <= until
  if soonest > plan.crew.shift_end and not is_allowed_late { return none }
  Price { seconds: soonest - finish, overtime: max(soonest - paid_until, 0) }
}
