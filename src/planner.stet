// Finds the quickest way to work a list of pickups, and the cheapest place to add one more.
//
// The pickups keep their order. What's chosen is the direction of each street, and when and where
// to unload. A quicker way through some pickups isn't always the better one, since it may leave the
// truck fuller. So for each gap in the order, the planner keeps every way from the truck to that
// gap that nothing beats on both time and load, and likewise every way from that gap to the depot.
// Pricing a pickup is then a search for the best pair to put it between.
import ./city { Junction }
import ./clock { Seconds, Time }
import ./roster { Crew, PickupId, Roster, TruckId }
import ./route { Route, Task, pickups_on }

pub table Refusal | explanation: Str {
  wrong_waste     | "wrong waste"
  too_heavy       | "too heavy"
  cut_off         | "cut off"
  no_time         | "no time"
}

// How much overtime a pickup would add, and how much later the crew would be back at its depot.
// Prices are compared in the order of these fields.
pub data Price { overtime: Seconds, seconds: Seconds }

Price is Ordered

pub fn Price.new(seconds: Seconds, overtime: Seconds = 0) -> Price { Price { overtime, seconds } }

// Whether this price adds no overtime, where the other adds some. Only that beats a backup's bid.
pub fn Price.avoids_overtime_of(self, other: Price) -> Bool {
  @overtime == 0 and other.overtime > 0
}

pub type Quote = price(Price) | refusal(Refusal)

// A way from the truck to a gap runs forward, and a way from a gap to the depot is built backward.
type Direction = forward | backward

// Part of a day. `at` is its end at the gap, `task` is what's done at that end, and `kg` is the
// room that it needs between there and the nearest visit to a dump.
data Way { at: Junction, task: Task?, kg: Int, seconds: Int }

// Whether each way has this pickup or a dump trip at its gap. With no pickup, it's parking instead.
spec fn lead_to(ways: [Way], pickup: PickupId?) -> Bool {
  every way in ways {
    if way.task is some(task) { leads_to(task, pickup) }
  }
}

spec fn leads_to(task: Task, pickup: PickupId?) -> Bool {
  match task {
    :collect(id, _) => pickup == id
    :unload(_) => true
    :park => pickup is none
  }
}

// The rules for extending a way in one direction.
data Search { roster: read Roster, crew: read Crew, direction: Direction }

// The way with a drive and a task added, or none if the truck can't get there. The task joins the
// way at `near`, and makes `far` its new end.
fn Search.joined(self, way: Way, task: Task, near: Junction, far: Junction, work: Int) -> Way? {
  drive = try match @direction {
    :forward => @roster.city.drive(way.at, near)
    :backward => @roster.city.drive(near, way.at)
  }

  Way { at: far, task, kg: way.kg, seconds: way.seconds + drive + work }
}

// The ways at the next gap, one pickup further on.
fn Search.through(self, ways: [Way], id: PickupId) -> List<Way> {
  claim lead_to(result, id)

  pickup = @roster.pickups[id]
  var next = List<Way>()
  for pass in pickup.street.passes() {
    (near, far) = if @direction is :forward {
      (pass.entry, pass.exit)
    } else {
      (pass.exit, pass.entry)
    }

    var candidates = List<Way>()
    for way in ways {
      if way.kg + pickup.kg > @crew.capacity_kg { continue }
      longer = @joined(way, :collect(id, pass), near, far, pickup.work_seconds()) else continue
      candidates.push(Way { ..longer, kg: way.kg + pickup.kg })
    }

    next.append(unbeaten(candidates))
  }

  @with_dump_trips(next)
}

// These ways, and the quickest that goes on to each dump, with the quickest of all first.
fn Search.with_dump_trips(self, ways: [Way]) -> List<Way> {
  claim every way in result { ways.has(way) or way.task is some(:unload(_)) }

  var all = copy ways
  for id, dump in @roster.dumps {
    if not dump.wastes.has(@crew.waste) { continue }
    trips =
      ways.filter_map(way => @joined(way, :unload(id), dump.at, dump.at, dump.unloading_seconds))
    if trips.min_by(trip => trip.seconds) is some(trip) { all.push(Way { ..trip, kg: 0 }) }
  }

  all.sort_by(way => way.seconds)
  all
}

// Of ways that share an end, keeps each that's lighter than all the quicker ones.
fn unbeaten(take ways: List<Way>) -> List<Way> {
  claim every way in result { (old ways).has(way) }

  ways.sort_by(way => (way.seconds, way.kg))
  var kept = List<Way>()
  for way in ways {
    if kept.last() is some(quicker) and quicker.kg <= way.kg { continue }
    kept.push(way)
  }

  kept
}

// For each gap in `order`, the ways to get there. Their seconds count from midnight.
fn ways_out(route: Route, now: Time, order: [PickupId]) -> List<List<Way>> {
  search = Search { roster: route.roster, crew: route.crew, direction: :forward }
  start = route.next_free(now)
  here = Way { at: start.at, task: none, kg: start.load_kg, seconds: start.time }
  var gaps: List<List<Way>> = [search.with_dump_trips([here])]
  for id in order { gaps.push(search.through(gaps[gaps.size - 1], id)) }
  gaps
}

// For each gap in `order`, the ways to do the rest and park.
fn ways_home(route: Route, order: [PickupId]) -> List<List<Way>> {
  claim result.size == order.size + 1
  claim every gap, ways in result { lead_to(ways, order.get(gap)) }

  search = Search { roster: route.roster, crew: route.crew, direction: :backward }

  // Parking needs all of the truck's room, so that only an empty truck can do it.
  parked = Way { at: route.crew.depot, task: :park, kg: route.crew.capacity_kg, seconds: 0 }
  var gaps: List<List<Way>> = [search.with_dump_trips([parked])]
  for id in reverse order { gaps.push(search.through(gaps[gaps.size - 1], id)) }
  gaps.reverse()
  gaps
}

// The route that works `order` soonest after what it's committed to, or none if that doesn't have
// the crew parked by the deadline.
fn quickest(route: Route, now: Time, order: [PickupId], deadline: Time) -> Route? {
  claim if result is some(revised) {
    revised.carries_on(route, now) and pickups_on(revised.legs) == route.pickups_begun(now) + order
  }

  claim if result is some(revised) { revised.ends_by(deadline) }

  start = route.next_free(now)
  gaps = ways_home(route, order)
  var tasks = List<Task>(), gap = 0, at = start.at, load_kg = start.load_kg
  loop {
    invariant 0 <= gap <= order.size and tasks.flat_map(task => task.pickups()) == order[..gap]

    task = try next_task(route, gaps[gap], at, load_kg)
    tasks.push(task)
    match task {
      :collect(id, pass) => {
        at = pass.exit
        load_kg += route.roster.pickups[id].kg
        gap += 1
      }
      :unload(id) => {
        at = route.roster.dumps[id].at
        load_kg = 0
      }
      :park => {
        revised = try route.revised(now, tasks)
        return if revised.finish(now) <= deadline { revised } else { none }
      }
    }
  }
}

// The first task of the quickest way home that has room for the load. On a tie it's the nearest
// task, so that a crew collects a street on its way out and doesn't leave it for the way back.
fn next_task(route: Route, ways: [Way], at: Junction, load_kg: Int) -> Task? {
  choices = ways.filter_map(way => {
    if load_kg + way.kg > route.crew.capacity_kg { return none }
    if load_kg == 0 and way.task is some(:unload(_)) { return none }
    some((way, try route.roster.city.drive(at, way.at)))
  })

  (best, _) = try choices.min_by(((way, drive)) => (drive + way.seconds, drive))
  best.task
}

// The route that a truck starts the day with, or none if its own pickups don't fit its shift.
// They never get overtime, even if they're urgent.
pub fn first_route(roster: Frozen<Roster>, truck: TruckId) -> Route? {
  claim if result is some(first) {
    identical(first.roster, roster)
      and roster.crews.get(truck) == first.crew
      and pickups_on(first.legs) == roster.own_pickups(truck)
      and first.ends_by(first.crew.shift_end)
  }

  crew = roster.crews[truck]
  quickest(Route(roster, crew), 0, roster.own_pickups(truck), crew.shift_end)
}

// Prices extra pickups for one route at one moment.
pub type Planner { route: read Route, now: Time, order: List<PickupId>, gaps: List<Gap> }
  claim @route.pickups_begun(@now) + @order == pickups_on(@route.legs)

data Gap { out: List<Front>, home: List<Front> }

// The unbeaten ways that share an end, from the quickest and heaviest to the slowest and lightest.
data Front { at: Junction, ways: List<Way> }

fn fronts(ways: [Way]) -> List<Front> {
  ways.group_by(way => way.at).map((at, group) => Front { at, ways: unbeaten(group) })
}

pub fn Planner.new(route: Route, now: Time) -> Planner {
  order = route.pickups_ahead(now)
  out = ways_out(route, now, order)
  home = ways_home(route, order)
  gaps = List.filled_by(out.size, gap => Gap { out: fronts(out[gap]), home: fronts(home[gap]) })
  Planner { route, now, order, gaps }
}

pub fn Planner.quote(self, id: PickupId) -> Quote {
  slot = @best_slot(id) catch refusal { return :refusal(refusal) }
  overtime = @route.crew.overtime_at(slot.finish) - @route.overtime()
  :price(Price(slot.finish - @route.finish(@now), overtime))
}

// The route with the pickup at its quoted price, or none if the quote is a refusal.
pub fn Planner.route_with(self, id: PickupId) -> Route? {
  claim if result is some(revised) {
    revised.carries_on(@route, @now) and revised.adds(id, @route)
  }

  claim if result is some(revised) {
    @route.roster.pickups[id].is_urgent or revised.ends_by(@route.crew.shift_end)
  }

  slot = @best_slot(id) catch Refusal(_) { return none }
  var order = copy @order
  order.insert(slot.gap, id)
  deadline = @route.crew.deadline_for(@route.roster.pickups[id])
  quickest(@route, @now, order, deadline) else panic("a pickup that has a slot fits")
}

// A gap for a pickup, and when the truck would then park.
data Slot { gap: Size, finish: Time }

fn Planner.best_slot(self, id: PickupId) -> Slot {
  pickup = @route.roster.pickups[id]
  if pickup.waste != @route.crew.waste { fail Refusal.wrong_waste }
  if pickup.kg > @route.crew.capacity_kg { fail Refusal.too_heavy }

  map = @route.roster.city
  room_kg = @route.crew.capacity_kg - pickup.kg
  var best: Slot? = none, to_beat = @route.crew.deadline_for(pickup) + 1
  for pass in pickup.street.passes() {
    for index, gap in @gaps {
      for out in gap.out {
        there = (map.drive(out.at, pass.entry) else continue) + pickup.work_seconds()
        for home in gap.home {
          detour = there + (map.drive(pass.exit, home.at) else continue)
          to_beat =
            detour + (quickest_pair(out.ways, home.ways, room_kg, to_beat - detour) else continue)
          best = Slot { gap: index, finish: to_beat }
        }
      }
    }
  }

  if best is none and @route.roster.is_cut_off(@route.crew, pickup.street) { fail Refusal.cut_off }
  best else fail Refusal.no_time
}

// The least time, if it's under `to_beat`, of a way from each front that together fit in `room_kg`.
fn quickest_pair(outs: [Way], homes: [Way], room_kg: Int, to_beat: Int) -> Int? {
  var least = to_beat, first_fit = homes.size
  for out in outs {
    if out.seconds + homes[0].seconds >= least { break }

    // Each way out is lighter than the last, and so may leave room for a quicker way home.
    while first_fit > 0 and out.kg + homes[first_fit - 1].kg <= room_kg { first_fit -= 1 }
    if homes.get(first_fit) is some(home) { least = min(least, out.seconds + home.seconds) }
  }

  if least < to_beat { least } else { none }
}
