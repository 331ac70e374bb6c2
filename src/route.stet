// One truck's whole day, past and future. A Route that breaks the crew's limits can't be made, so
// the planner is free to propose anything.
import ./city { Junction, Pass }
import ./clock { Seconds, Time }
import ./roster { Crew, DumpId, Kg, PickupId, Roster }

pub type Task = collect(PickupId, Pass) | unload(DumpId) | park

pub data Position { at: Junction, time: Time, load_kg: Kg }

// The drive to a task, and then the task itself.
pub data Leg { task: Task, start: Time, end: Position }

// Whether the leg is done or under way.
pub spec fn Leg.has_begun(self, now: Time) -> Bool { @start < now or @end.time <= now }

pub spec fn Task.pickups(self) -> List<PickupId> {
  if self is :collect(id, _) { [id] } else { [] }
}

// What these legs collect, in order.
pub spec fn pickups_on(legs: [Leg]) -> List<PickupId> { legs.flat_map(leg => leg.task.pickups()) }

// How long after the crew's shift the last of these legs ends.
pub fn overtime_on(legs: [Leg], crew: Crew) -> Seconds {
  if legs.last() is some(leg) { crew.overtime_at(leg.end.time) } else { 0 }
}

pub type Route {
  pub readonly roster: Frozen<Roster>,
  pub readonly crew: Crew,
  pub readonly legs: List<Leg>,
}
  // Each leg is work that this truck may do, with enough time for it and the right load after it.
  claim every i, leg in @legs {
    is_possible(@roster, @crew, position_after(@crew, @legs, i), leg)
  }
  // The truck is never overloaded, or out after its shift and any overtime.
  claim every leg in @legs {
    leg.end.load_kg <= @crew.capacity_kg
      and leg.end.time <= (@crew.overtime_until else @crew.shift_end)
  }
  // It ends the day at its depot, and empty.
  claim if @legs.last() is some(leg) { leg.end.at == @crew.depot and leg.end.load_kg == 0 }

spec fn is_possible(roster: Roster, crew: Crew, before: Position, leg: Leg) -> Bool {
  match leg.task {
    :collect(id, pass) => roster.pickups.get(id) is some(pickup)
      and pickup.waste == crew.waste
      and is_legal(pickup.street, pass)
      and has_time(
        roster,
        before,
        pass.entry,
        pickup.street.drive_seconds + pickup.loading_seconds,
        leg,
      )
      and leg.end.at == pass.exit
      and leg.end.load_kg == before.load_kg + pickup.kg
    :unload(id) => roster.dumps.get(id) is some(dump)
      and dump.wastes.has(crew.waste)
      and has_time(roster, before, dump.at, dump.unloading_seconds, leg)
      and leg.end.at == dump.at
      and leg.end.load_kg == 0
    :park => has_time(roster, before, crew.depot, 0, leg)
      and leg.end.at == crew.depot
      and leg.end.load_kg == before.load_kg
  }
}

spec fn is_legal(street: city.Street, pass: Pass) -> Bool {
  (pass.entry == street.from and pass.exit == street.to)
    or (not street.is_one_way and pass.entry == street.to and pass.exit == street.from)
}

spec fn has_time(roster: Roster, before: Position, site: Junction, work: Int, leg: Leg) -> Bool {
  roster.city.has_sites(before.at, site)
    and roster.city.drive(before.at, site) is some(drive)
    and before.time <= leg.start
    and leg.end.time == leg.start + drive + work
}

// Where the truck is once it has done the first `count` legs.
fn position_after(crew: Crew, legs: [Leg], count: Size) -> Position {
  if count > 0 { return legs[count - 1].end }
  Position { at: crew.depot, time: crew.shift_start, load_kg: 0 }
}

// The route of a truck that stays at its depot.
pub fn Route.new(take roster: Frozen<Roster>, take crew: Crew) -> Route {
  Route { roster, crew, legs: [] }
}

// Whether this is the same crew's day as `earlier`, with every leg that had begun left as it was,
// and no new leg put in the past.
pub spec fn Route.carries_on(self, earlier: Route, now: Time) -> Bool {
  identical(@roster, earlier.roster)
    and @crew == earlier.crew
    and (every i, leg in earlier.legs {
      if leg.has_begun(now) { @legs.get(i) == leg }
    })
    and (every i, leg in @legs { leg.start >= now or earlier.legs.get(i) == leg })
}

pub spec fn Route.ends_by(self, time: Time) -> Bool {
  every leg in @legs { leg.end.time <= time }
}

// Whether this ends within the shift, or no later than `earlier` does.
pub spec fn Route.adds_no_overtime(self, earlier: Route) -> Bool {
  @ends_by(@crew.shift_end) or (earlier.legs.last() is some(leg) and @ends_by(leg.end.time))
}

// Whether this collects just what `earlier` does, in the same order, with `pickup` put in once.
pub spec fn Route.adds(self, pickup: PickupId, earlier: Route) -> Bool {
  pickups = pickups_on(@legs)
  any at in 0..pickups.size {
    pickups[at] == pickup and pickups.without(at) == pickups_on(earlier.legs)
  }
}

// A pickup that's added now comes after the legs that have ended.
pub proof fn only_the_rest_changes(
  before: Route,
  after: Route,
  now: Time,
  added: PickupId,
  done: Size,
) {
  require after.carries_on(before, now), after.adds(added, before)
  require done <= before.legs.size, done == 0 or before.legs[done - 1].end.time <= now

  claim done <= after.legs.size and after.legs[..done] == before.legs[..done]
  claim every pickup: PickupId {
    pickups_on(after.legs[done..]).count_of(pickup)
      == pickups_on(before.legs[done..]).count_of(pickup) + Int(pickup == added)
  }

  prove done <= before.committed(now)
  prove every pickup: PickupId {
    pickups_on(after.legs).count_of(pickup)
      == pickups_on(before.legs).count_of(pickup) + Int(pickup == added)
  }
}

// How many legs it's too late to change. A crew finishes the leg that it's on.
fn Route.committed(self, now: Time) -> Size {
  claim result <= @legs.size
  claim every i, leg in @legs { leg.has_begun(now) == (i < result) }

  @legs.find_where(leg => leg.start >= now and leg.end.time > now) else @legs.size
}

// Where and when the crew can next do something different.
pub fn Route.next_free(self, now: Time) -> Position {
  position = position_after(@crew, @legs, @committed(now))
  Position { ..position, time: max(position.time, now) }
}

// When the crew has no more to do, which is now if it has already parked.
pub fn Route.finish(self, now: Time) -> Time {
  claim now <= result and every leg in @legs { leg.end.time <= result }
  claim result == max(now, @crew.shift_start) or any leg in @legs { leg.end.time == result }

  max(position_after(@crew, @legs, @legs.size).time, now)
}

pub fn Route.overtime(self) -> Seconds { overtime_on(@legs, @crew) }

pub spec fn Route.pickups_begun(self, now: Time) -> List<PickupId> {
  pickups_on(@legs[..@committed(now)])
}

// The pickups that the crew hasn't set out for yet, in order.
pub fn Route.pickups_ahead(self, now: Time) -> List<PickupId> {
  claim @pickups_begun(now) + result == pickups_on(@legs)

  @legs[@committed(now)..].filter_map(leg => if leg.task is :collect(id, _) {
    some(id)
  } else {
    none
  })
}

// This route with `tasks` in place of all that it isn't committed to, or none if they don't fit.
pub fn Route.revised(self, now: Time, tasks: [Task]) -> Route? {
  claim if result is some(revised) { revised.carries_on(self, now) }
  claim if result is some(revised) {
    pickups_on(revised.legs) == @pickups_begun(now) + tasks.flat_map(task => task.pickups())
  }

  var legs = copy @legs[..@committed(now)]
  for task in tasks {
    legs.push(try @leg_for(task, position_after(@crew, legs, legs.size), now))
  }

  end = position_after(@crew, legs, legs.size)
  if end.at != @crew.depot or end.load_kg != 0 { return none }
  Route { roster: @roster, crew: @crew, legs }
}

fn Route.leg_for(self, task: Task, before: Position, now: Time) -> Leg? {
  work = try @work_for(task, before.load_kg)
  start = max(before.time, now)
  time = start + (try @roster.city.drive(before.at, work.entry)) + work.seconds
  if work.load_kg > @crew.capacity_kg or time > @crew.latest_finish() { return none }
  Leg { task, start, end: Position { at: work.exit, time, load_kg: work.load_kg } }
}

// What a task involves once the truck is there, and the load that it leaves.
data Work { entry: Junction, exit: Junction, seconds: Size, load_kg: Int }

// Returns none if this truck may not do the task.
fn Route.work_for(self, task: Task, load_kg: Kg) -> Work? {
  match task {
    :collect(id, pass) => {
      pickup = @roster.pickups[id]
      if pickup.waste != @crew.waste or not pickup.street.passes().has(pass) { return none }
      Pass { entry, exit } = pass
      Work { entry, exit, seconds: pickup.work_seconds(), load_kg: load_kg + pickup.kg }
    }
    :unload(id) => {
      dump = @roster.dumps[id]
      if not dump.wastes.has(@crew.waste) { return none }
      Work { entry: dump.at, exit: dump.at, seconds: dump.unloading_seconds, load_kg: 0 }
    }
    :park => Work { entry: @crew.depot, exit: @crew.depot, seconds: 0, load_kg }
  }
}
