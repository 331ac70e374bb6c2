// What one crew has promised, done and turned down.
import ./protocol { Award, Report }
import ./roster { PickupId }

pub type Logbook {
  pub readonly promised: Set<PickupId>,
  pub readonly collected: List<PickupId> = [],
  pub readonly declined: Set<Award> = Set(),
  pub readonly is_broken: Bool = false,
}
  // The crew collects nothing twice, and isn't going back for anything that it has collected.
  claim every pickup in @collected {
    @collected.count_of(pickup) == 1 and not @promised.has(pickup)
  }
  // A broken truck is counted on for nothing.
  claim if @is_broken {
    every pickup: PickupId { not @promised.has(pickup) }
  }

pub fn Logbook.new(own_pickups: [PickupId]) -> Logbook { Logbook { promised: Set.of(own_pickups) } }

// Whether this crew has collected the pickup, or is going to.
pub fn Logbook.holds(self, pickup: PickupId) -> Bool {
  @promised.has(pickup) or @collected.has(pickup)
}

pub fn Logbook.promise(edit self, pickup: PickupId) {
  require not @is_broken, not @holds(pickup)

  @promised.add(pickup)
}

pub fn Logbook.decline(edit self, award: Award) { @declined.add(award) }

pub fn Logbook.collect(edit self, pickup: PickupId) {
  require @promised.has(pickup)

  @promised.swap_remove(pickup)
  @collected.push(pickup)
}

pub fn Logbook.break_down(edit self) {
  @promised = Set()
  @is_broken = true
}

pub fn Logbook.report(self) -> Report { Report { collected: @collected, is_broken: @is_broken } }
