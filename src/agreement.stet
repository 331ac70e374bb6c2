// Why the ledger can be trusted. Each node's rules are summed up here as a relation between its
// states, and the Fleet's claims follow from those alone. None of this is compiled.
import ./ledger { Status }
import ./logbook { Logbook }
import ./protocol { Award, Report, ToDispatcher }
import ./roster { PickupId, TruckId }

// What a pickup's status says about one truck.
pub spec fn is_true_of(status: Status, pickup: PickupId, truck: TruckId, log: Logbook) -> Bool {
  if status.truck() != truck { return not log.holds(pickup) }
  match status {
    :collected(_) => log.collected.has(pickup)
    :assigned(_) => log.holds(pickup) or log.is_broken
    :awaiting(_, award) =>
      award.pickup == pickup and not (log.holds(pickup) and log.declined.has(award))
    :unserved => false
  }
}

// Whether the award could still put its pickup on this truck's route.
pub spec fn is_live(award: Award, log: Logbook) -> Bool {
  not log.is_broken and not log.declined.has(award) and not log.holds(award.pickup)
}

// What a truck's message says about it. This stays true however late the message arrives.
pub spec fn is_honest(message: ToDispatcher, log: Logbook) -> Bool {
  match message {
    :bids(_) => true
    :accepted(award) => log.holds(award.pickup) or log.is_broken
    :declined(award) => log.declined.has(award)
    :report(report) => is_honest_report(report, log)
  }
}

pub spec fn is_honest_report(report: Report, log: Logbook) -> Bool {
  (every pickup in report.collected { log.collected.has(pickup) })
    and (not report.is_broken or (log.is_broken and report.collected == log.collected))
}

// A truck takes nothing back, except that a breakdown ends its promises.
pub spec fn keeps_its_word(before: Logbook, after: Logbook) -> Bool {
  (every pickup in before.collected { after.collected.has(pickup) })
    and (every award: Award {
      if before.declined.has(award) { after.declined.has(award) }
    })
    and (every pickup: PickupId {
      if before.holds(pickup) { after.holds(pickup) or after.is_broken }
    })
    and (not before.is_broken or (after.is_broken and after.collected == before.collected))
}

// A truck takes on work, or turns it down, only by deciding on the award that it's handling.
pub spec fn decides_only(handled: Award?, before: Logbook, after: Logbook) -> Bool {
  (every pickup: PickupId {
    if after.holds(pickup) and not before.holds(pickup) {
      handled is some(award) and award.pickup == pickup and is_live(award, before)
    }
  })
    and (every award: Award {
      if after.declined.has(award) and not before.declined.has(award) {
        handled == award and not after.holds(award.pickup)
      }
    })
}

// A pickup's status once the dispatcher has heard a truck's message.
pub spec fn after_hearing(
  status: Status,
  pickup: PickupId,
  truck: TruckId,
  message: ToDispatcher,
) -> Status {
  match message {
    :accepted(award) if award.pickup == pickup and status == :awaiting(truck, award) =>
      :assigned(truck)
    :declined(award) if award.pickup == pickup and status == :awaiting(truck, award) => :unserved
    :report(report) => status.after_report(pickup, truck, report)
    else => status
  }
}
