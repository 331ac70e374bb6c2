// The dispatcher's list, with one status for each pickup.
//
// A pickup leaves a truck only on that truck's own word, that it declined or broke down. Silence
// frees nothing, since a lost award and a lost acceptance sound the same.
import ./protocol { Award, Report }
import ./roster { Pickup, PickupId, TruckId }

pub type Status = collected(TruckId) | assigned(TruckId) | awaiting(TruckId, Award) | unserved

pub fn Status.truck(self) -> TruckId? {
  match self {
    :collected(truck) | :assigned(truck) | :awaiting(truck, _) => truck
    :unserved => none
  }
}

pub type Ledger { pub readonly statuses: List<Status> }
  // No pickup drops off the list.
  claim every method { @statuses.size == (old @statuses).size }

pub fn Ledger.new(pickups: [Pickup]) -> Ledger {
  Ledger { statuses: pickups.map(pickup => Status.assigned(pickup.truck)) }
}

pub fn Ledger.unserved(self) -> List<PickupId> {
  var unserved = List<PickupId>()
  for id, status in @statuses {
    if status is :unserved { unserved.push(id) }
  }

  unserved
}

pub fn Ledger.is_awaiting(self, truck: TruckId, award: Award) -> Bool {
  @statuses.get(award.pickup) == :awaiting(truck, award)
}

pub fn Ledger.record_award(edit self, truck: TruckId, award: Award) {
  require @statuses.get(award.pickup) == :unserved

  @statuses[award.pickup] = :awaiting(truck, award)
}

pub fn Ledger.record_accepted(edit self, truck: TruckId, award: Award) {
  if @is_awaiting(truck, award) { @statuses[award.pickup] = :assigned(truck) }
}

pub fn Ledger.record_declined(edit self, truck: TruckId, award: Award) {
  if @is_awaiting(truck, award) { @statuses[award.pickup] = :unserved }
}

// A broken truck's report is final, so whatever it doesn't list is free for the auction.
pub spec fn Status.after_report(self, pickup: PickupId, truck: TruckId, report: Report) -> Status {
  if report.collected.has(pickup) { return :collected(truck) }
  match self {
    :assigned(holder) | :awaiting(holder, _) if holder == truck and report.is_broken => :unserved
    else => self
  }
}

// Returns the pickups that the report frees.
pub fn Ledger.record_report(edit self, truck: TruckId, report: Report) -> List<PickupId> {
  claim every id, status in old @statuses {
    @statuses[id] == status.after_report(id, truck, report)
  }

  claim every id, status in old @statuses {
    result.has(id) == (status is not :unserved and @statuses[id] is :unserved)
  }

  for pickup in report.collected { @statuses[pickup] = :collected(truck) }
  if not report.is_broken { return [] }
  var freed = List<PickupId>()
  for id, edit status in @statuses {
    if status.truck() == truck and status is not :collected(_) {
      status = :unserved
      freed.push(id)
    }
  }

  freed
}
