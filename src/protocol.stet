// What the dispatcher and the trucks say to each other. Any message may be lost, late or repeated.
//
//   dispatcher               truck
//   call            ->
//                   <-       bids
//   award           ->
//                   <-       accepted or declined
//
//                   <-       report
//   noted           ->
//
// Whoever begins an exchange repeats itself until it hears the answer.
import ./clock { Time }
import ./planner { Price, Quote }
import ./roster { PickupId }

pub type ToTruck = call(Call) | award(Award) | noted(revision: Int)
pub type ToDispatcher = bids(Bids) | accepted(Award) | declined(Award) | report(Report)

pub data Call { asked_at: Time, pickups: List<PickupId> }

// Bids carry their call's time, so the dispatcher judges their age by its own clock alone.
pub data Bids { asked_at: Time, quotes: List<(PickupId, Quote)> }

pub spec fn Bids.offers(self, pickup: PickupId, price: Price) -> Bool {
  @quotes.has((pickup, :price(price)))
}

// The number tells a new award of a pickup from a late copy of one that was declined.
pub data Award { number: Int, pickup: PickupId, price: Price }

// Whether these bids have the award's price for its pickup, and are young enough to win now.
pub spec fn Bids.backs(self, award: Award, now: Time, timing: Timing) -> Bool {
  @offers(award.pickup, award.price) and now - @asked_at <= timing.bid_life_seconds
}

// All that a truck has done today, so that any report makes up for the ones that were lost.
pub data Report { collected: List<PickupId>, is_broken: Bool }

// A number that rises whenever the truck has something new to report.
pub fn Report.revision(self) -> Int {
  @collected.size + (if @is_broken { 1 } else { 0 })
}

pub type Interval = Int where 1 <= it <= clock.horizon

pub data Timing {
  retry_seconds: Interval = 10,      // how soon an unanswered message is sent again
  patience_seconds: Interval = 60,   // how long the auction waits for a silent truck
  bid_life_seconds: Interval = 600,  // how long a bid is good for
}
