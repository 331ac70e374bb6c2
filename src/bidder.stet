// What the dispatcher has heard from one truck, and what it still needs to hear.
import ./clock { Seconds, Time }
import ./planner { Refusal }
import ./protocol { Award, Bids, Timing }
import ./roster { PickupId }

pub type Bidder {
  pub readonly is_broken: Bool = false,
  pub readonly award: Award? = none,  // the one that it hasn't answered yet
  // A refusal never goes stale, since a truck only gains work and loses time.
  pub readonly refusals: Map<PickupId, Refusal> = Map(),
  prices: Map<PickupId, Seconds> = Map(),
  must_bid_again: Bool = false,  // its prices are from before its last award
  priced_at: Time = 0,           // prices from any earlier call are out of date
  after_calls: Time = 0,         // later than every call that it has been sent
  owing_since: Time? = none,     // when the dispatcher began to need an answer
  next_try: Time = 0,
  timing: Timing,
}
  // A truck can't win anything more until it has answered its award.
  claim @award is none or @must_bid_again

pub fn Bidder.new(timing: Timing) -> Bidder { Bidder { timing } }

pub fn Bidder.hear_bids(edit self, bids: Bids) {
  is_current = @award is none and bids.asked_at >= @priced_at
  if is_current {
    @prices.clear()
    @must_bid_again = false
    @priced_at = bids.asked_at
  }

  for (pickup, quote) in bids.quotes {
    match quote {
      :price(seconds) => if is_current { @prices[pickup] = seconds }
      :refusal(refusal) => @refusals[pickup] = refusal
    }
  }
}

pub fn Bidder.hear_breakdown(edit self) { @is_broken = true }

// Opens or settles the truck's award. A win changes its route, and a decline shows that its route
// had changed, so either way it has to bid again.
pub fn Bidder.set_award(edit self, now: Time, award: Award?) {
  @award = award
  @must_bid_again = true
  @priced_at = max(now, @after_calls)
  @owing_since = none
}

// The truck's price for a pickup, unless it's stale.
pub fn Bidder.price(self, now: Time, pickup: PickupId) -> Seconds? {
  if @must_bid_again or now - @priced_at > @timing.bid_life_seconds { return none }
  @prices.get(pickup)
}

// Whether the truck has yet to answer its award, or to bid on one of these pickups.
fn Bidder.owes_answer(self, pickups: [PickupId]) -> Bool {
  @award is not none or pickups.any(pickup => @must_bid_again or not @prices.has(pickup))
}

// Whether the truck owes an answer, and hasn't been silent for too long.
pub fn Bidder.is_worth_waiting_for(self, now: Time, pickups: [PickupId]) -> Bool {
  @owing_since is some(since) and now - since < @timing.patience_seconds and @owes_answer(pickups)
}

// Whether the truck's next bid may be as low as `price`, to judge by its last one.
pub fn Bidder.may_match(self, pickup: PickupId, price: Seconds) -> Bool {
  if @prices.get(pickup) is some(last) { last <= price } else { not @refusals.has(pickup) }
}

// Returns whether to radio the truck now, given the pickups that it could bid on.
pub fn Bidder.take_turn(edit self, now: Time, pickups: [PickupId]) -> Bool {
  is_owing = @owes_answer(pickups)
  match @owing_since {
    none => if is_owing {
      @owing_since = now
      @next_try = now
    }
    // Only an answer restores the dispatcher's patience, so a silent truck is waited for once.
    some(since) => if not is_owing and @priced_at >= since { @owing_since = none }
  }

  // Bids are renewed halfway through their life, so that no sale has to wait for that.
  is_aging = not pickups.is_empty() and now - @priced_at > @timing.bid_life_seconds / 2
  if now < @next_try or not (is_owing or is_aging) { return false }
  @next_try = now + @timing.retry_seconds
  if @award is none { @after_calls = max(@after_calls, now + 1) }
  true
}
