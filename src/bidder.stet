// What the dispatcher has heard from one truck, and what it still needs to hear.
import ./clock { Time }
import ./patience { Patience }
import ./planner { Price, Refusal }
import ./protocol { Award, Bids, Call, Timing, ToTruck }
import ./roster { PickupId }

pub type Bidder {
  pub readonly is_broken: Bool = false,
  pub readonly award: Award? = none,  // the one that it hasn't answered yet
  // A refusal never goes stale, since a truck only gains work and loses time.
  pub readonly refusals: Map<PickupId, Refusal> = Map(),
  declines: Map<PickupId, Int> = Map(),
  prices: Map<PickupId, Price> = Map(),
  must_bid_again: Bool = true,  // it hasn't bid yet, or not since its last award
  priced_at: Time = 0,          // prices from any earlier call are out of date
  after_calls: Time = 0,        // later than every call that it has been sent
  next_try: Time = 0,
  is_overtime_growing: Bool = false,  // from one bid to the next, since its last award
  pub patience: Patience,
  pub readonly timing: Timing,
  source: ProofOnly<Bids?> = proof_only(none),  // the message that its prices came from
}
  // A truck can't win anything more until it has answered its award.
  claim @award is none or @must_bid_again
  claim every pickup, price in @prices { @source is some(bids) and bids.offers(pickup, price) }
  claim if not @must_bid_again and @source is some(bids) { bids.asked_at == @priced_at }

pub spec fn Bidder.may_have_been_called(self, time: Time) -> Bool { time < @after_calls }

// The bids that it could win with now.
pub spec fn Bidder.bids_in_force(self) -> Bids? {
  if @must_bid_again { none } else { @source }
}

pub spec fn Bidder.has_fresh_bid(self, award: Award, now: Time) -> Bool {
  @bids_in_force() is some(bids) and bids.backs(award, now, @timing)
}

// Whether these bids would replace the prices that it has.
pub fn Bidder.is_current(self, bids: Bids) -> Bool {
  @award is none and bids.asked_at >= @priced_at
}

// How the passing of time may change what the dispatcher has on a truck. No old bid comes back into
// force, and a new award is at a price that was in force and hadn't outlived its life.
pub spec fn Bidder.follows(self, earlier: Bidder, now: Time) -> Bool {
  @after_calls >= earlier.after_calls
    and (@award is not none
      or @priced_at >= earlier.after_calls
      or (earlier.award is none and @priced_at == earlier.priced_at))
    and (@bids_in_force() is none or @bids_in_force() == earlier.bids_in_force())
    and (@award is none
      or @award == earlier.award
      or (@award is some(award) and earlier.has_fresh_bid(award, now)))
}

pub fn Bidder.new(timing: Timing) -> Bidder {
  Bidder { patience: Patience(timing.patience_seconds), timing }
}

pub fn Bidder.hear_bids(edit self, now: Time, bids: Bids) {
  is_current = @is_current(bids)

  // A late copy of its last bid isn't its next one.
  @patience.hear_bids(now, are_new: is_current and (@must_bid_again or bids.asked_at > @priced_at))
  if is_current {
    if not @must_bid_again and @adds_more_overtime(bids) { @is_overtime_growing = true }
    @prices.clear()
    @must_bid_again = false
    @priced_at = bids.asked_at
    @source = proof_only(some(bids))

    // Once the latest call is answered, the next isn't a retry, and so needn't wait.
    if bids.asked_at >= @after_calls - 1 { @next_try = 0 }
  }

  for (pickup, quote) in bids.quotes {
    match quote {
      :price(price) => if is_current { @prices[pickup] = price }
      :refusal(refusal) => @refusals[pickup] = refusal
    }
  }
}

fn Bidder.adds_more_overtime(self, bids: Bids) -> Bool {
  bids.quotes.any(
    ((pickup, quote)) => quote is :price(price)
      and price.overtime > 0
      and @prices.get(pickup) is some(last)
      and price.overtime > last.overtime
  )
}

// The truck has accepted or declined this award.
pub fn Bidder.hear_decision(edit self, now: Time, award: Award) {
  if @award == award { @patience.hear_decision(now) }
}

pub fn Bidder.count_decline(edit self, pickup: PickupId) {
  @declines[pickup] = @declines_of(pickup) + 1
}

// How many awards of the pickup the truck has declined today.
pub fn Bidder.declines_of(self, pickup: PickupId) -> Int { @declines.get(pickup) else 0 }

pub fn Bidder.hear_breakdown(edit self) { @is_broken = true }

// Opens or settles the truck's award. A win changes its route, and a decline shows that its route
// had changed, so either way it has to bid again.
pub fn Bidder.set_award(edit self, now: Time, award: Award?) {
  @award = award
  @must_bid_again = true
  @is_overtime_growing = false
  @priced_at = max(now, @after_calls)
  @next_try = now
  if award is not none { @patience.note_win() }
}

fn Bidder.is_stale(self, now: Time) -> Bool {
  @must_bid_again or now - @priced_at > @timing.bid_life_seconds
}

// The truck's price for a pickup, unless it's stale.
pub fn Bidder.price(self, now: Time, pickup: PickupId) -> Price? {
  if @is_stale(now) { return none }
  @prices.get(pickup)
}

// Whether the truck has no fresh bid on one of these pickups.
pub fn Bidder.owes_bid(self, now: Time, pickups: [PickupId]) -> Bool {
  pickups.any(pickup => @price(now, pickup) is none)
}

fn Bidder.owes_answer(self, now: Time, pickups: [PickupId]) -> Bool {
  @award is not none or @owes_bid(now, pickups)
}

// Whether the truck owes an answer, and hasn't been silent for too long.
pub fn Bidder.is_worth_waiting_for(self, now: Time, pickups: [PickupId]) -> Bool {
  @patience.is_waiting(now) and @owes_answer(now, pickups)
}

// Whether the truck's next bid may win against `price`, to judge by its last one. Only a winner
// holds up a tie, or trucks with equal bids could wait for each other as those expired in turn.
pub fn Bidder.may_beat(self, now: Time, pickup: PickupId, price: Price) -> Bool {
  last = @prices.get(pickup) else return not @refusals.has(pickup)

  // A parked crew's overtime grows by the second. Taken as they were, such crews' expired bids
  // would beat every fresh one, and they too could wait for each other.
  if @is_overtime_growing and last.overtime > 0 {
    return now - @priced_at < price.overtime - last.overtime
  }

  last < price or (last == price and @must_bid_again)
}

// The same, where `price` is the backup's. A truck that has yet to bid is never passed over.
pub fn Bidder.may_beat_backup(self, pickup: PickupId, price: Price) -> Bool {
  last = @prices.get(pickup) else return not @refusals.has(pickup)
  last.avoids_overtime_of(price)
}

// Whether this truck, as the pickup's backup, has a bid since its last award that loses to `price`.
// An expired one counts, or the two trucks could wait for each other as their bids expired in turn.
pub fn Bidder.yields_as_backup(self, pickup: PickupId, price: Price) -> Bool {
  not @must_bid_again and @prices.get(pickup) is some(last) and price.avoids_overtime_of(last)
}

// A stale price is a guide to the truck's next bid only while its pickup stays on sale. One that
// comes back may do so hours later, with the truck somewhere else.
fn Bidder.forget_stale_prices(edit self, now: Time, pickups: [PickupId]) {
  if @prices.is_empty() or not @is_stale(now) { return }
  on_sale = Set.of(pickups)
  @prices.retain((pickup, _) => on_sale.has(pickup))
}

// Brings the truck's prices and the wait for it up to this second, given the pickups that it could
// bid on. Returns the message to radio it, if one is due.
pub fn Bidder.tick(edit self, now: Time, pickups: [PickupId]) -> ToTruck? {
  @forget_stale_prices(now, pickups)
  is_owing = @owes_answer(now, pickups)
  @time_wait(now, is_owing)

  is_due = (is_owing or @has_aging_bids(now, pickups)) and now >= @next_try
  if is_due { @ask(now, pickups) } else { none }
}

// The first message of a wait isn't a retry, and so is due at once.
fn Bidder.time_wait(edit self, now: Time, is_owing: Bool) {
  if is_owing {
    is_new_wait = @patience.tick_owing(now)
    if is_new_wait { @next_try = now }
  } else {
    @patience.tick_idle(now, since => not @must_bid_again and @priced_at >= since)
  }
}

// Bids are renewed halfway through their life, so that no sale has to wait for that.
fn Bidder.has_aging_bids(self, now: Time, pickups: [PickupId]) -> Bool {
  not pickups.is_empty() and now - @priced_at > @timing.bid_life_seconds / 2
}

// Returns the truck's unanswered award, or else a call for its bids, and records that as sent.
fn Bidder.ask(edit self, now: Time, pickups: [PickupId]) -> ToTruck {
  @next_try = now + @timing.retry_seconds
  if @award is some(award) { return :award(award) }
  @after_calls = max(@after_calls, now + 1)
  :call(Call { asked_at: now, pickups })
}
