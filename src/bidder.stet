// What the dispatcher has heard from one truck, and what it still needs to hear.
import ./clock { Time }
import ./planner { Price, Refusal }
import ./protocol { Award, Bids, Timing }
import ./roster { PickupId }

pub type Bidder {
  pub readonly is_broken: Bool = false,
  pub readonly award: Award? = none,  // the one that it hasn't answered yet
  // A refusal never goes stale, since a truck only gains work and loses time.
  pub readonly refusals: Map<PickupId, Refusal> = Map(),
  declines: Map<PickupId, Int> = Map(),
  prices: Map<PickupId, Price> = Map(),
  must_bid_again: Bool = true,  // it hasn't bid yet, or not since its last award
  priced_at: Time = 0,          // prices from any earlier call are out of date
  after_calls: Time = 0,        // later than every call that it has been sent
  owing_since: Time? = none,    // when the dispatcher began to need an answer
  earlier_waits: Int = 0,       // seconds of patience that were used up before that
  answered_at: Time? = none,    // its latest answer, unless a breakdown has freed pickups since
  give_up_at: Time? = none,     // when patience runs out, or first did since its latest bid
  next_try: Time = 0,
  is_overtime_growing: Bool = false,  // from one bid to the next, since its last award
  pub readonly timing: Timing,
  source: ProofOnly<Bids?> = proof_only(none),  // the message that its prices came from
}
  // A truck can't win anything more until it has answered its award.
  claim @award is none or @must_bid_again
  claim every pickup, price in @prices { @source is some(bids) and bids.offers(pickup, price) }
  claim if not @must_bid_again and @source is some(bids) { bids.asked_at == @priced_at }

pub spec fn Bidder.may_have_been_called(self, time: Time) -> Bool { time < @after_calls }

// The bids that it could win with now.
pub spec fn Bidder.bids_in_force(self) -> Bids? {
  if @must_bid_again { none } else { @source }
}

pub spec fn Bidder.has_fresh_bid(self, award: Award, now: Time) -> Bool {
  @bids_in_force() is some(bids) and bids.backs(award, now, @timing)
}

// Whether these bids would replace the prices that it has.
pub fn Bidder.is_current(self, bids: Bids) -> Bool {
  @award is none and bids.asked_at >= @priced_at
}

// How the passing of time may change what the dispatcher has on a truck. No old bid comes back into
// force, and a new award is at a price that was in force and hadn't outlived its life.
pub spec fn Bidder.follows(self, earlier: Bidder, now: Time) -> Bool {
  @after_calls >= earlier.after_calls
    and (@award is not none
      or @priced_at >= earlier.after_calls
      or (earlier.award is none and @priced_at == earlier.priced_at))
    and (@bids_in_force() is none or @bids_in_force() == earlier.bids_in_force())
    and (@award is none
      or @award == earlier.award
      or (@award is some(award) and earlier.has_fresh_bid(award, now)))
}

pub fn Bidder.new(timing: Timing) -> Bidder { Bidder { timing } }

pub fn Bidder.hear_bids(edit self, now: Time, bids: Bids) {
  @answered_at = now
  @earlier_waits = 0
  is_current = @is_current(bids)
  if is_current {
    if not @must_bid_again and @adds_more_overtime(bids) { @is_overtime_growing = true }

    // A late copy of its last bid isn't its next one.
    if @must_bid_again or bids.asked_at > @priced_at { @give_up_at = none }
    @prices.clear()
    @must_bid_again = false
    @priced_at = bids.asked_at
    @source = proof_only(some(bids))

    // Once the latest call is answered, the next isn't a retry, and so needn't wait.
    if bids.asked_at >= @after_calls - 1 { @next_try = 0 }
  }

  for (pickup, quote) in bids.quotes {
    match quote {
      :price(price) => if is_current { @prices[pickup] = price }
      :refusal(refusal) => @refusals[pickup] = refusal
    }
  }
}

fn Bidder.adds_more_overtime(self, bids: Bids) -> Bool {
  bids.quotes.any(
    ((pickup, quote)) => quote is :price(price)
      and price.overtime > 0
      and @prices.get(pickup) is some(last)
      and price.overtime > last.overtime
  )
}

// The truck has accepted or declined this award.
pub fn Bidder.hear_decision(edit self, now: Time, award: Award) {
  if @award != award { return }
  @answered_at = now
  @restore_patience()
}

pub fn Bidder.count_decline(edit self, pickup: PickupId) {
  @declines[pickup] = @declines_of(pickup) + 1
}

// How many awards of the pickup the truck has declined today.
pub fn Bidder.declines_of(self, pickup: PickupId) -> Int { @declines.get(pickup) else 0 }

pub fn Bidder.hear_breakdown(edit self) { @is_broken = true }

// The wait starts afresh at the next turn in which the truck owes an answer.
pub fn Bidder.restore_patience(edit self) {
  @owing_since = none
  @earlier_waits = 0
}

// Another truck's breakdown has freed pickups that this one may bid on.
pub fn Bidder.begin_auction(edit self) {
  @answered_at = none
  @restore_patience()
}

// Opens or settles the truck's award. A win changes its route, and a decline shows that its route
// had changed, so either way it has to bid again.
pub fn Bidder.set_award(edit self, now: Time, award: Award?) {
  @award = award
  @must_bid_again = true
  @is_overtime_growing = false
  @priced_at = max(now, @after_calls)
  @next_try = now

  // A truck can win on a bid from before it fell silent, which earns it no more patience.
  has_bid = @owing_since is some(since) and @answered_at is some(time) and time > since
  if award is not none and has_bid { @restore_patience() }
}

fn Bidder.is_stale(self, now: Time) -> Bool {
  @must_bid_again or now - @priced_at > @timing.bid_life_seconds
}

// The truck's price for a pickup, unless it's stale.
pub fn Bidder.price(self, now: Time, pickup: PickupId) -> Price? {
  if @is_stale(now) { return none }
  @prices.get(pickup)
}

// Whether the truck has no fresh bid on one of these pickups.
pub fn Bidder.owes_bid(self, now: Time, pickups: [PickupId]) -> Bool {
  pickups.any(pickup => @price(now, pickup) is none)
}

fn Bidder.owes_answer(self, now: Time, pickups: [PickupId]) -> Bool {
  @award is not none or @owes_bid(now, pickups)
}

// Whether the dispatcher has begun to wait for the truck, and hasn't given up.
fn Bidder.is_within_patience(self, now: Time) -> Bool {
  @owing_since is some(since) and @earlier_waits + (now - since) < @timing.patience_seconds
}

// Whether patience with the truck has run out since its latest bid, even if it's been restored.
pub fn Bidder.was_given_up_on(self, now: Time) -> Bool { @give_up_at is some(time) and time <= now }

// When the dispatcher will give up on a truck that owes an answer. A bid that came after the wait
// had ended gets a wait of its own, which holds up nothing.
fn Bidder.end_of_patience(self, now: Time) -> Time {
  if @owing_since is some(since) and @is_within_patience(now) {
    return since + @timing.patience_seconds - @earlier_waits
  }

  @give_up_at else (now + @timing.patience_seconds)
}

// Whether the truck has been silent for less than the dispatcher's patience. One that answers every
// call can still outlast a wait, if each answer leaves it owing a bid on something new.
pub fn Bidder.is_in_touch(self, now: Time) -> Bool {
  @is_within_patience(now) or (@answered_at is some(time) and now - time < @timing.patience_seconds)
}

// Whether the truck owes an answer, and hasn't been silent for too long.
pub fn Bidder.is_worth_waiting_for(self, now: Time, pickups: [PickupId]) -> Bool {
  @is_within_patience(now) and @owes_answer(now, pickups)
}

// Whether the truck's next bid may win against `price`, to judge by its last one. Only a winner
// holds up a tie, or trucks with equal bids could wait for each other as those expired in turn.
pub fn Bidder.may_beat(self, now: Time, pickup: PickupId, price: Price) -> Bool {
  last = @prices.get(pickup) else return not @refusals.has(pickup)

  // A parked crew's overtime grows by the second. Taken as they were, such crews' expired bids
  // would beat every fresh one, and they too could wait for each other.
  if @is_overtime_growing and last.overtime > 0 {
    return now - @priced_at < price.overtime - last.overtime
  }

  last < price or (last == price and @must_bid_again)
}

// The same, where `price` is the backup's. A truck that has yet to bid is never passed over.
pub fn Bidder.may_beat_backup(self, pickup: PickupId, price: Price) -> Bool {
  last = @prices.get(pickup) else return not @refusals.has(pickup)
  last.avoids_overtime_of(price)
}

// Whether this truck, as the pickup's backup, has a bid since its last award that loses to `price`.
// An expired one counts, or the two trucks could wait for each other as their bids expired in turn.
pub fn Bidder.yields_as_backup(self, pickup: PickupId, price: Price) -> Bool {
  not @must_bid_again and @prices.get(pickup) is some(last) and price.avoids_overtime_of(last)
}

// A stale price is a guide to the truck's next bid only while its pickup stays on sale. One that
// comes back may do so hours later, with the truck somewhere else.
fn Bidder.forget_stale_prices(edit self, now: Time, pickups: [PickupId]) {
  if @prices.is_empty() or not @is_stale(now) { return }
  on_sale = Set.of(pickups)
  @prices.retain((pickup, _) => on_sale.has(pickup))
}

// Returns whether to radio the truck now, given the pickups that it could bid on.
pub fn Bidder.take_turn(edit self, now: Time, pickups: [PickupId]) -> Bool {
  @forget_stale_prices(now, pickups)
  is_owing = @owes_answer(now, pickups)
  match @owing_since {
    none => if is_owing {
      @owing_since = now
      @next_try = now
    }
    // A lull doesn't restore patience that has run out, or each decline would mean a new wait.
    some(since) => {
      has_answered = not @must_bid_again and @priced_at >= since
      if not is_owing and (has_answered or @is_within_patience(now)) {
        // A short silence is forgiven only in a truck that has answered since the breakdown.
        if @answered_at is none { @earlier_waits += now - since }
        @owing_since = none
      }
    }
  }

  if not @was_given_up_on(now) {
    @give_up_at = if is_owing { @end_of_patience(now) } else { none }
  }

  // Bids are renewed halfway through their life, so that no sale has to wait for that.
  is_aging = not pickups.is_empty() and now - @priced_at > @timing.bid_life_seconds / 2
  if now < @next_try or not (is_owing or is_aging) { return false }
  @next_try = now + @timing.retry_seconds
  if @award is none { @after_calls = max(@after_calls, now + 1) }
  true
}
