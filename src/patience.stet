// How long the dispatcher waits for one truck. A wait begins when the truck comes to owe a bid or
// the answer to an award, and runs out after `patience_seconds`. Three things depend on that, and
// each has its own question:
//
// - `is_waiting`: a sale waits for the bid of a truck that may win it. This goes by the wait alone,
//   which a bid doesn't renew if it leaves the truck owing another.
// - `is_in_touch`: ordinary pickups wait for a truck that may take an urgent one. Every answer
//   renews this, since a truck that answers each call in time can still outlast a wait.
// - `was_given_up_on`: a backup's bid loses its place. The other two look at the present, but this
//   remembers a wait that ran out, even once patience is restored, until the truck's next bid.
import ./clock { Time }
import ./protocol { Interval }

pub type Patience {
  seconds: Interval,
  owing_since: Time? = none,  // when the dispatcher began to need an answer
  earlier_waits: Int = 0,     // seconds that were used up before that
  answered_at: Time? = none,  // the latest answer, unless a breakdown has freed pickups since
  give_up_at: Time? = none,   // when patience runs out, or first did since the latest bid
}

pub fn Patience.new(seconds: Interval) -> Patience { Patience { seconds } }

// Whether a wait has begun, and hasn't run out.
pub fn Patience.is_waiting(self, now: Time) -> Bool {
  @owing_since is some(since) and @earlier_waits + (now - since) < @seconds
}

// Whether the truck is being waited for, or has answered lately.
pub fn Patience.is_in_touch(self, now: Time) -> Bool {
  @is_waiting(now) or (@answered_at is some(time) and now - time < @seconds)
}

// Whether patience has run out since the truck's latest bid.
pub fn Patience.was_given_up_on(self, now: Time) -> Bool {
  @give_up_at is some(time) and time <= now
}

// Counts a second in which the truck owes an answer, and returns whether that begins a wait.
pub fn Patience.tick_owing(edit self, now: Time) -> Bool {
  is_new_wait = @owing_since is none
  if is_new_wait { @owing_since = now }
  if not @was_given_up_on(now) { @give_up_at = @time_to_give_up(now) }
  is_new_wait
}

// A bid that came after the wait had run out gets a wait of its own, which holds up nothing.
fn Patience.time_to_give_up(self, now: Time) -> Time {
  if @owing_since is some(since) and @is_waiting(now) { return since + @seconds - @earlier_waits }
  @give_up_at else (now + @seconds)
}

// Counts a second in which the truck owes nothing, which may end a wait.
pub fn Patience.tick_idle(edit self, now: Time, has_bid_since: fn(Time) -> Bool) {
  if not @was_given_up_on(now) { @give_up_at = none }
  since = @owing_since else return

  // A lull doesn't restore patience that has run out, or each decline would mean a new wait.
  if not has_bid_since(since) and not @is_waiting(now) { return }

  // A short silence is forgiven only in a truck that has answered since the breakdown.
  if @answered_at is none { @earlier_waits += now - since }
  @owing_since = none
}

// Any bids are a sign of life, but only new ones undo giving up. The wait goes on until a second in
// which the truck owes nothing.
pub fn Patience.hear_bids(edit self, now: Time, are_new: Bool) {
  @answered_at = now
  @earlier_waits = 0
  if are_new { @give_up_at = none }
}

// The truck has accepted or declined its award.
pub fn Patience.hear_decision(edit self, now: Time) {
  @answered_at = now
  @restore()
}

// A truck can win on a bid from before it fell silent, which earns it no more patience.
pub fn Patience.note_win(edit self) {
  if @owing_since is some(since) and @answered_at is some(time) and time > since { @restore() }
}

// Another truck's breakdown has freed pickups that this one may bid on.
pub fn Patience.begin_auction(edit self) {
  @answered_at = none
  @restore()
}

// The wait starts afresh at the next second in which the truck owes an answer.
pub fn Patience.restore(edit self) {
  @owing_since = none
  @earlier_waits = 0
}
