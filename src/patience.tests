// Checks how long the dispatcher waits for silent trucks, by a stopwatch of its own. Stand-ins play
// the trucks, so that one can bid any price, or go on reporting while it answers nothing.
import random
import ./dispatcher { Dispatcher }
import ./planner { Price, Quote }
import ./protocol { Award, Bids, Report, Timing, ToDispatcher, ToTruck }
import ./samples { crew_until, pickup_on, straight_road, with_backups }

const truck_count = 6
const pickup_count = 5
const day_seconds = 300
const trucks = List.filled_by(truck_count, truck => Size(truck))

data Stopwatch {
  waited: Int = 0,                // seconds of owing an answer, since its patience was restored
  has_answered: Bool = false,     // since the last breakdown that freed a pickup for it
  bid_at: Map<Int, Int> = Map(),  // the latest call in which it priced each pickup
  silence: Int = 0,               // like `waited`, but less what's been forgiven
  is_given_up_on: Bool = false,   // patience has run out since its latest bid
}

fn Stopwatch.restore(edit self) {
  @waited = 0
  @silence = 0
}

fn Stopwatch.run_a_second(edit self, is_owing: Bool, timing: Timing) {
  if is_owing {
    @waited += 1
    @silence += 1
  } else if @has_answered {
    @silence = 0
  }

  if @silence >= timing.patience_seconds { @is_given_up_on = true }
}

fn Stopwatch.hear_bids(edit self, bids: Bids, timing: Timing) {
  for (pickup, _) in bids.quotes { @bid_at[pickup] = bids.asked_at }
  if @silence >= timing.patience_seconds { @silence = 0 }
  @is_given_up_on = false
}

data Day {
  office: Dispatcher,
  timing: Timing,
  now: Size = 0,
  watches: List<Stopwatch> = List.filled(truck_count, Stopwatch {}),
  last_taken: List<Int> = List.filled(pickup_count, 0),  // when each pickup last wasn't on sale
  declines: Set<(Size, Award)> = Set(),
}

// The pickups on sale that the truck may bid on.
fn Day.wanted(self, truck: Size) -> List<Size> {
  crew = @office.roster.crews[truck]
  heard = @office.bidders[truck]
  if heard.is_broken or @now > (crew.overtime_until else crew.shift_end) { return [] }
  @office.ledger.unserved().filter(id => {
    pickup = @office.roster.pickups[id]
    pickup.waste == crew.waste
      and not heard.refusals.has(id)
      and (pickup.is_urgent or @now <= crew.shift_end)
  })
}

fn Day.has_price(self, truck: Size, pickup: Size) -> Bool {
  @office.bidders[truck].price(@now, pickup) is not none
}

fn Day.owes_answer(self, truck: Size) -> Bool {
  @office.ledger.statuses.any(status => status is :awaiting(winner, _) and winner == truck)
    or @wanted(truck).any(pickup => not @has_price(truck, pickup))
}

fn Day.deliver(edit self, sender: Size, message: ToDispatcher) {
  on_sale = @office.ledger.unserved()
  _ = @office.receive(@now, sender, message)
  if message is :declined(award) { @declines.add((sender, award)) }
  if message is not :report(_) { @watches[sender].has_answered = true }
  match message {
    :bids(bids) => @watches[sender].hear_bids(bids, @timing)
    :accepted(_) | :declined(_) => @watches[sender].restore()
    :report(_) => {
      if not @owes_answer(sender) { @watches[sender].restore() }
      for truck in trucks {
        if @wanted(truck).any(pickup => not on_sale.has(pickup)) {
          @watches[truck].restore()
          @watches[truck].has_answered = false
        }
      }
    }
  }
}

// The trucks that haven't bid on the pickup, and haven't had the dispatcher's full patience. A bid
// counts only if it was still within its life when the pickup came up for sale.
fn Day.passed_over(self, pickup: Size) -> List<Size> {
  oldest = @last_taken[pickup] - @timing.bid_life_seconds
  trucks.filter(truck => {
    watch = @watches[truck]
    has_bid = watch.bid_at.get(pickup) is some(time) and time >= oldest
    @wanted(truck).has(pickup) and not has_bid and watch.waited < @timing.patience_seconds
  })
}

// The pickup's backup, if it may bid on it and hasn't declined three awards of it.
fn Day.backup(self, pickup: Size) -> Size? {
  backup = try @office.roster.crews[@office.roster.pickups[pickup].truck].backup
  declined = @declines.count(((truck, award)) => truck == backup and award.pickup == pickup)
  if declined < 3 and @wanted(backup).has(pickup) { backup } else { none }
}

// A backup wins on a bid that it hasn't been given up on since. Otherwise the lowest bid does.
fn Day.rightful_winner(self, pickup: Size) -> Size? {
  if @backup(pickup) is some(backup)
      and @has_price(backup, pickup)
      and not @watches[backup].is_given_up_on {
    return backup
  }

  bids = trucks.filter_map(truck => {
    if not @wanted(truck).has(pickup) { return none }
    some((try @office.bidders[truck].price(@now, pickup), truck))
  })

  (try bids.min()).1
}

fn Day.is_awaited(self, truck: Size) -> Bool {
  @owes_answer(truck) and @watches[truck].waited < @timing.patience_seconds
}

// Whether there's a bid for this waste, and no truck that may still be waited for.
fn Day.is_sale_due(self, waste: Str) -> Bool {
  rivals = trucks.filter(truck => @office.roster.crews[truck].waste == waste)
  has_offer = rivals.any(truck => @wanted(truck).any(pickup => @has_price(truck, pickup)))
  awaited = rivals.filter(truck => @owes_answer(truck)).map(truck => @watches[truck])
  has_offer
    and awaited.all(watch => not watch.has_answered and watch.waited >= @timing.patience_seconds)
}

// Runs the dispatcher for a second, and judges what it sells and what it holds back.
fn Day.tick(edit self) -> List<(Size, ToTruck)> {
  before = copy self
  messages = @office.tick(@now)
  sold = before.office.ledger.unserved()
    .filter(pickup => @office.ledger.statuses[pickup] is not :unserved)
  for pickup in sold {
    winner = @office.ledger.statuses[pickup].truck()
    expect before.passed_over(pickup) == []
    expect winner == before.rightful_winner(pickup)
    if before.backup(pickup) is some(backup) and before.is_awaited(backup) {
      expect winner == backup
    }
  }

  for waste in ["refuse", "glass"] {
    if before.is_sale_due(waste) {
      expect sold.any(pickup => @office.roster.pickups[pickup].waste == waste)
    }
  }

  for truck in trucks {
    @watches[truck].run_a_second(before.owes_answer(truck), @timing)
  }

  for pickup, status in before.office.ledger.statuses {
    if status is not :unserved { @last_taken[pickup] = @now }
  }

  @now += 1
  messages
}

fn random_day(edit rng: random.Rng) -> Day {
  crews = List.filled_by(truck_count, _ => {
    waste = if rng.chance(0.8) { "refuse" } else { "glass" }
    crew_until(rng.between(day_seconds / 2, 3 * day_seconds), waste)
  })

  pickups = List.filled_by(pickup_count, block => {
    truck = rng.below(truck_count)
    pickup_on(block, truck, waste: crews[truck].waste)
  })

  timing = Timing {
    retry_seconds: rng.between(1, 10),
    patience_seconds: rng.between(1, 30),
    bid_life_seconds: rng.between(2, 60),
  }

  Day { office: Dispatcher(straight_road(crews, pickups), timing), timing }
}

fn random_quote(edit rng: random.Rng) -> Quote {
  if rng.chance(0.02) { :refusal(:no_time) } else { :price(Price(rng.below(20))) }
}

fn random_answer(edit rng: random.Rng, message: ToTruck) -> ToDispatcher {
  match message {
    :call(call) => :bids(Bids {
      asked_at: call.asked_at,
      quotes: call.pickups.map(pickup => (pickup, random_quote(edit rng))),
    })
    :award(award) => if rng.chance(0.5) { :accepted(award) } else { :declined(award) }
    :noted(_) => panic("only a report is noted")
  }
}

data StandIn {
  switch_chance: F64 = 0.02,  // that it goes deaf, or hears again, in any one second
  breakdown_chance: F64 = 0.005,
  report: Report = Report { collected: [], is_broken: false },
  is_deaf: Bool = false,
}

// It may collect a pickup whose award it hasn't answered, as a truck does if its answer is lost.
fn StandIn.live_a_second(edit self, edit rng: random.Rng, truck: Size, office: Dispatcher) {
  if rng.chance(@switch_chance) { @is_deaf = not @is_deaf }
  if @report.is_broken { return }
  for pickup, status in office.ledger.statuses {
    if status.truck() == truck and rng.chance(0.005) { @report.collected.push_unique(pickup) }
  }

  @report.is_broken = rng.chance(@breakdown_chance)
}

fn with_urgency(edit rng: random.Rng, day: Day) -> Day {
  var crews = copy day.office.roster.crews, pickups = copy day.office.roster.pickups
  for edit pickup in pickups { pickup.is_urgent = rng.chance(0.5) }
  for edit crew in crews {
    crew.overtime_until = crew.shift_end
    crew.shift_end = rng.below(crew.shift_end)
  }

  Day { ..day, office: Dispatcher(straight_road(crews, pickups), day.timing) }
}

fn run_day(
  edit rng: random.Rng,
  take day: Day,
  take stand_ins: List<StandIn> = List.filled(truck_count, StandIn {}),
  until: Size = day_seconds,
) {
  var answers = List<(Size, ToDispatcher)>()
  report_chance = [0.02, 0.1, 1.0][rng.below(3)]
  repeat_chance = [0.0, 0.5][rng.below(2)]
  while day.now < until {
    var arrivals = answers
    for truck in trucks {
      edit stand_in = stand_ins[truck]
      stand_in.live_a_second(edit rng, truck, day.office)
      if rng.chance(report_chance) { arrivals.push((truck, :report(stand_in.report))) }
    }

    arrivals += arrivals.filter(_ => rng.chance(repeat_chance))
    rng.shuffle(edit arrivals)
    for (truck, message) in arrivals { day.deliver(truck, message) }
    heard = day.tick().filter(((truck, _)) => not stand_ins[truck].is_deaf)
    answers = heard.map(((truck, message)) => (truck, random_answer(edit rng, message)))
  }
}

test "a silent truck gets the dispatcher's full patience, and no more" (seed: u32) {
  var rng = random.new(seed)
  for _ in 0..5 {
    day = random_day(edit rng)
    run_day(edit rng, day)
  }
}

test "with urgent pickups and overtime, a silent truck gets full patience and no more" (seed: u32) {
  var rng = random.new(seed)
  for _ in 0..5 {
    plain = random_day(edit rng)
    day = with_urgency(edit rng, plain)
    run_day(edit rng, day)
  }
}

test "with backups, a silent truck gets full patience and no more, and a timely backup wins" (
  seed: u32,
) {
  var rng = random.new(seed)
  for _ in 0..5 {
    var day = random_day(edit rng)
    if rng.chance(0.5) { day = with_urgency(edit rng, day) }
    day.office = Dispatcher(with_backups(edit rng, day.office.roster), day.timing)
    run_day(edit rng, day)
  }
}

// Three trucks break down in quick succession, and are backed by the other three. Bids last all
// day, so one is often still fresh when patience with its truck runs out.
fn run_crowded_day(edit rng: random.Rng) {
  var crews = List.filled(truck_count, crew_until(day_seconds))
  for edit crew in crews[..3] { crew.backup = rng.between(3, 5) }
  pickups = List.filled_by(pickup_count, block => pickup_on(block, block % 3))
  timing = Timing { retry_seconds: rng.between(1, 5), patience_seconds: rng.between(1, 12) }
  stand_ins = trucks.map(truck => StandIn {
    switch_chance: 0.1,
    breakdown_chance: if truck < 3 { 0.1 } else { 0.005 },
    is_deaf: rng.chance(0.3),
  })

  day = Day { office: Dispatcher(straight_road(crews, pickups), timing), timing }
  run_day(edit rng, day, stand_ins, until: 60)
}

test "once a backup is given up on, its earlier bids win only if they're the lowest" (seed: u32) {
  var rng = random.new(seed)
  for _ in 0..25 { run_crowded_day(edit rng) }
}
