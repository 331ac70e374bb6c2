import random
import ./audit { expect_hours_kept, expect_true_ledger }
import ./fairness { Observer }
import ./judge { fair_price }
import ./planner
import ./reasons { Witness, printed_reasons }
import ./report
import ./roster { Crew, Pickup }
import ./samples {
  clear_radio, crew_until, crew_with_overtime, pickup_on, random_roster, straight_road, urgent_on,
  with_backups, with_urgency,
}

fn quietly(scenario: Scenario, until: Time) -> Fleet {
  nodes = run(scenario, until, _ => {})
  expect_true_ledger(nodes)
  nodes
}

type Event = sent(Transmission) | second_over(nodes: read Fleet, now: Time)

// Like `run`, but `watch` also sees the fleet at the end of each second.
fn watch_day(scenario: Scenario, until: Time, watch: fn(Event)) -> Fleet {
  var nodes = Fleet(scenario.roster, scenario.timing)
  var channel = Radio(scenario.conditions, scenario.outages)
  for now in 0..=until {
    run_second(edit nodes, edit channel, now, scenario.breakdowns, sent => watch(:sent(sent)))
    watch(:second_over(nodes, now))
  }

  nodes
}

// Truck 0 breaks down as it finishes the first of its three pickups, and trucks 1 and 2 are idle.
// On a clear radio, pickup 1 is awarded to truck 1 at second 125, and accepted at 126.
fn rescue(conditions: Conditions = clear_radio) -> Scenario {
  pickups = [pickup_on(0), pickup_on(1), pickup_on(2)]
  Scenario {
    roster: straight_road(List.filled(3, crew_until(3000)), pickups),
    breakdowns: [Breakdown { truck: 0, at: 120 }],
    conditions,
  }
}

test "the winner of one street wins the one beside it" {
  expect quietly(rescue(), 3000).dispatcher.ledger.statuses
    == [:collected(0), :collected(1), :collected(1)]
}

test "a lost award and a lost acceptance look the same, and neither is resold" {
  cut_at = each(126, 127)
  outage = Outage { truck: 1, from: cut_at, until: 2000 }
  scenario = Scenario { ..rescue(), outages: [outage] }
  during = quietly(scenario, 1999)
  expect during.dispatcher.ledger.statuses is [:collected(0), :awaiting(1, _), :collected(2)]
  expect during.trucks[1].logbook.collected.has(1) == (cut_at == 127)
  expect quietly(scenario, 3000).dispatcher.ledger.statuses[1] == :collected(1)
}

test "streets are auctioned again whenever their winner breaks down too" {
  var scenario = rescue()
  scenario.breakdowns.push(Breakdown { truck: 1, at: each(118..140) })
  expect quietly(scenario, 1000).dispatcher.ledger.statuses
    == [:collected(0), :collected(2), :collected(2)]
}

test "with no radio at all, the dispatcher's list stays as it began" {
  expect quietly(rescue(Conditions { loss_percent: 100 }), 3000).dispatcher.ledger.statuses
    == [:assigned(0), :assigned(0), :assigned(0)]
}

test "a radio that loses half of everything still gets each street collected, and falls quiet" {
  patchy = Conditions {
    seed: each(0..30),
    loss_percent: 50,
    repeat_percent: 30,
    max_delay_seconds: 40,
  }

  nodes = quietly(rescue(patchy), 3000)
  expect nodes.dispatcher.ledger.statuses.all(status => status is :collected(_))
  expect nodes.air.packets.is_empty()
}

test "a street that's freed while a call is out doesn't wait for a retry" {
  scenario = Scenario {
    roster: straight_road(List.filled(3, crew_until(3000)), [pickup_on(0), pickup_on(1, truck: 1)]),
    timing: Timing { retry_seconds: 3600, patience_seconds: 3600 },
    breakdowns: [Breakdown { truck: 0, at: 0 }, Breakdown { truck: 1, at: 1 }],
    conditions: clear_radio,
  }

  expect quietly(scenario, 3000).dispatcher.ledger.statuses == [:collected(2), :collected(2)]
}

// Trucks 1 and 2 each have time for one pickup, and truck 2's bid expires while truck 1 wins.
test "a bid that has expired is asked for again without waiting for a retry" {
  scenario = Scenario {
    roster: straight_road(
      [crew_until(3000), crew_until(300), crew_until(300)],
      [pickup_on(0), pickup_on(0)],
    ),
    timing: Timing { retry_seconds: 3600, bid_life_seconds: 4 },
    breakdowns: [Breakdown { truck: 0, at: 0 }],
    conditions: clear_radio,
  }

  expect quietly(scenario, 3000).dispatcher.ledger.statuses == [:collected(1), :collected(2)]
}

// Draws towns until it has one where every truck's own route fits.
fn first_that_fits(draw: fn() -> Frozen<Roster>) -> Frozen<Roster> {
  loop {
    day = draw()
    _ = Fleet(day, Timing {}) catch fleet.RouteDoesNotFit(_) { continue }
    return day
  }
}

// Two of four trucks break down.
fn random_scenario(edit rng: random.Rng, conditions: Conditions) -> Scenario {
  breakdowns = List.filled_by(2, truck => Breakdown { truck, at: rng.below(600) })
  day = first_that_fits(() => random_roster(edit rng, 4, 12))
  Scenario { roster: day, breakdowns, conditions }
}

test "the ledger is true at any moment, on any radio" (conditions: Conditions, timing: Timing) {
  var rng = random.new(conditions.seed)
  outage = Outage { truck: rng.below(4), from: rng.below(900), until: rng.between(900, 3000) }
  scenario = Scenario { ..random_scenario(edit rng, conditions), timing, outages: [outage] }
  _ = quietly(scenario, rng.below(3000))
}

test "on a clear radio, a street is left only if no crew had room for it" (seed: u32) {
  var rng = random.new(seed)
  scenario = random_scenario(edit rng, clear_radio)

  // Selling all twelve pickups takes about a minute.
  sold_by = max(scenario.breakdowns[0].at, scenario.breakdowns[1].at) + 90
  after_auction = quietly(scenario, sold_by)
  left = after_auction.dispatcher.ledger.unserved()
  for truck in after_auction.trucks[2..] {
    expect left.all(pickup => fair_price(truck.route, sold_by, pickup) is none)
  }

  for pickup, status in quietly(scenario, 2710).dispatcher.ledger.statuses {
    expect if left.has(pickup) { status is :unserved } else { status is :collected(_) }
  }
}

// The pickups that are on nobody's route, though a working crew could fit them in.
fn overlooked(nodes: Fleet, now: Size) -> List<Int> {
  List
    .filled_by(nodes.dispatcher.roster.pickups.size, pickup => pickup)
    .filter(
      pickup => nodes.trucks.all(truck => audit.visits(truck.itinerary(), pickup) == 0)
        and nodes.trucks.any(
          truck => not truck.logbook.is_broken and fair_price(truck.route, now, pickup) is not none
        )
    )
}

// Counts the awards that trucks have decided on. A breakdown can change it too.
fn decisions(nodes: Fleet) -> Int {
  nodes.trucks.sum(
    truck => truck.logbook.promised.size
      + truck.logbook.collected.size
      + truck.logbook.declined.size
  )
}

// Runs a day, and checks that the auction never rests for `limit` seconds while a pickup is
// overlooked. That's timed from the last breakdown, outage, or decision on an award.
fn expect_no_stall(scenario: Scenario, limit: Int) {
  var decided = 0, resting_since = 0
  at_end = watch_day(scenario, 2700 + limit, event => {
    :second_over(nodes, now) = event else return
    if decisions(nodes) != decided
        or scenario.breakdowns.any(breakdown => breakdown.at == now)
        or scenario.outages.any(outage => outage.from <= now < outage.until) {
      resting_since = now
    }

    decided = decisions(nodes)
    if (now + 1 - resting_since) % limit == 0 {
      expect overlooked(nodes, now) == []
      expect_true_ledger(nodes)
      expect_hours_kept(nodes)
    }
  })

  expect at_end.dispatcher.ledger.statuses.all(status => status is :collected(_) | :unserved)
}

// Between two decisions there may be an answer or a report, a call that was already out, a call for
// what that left out, a call to renew bids that have aged meanwhile, and the next award.
fn longest_rest(scenario: Scenario, retries: Int) -> Int {
  5 * (2 * scenario.conditions.max_delay_seconds + 1) + retries * scenario.timing.retry_seconds
}

// A day on a radio that's late and repeats itself. The second breakdown often comes while the first
// one's streets are being sold, and the timers run from their shortest to longer than any shift.
fn slow_day(edit rng: random.Rng) -> Scenario {
  delay = rng.between(1, 12)
  var scenario = random_scenario(edit rng, Conditions {
    seed: rng.below(1_000_000),
    loss_percent: 0,
    repeat_percent: rng.below(101),
    max_delay_seconds: delay,
  })

  if rng.chance(0.7) {
    scenario.breakdowns[1].at = scenario.breakdowns[0].at + rng.below(10 * delay)
  }

  extras = [0, 9, 60, 3600]
  scenario.timing = Timing {
    retry_seconds: 1 + extras[rng.below(4)],
    patience_seconds: 1 + extras[rng.below(4)],
    bid_life_seconds: 2 * delay + extras[rng.below(4)],
  }

  scenario
}

test "on a slow radio that loses nothing, a street that fits waits for no timer" (seed: u32) {
  var rng = random.new(seed)
  scenario = slow_day(edit rng)
  expect_no_stall(scenario, longest_rest(scenario, 0))
}

// At 50% loss an exchange fails three times in four, so 80 failures running come once in 10^10.
test "on a radio that loses up to half, a street that fits waits only for retries" (seed: u32) {
  var rng = random.new(seed)
  var scenario = slow_day(edit rng)
  scenario.conditions.loss_percent = rng.between(1, 50)
  scenario.timing.retry_seconds = rng.between(1, 3)
  expect_no_stall(scenario, longest_rest(scenario, 80))
}

test "once outages end, a street that fits waits for one retry at most" (seed: u32) {
  var rng = random.new(seed)
  var scenario = slow_day(edit rng)
  scenario.timing.retry_seconds = rng.between(1, 90)
  for _ in 0..8 {
    from = scenario.breakdowns[rng.below(2)].at + rng.below(120)
    scenario.outages.push(Outage { truck: rng.below(4), from, until: from + rng.between(1, 200) })
  }

  expect_no_stall(scenario, longest_rest(scenario, 1))
}

// Truck 1 wins the only pickup, and breaks down after the other bids for it have expired. Truck 2
// is much nearer than truck 3.
test "a street that's sold again goes to the lowest bid, and not to the first that's heard" {
  crew = crew_until(9000)
  scenario = Scenario {
    roster: straight_road(
      [crew, crew, Crew { ..crew, depot: 2 }, Crew { ..crew, depot: 6 }],
      [Pickup { ..pickup_on(1), loading_seconds: 1800 }],
    ),
    breakdowns: [Breakdown { truck: 0, at: 0 }, Breakdown { truck: 1, at: 1200 }],
    conditions: Conditions { ..clear_radio, seed: each(0..10), max_delay_seconds: 5 },
  }

  expect quietly(scenario, 1300).dispatcher.ledger.statuses == [:assigned(2)]
}

// Four of seven trucks break down, one after another. There are few pickups, so a truck often
// leaves only those that it had won.
fn day_of_resales(edit rng: random.Rng) -> Scenario {
  slow = slow_day(edit rng)
  breakdowns = List.filled_by(4, truck => Breakdown { truck, at: 150 * truck + rng.below(150) })
  day = first_that_fits(() => {
    pickup_count = rng.between(1, 12)
    random_roster(edit rng, 7, pickup_count)
  })

  Scenario { ..slow, roster: day, breakdowns }
}

fn expect_fair_day(scenario: Scenario) {
  var observer = Observer()
  _ = watch_day(scenario, 1500, event => match event {
    :sent(sent) => observer.overhear(sent)
    :second_over(nodes, now) => observer.expect_fair_sales(nodes, now)
  })
}

test "a street isn't sold until every other working crew has refused it or bid no less" (
  seed: u32,
) {
  var rng = random.new(seed)
  var scenario = day_of_resales(edit rng)
  scenario.timing.patience_seconds = 3600
  expect_fair_day(scenario)
}

// Each radio is out for ten seconds at a time, and then works long enough to catch up.
test "a crew isn't passed over if it's never out of reach for long" (seed: u32) {
  var rng = random.new(seed)
  var scenario = day_of_resales(edit rng)
  scenario.conditions.max_delay_seconds = min(scenario.conditions.max_delay_seconds, 2)
  scenario.timing.retry_seconds = rng.between(1, 10)
  scenario.timing.patience_seconds = 60
  for truck in 0..7 {
    for from in rng.below(40)..1500 by 40 {
      scenario.outages.push(Outage { truck, from, until: from + 10 })
    }
  }

  expect_fair_day(scenario)
}

fn make_urgent(edit rng: random.Rng, edit scenario: Scenario) {
  scenario.roster = with_urgency(edit rng, scenario.roster)
}

test "urgent streets and overtime don't stall the auction" (seed: u32) {
  var rng = random.new(seed)
  var scenario = slow_day(edit rng)
  make_urgent(edit rng, edit scenario)
  expect_no_stall(scenario, longest_rest(scenario, 0))
}

test "urgent streets and overtime don't stall the auction at up to 50% loss" (seed: u32) {
  var rng = random.new(seed)
  var scenario = slow_day(edit rng)
  make_urgent(edit rng, edit scenario)
  scenario.conditions.loss_percent = rng.between(1, 50)
  scenario.timing.retry_seconds = rng.between(1, 3)
  expect_no_stall(scenario, longest_rest(scenario, 80))
}

// Each parked crew's overtime grows by the second, so an expired bid always looks better than a
// fresh one, and with this many crews some bid has nearly always expired.
test "parked crews don't wait for each other until an urgent street no longer fits" {
  crews = [crew_until(9000)] + List.filled(30, crew_with_overtime(10, 1000))
  scenario = Scenario {
    roster: straight_road(crews, [urgent_on(0)]),
    timing: Timing { bid_life_seconds: 10 },
    breakdowns: [Breakdown { truck: 0, at: 100 }],
    conditions: Conditions { seed: each(0..10) },
  }

  expect quietly(scenario, 1500).dispatcher.ledger.statuses is [:collected(_)]
}

test "no crew that would add less overtime, or as much for less, is passed over" (seed: u32) {
  var rng = random.new(seed)
  var scenario = day_of_resales(edit rng)
  make_urgent(edit rng, edit scenario)
  scenario.timing.patience_seconds = 3600
  expect_fair_day(scenario)
}

// Runs a day, and checks at each sale of an ordinary pickup that no working crew could fit in an
// urgent one of that waste that's on sale.
fn expect_urgent_first(scenario: Scenario) {
  pickups = scenario.roster.pickups
  var seen = Set<Int>()
  _ = watch_day(scenario, 1500, event => {
    :second_over(nodes, now) = event else return
    for status in nodes.dispatcher.ledger.statuses {
      :awaiting(_, award) = status else continue
      sold = pickups[award.pickup]
      if seen.has(award.number) or sold.is_urgent { continue }
      seen.add(award.number)
      expect overlooked(nodes, now).all(
        id => not pickups[id].is_urgent
          or pickups[id].waste != sold.waste
          or nodes.dispatcher.ledger.statuses[id] is not :unserved
      )
    }
  })
}

// Every message is answered within a round trip, and the dispatcher's patience may be barely more.
test "while crews answer in time, no ordinary street goes ahead of an urgent one" (seed: u32) {
  var rng = random.new(seed)
  var scenario = day_of_resales(edit rng)
  make_urgent(edit rng, edit scenario)
  scenario.timing.patience_seconds += 2 * scenario.conditions.max_delay_seconds
  if rng.chance(0.5) {
    for truck in 1..4 {
      scenario.breakdowns[truck].at = scenario.breakdowns[truck - 1].at + rng.below(30)
    }
  }

  expect_urgent_first(scenario)
}

// Half of these days have urgent streets and overtime too.
fn add_backups(edit rng: random.Rng, edit scenario: Scenario) {
  if rng.chance(0.5) { make_urgent(edit rng, edit scenario) }
  scenario.roster = with_backups(edit rng, scenario.roster)
}

test "waiting for a backup doesn't stall the auction, on a slow or a patchy radio" (seed: u32) {
  var rng = random.new(seed)
  var scenario = slow_day(edit rng)
  add_backups(edit rng, edit scenario)
  expect_no_stall(scenario, longest_rest(scenario, 0))

  scenario.conditions.loss_percent = rng.between(1, 50)
  scenario.timing.retry_seconds = rng.between(1, 3)
  expect_no_stall(scenario, longest_rest(scenario, 80))
}

test "a backup loses only what it refused, declined three times, or another does without overtime" (
  seed: u32,
) {
  var rng = random.new(seed)
  var scenario = day_of_resales(edit rng)
  add_backups(edit rng, edit scenario)
  scenario.timing.patience_seconds = 3600
  expect_fair_day(scenario)
}

test "a backup's ordinary street doesn't go ahead of an urgent one" (seed: u32) {
  var rng = random.new(seed)
  var scenario = day_of_resales(edit rng)
  make_urgent(edit rng, edit scenario)
  scenario.roster = with_backups(edit rng, scenario.roster)
  scenario.timing.patience_seconds += 2 * scenario.conditions.max_delay_seconds
  expect_urgent_first(scenario)
}

// Truck 2 is truck 0's backup, but is out of reach when the pickup is first sold.
test "a street that's freed again goes to its own backup, and not to its last holder's" {
  crew = crew_until(9000)
  scenario = Scenario {
    roster: straight_road(
      [Crew { ..crew, backup: 2 }, Crew { ..crew, backup: 3 }, Crew { ..crew, depot: 6 }, crew],
      [Pickup { ..pickup_on(1), loading_seconds: 1800 }],
    ),
    breakdowns: [Breakdown { truck: 0, at: 0 }, Breakdown { truck: 1, at: 1200 }],
    conditions: clear_radio,
    outages: [Outage { truck: 2, from: 0, until: 600 }],
  }

  expect quietly(scenario, 1100).dispatcher.ledger.statuses == [:assigned(1)]
  expect quietly(scenario, 1300).dispatcher.ledger.statuses == [:assigned(2)]
}

// Most crews' shifts and overtime end soon after their own routes, and so among the breakdowns.
fn shorten_shifts(edit rng: random.Rng, edit scenario: Scenario) {
  var crews = copy scenario.roster.crews
  for id, edit crew in crews {
    if rng.chance(0.2) { continue }
    own = planner.first_route(scenario.roster, id) else panic("it fits")
    crew.shift_end = own.finish(0) + rng.below(300)
    crew.overtime_until = if rng.chance(0.5) { crew.shift_end + rng.below(300) } else { none }
  }

  scenario.roster = Frozen.of(Roster { ..scenario.roster, crews })
}

test "each reason that's printed for an unserved street is the true one" (seed: u32) {
  var rng = random.new(seed)
  var scenario = day_of_resales(edit rng)
  make_urgent(edit rng, edit scenario)
  shorten_shifts(edit rng, edit scenario)
  for truck in 0..7 {
    from = scenario.breakdowns[rng.below(4)].at + rng.below(40)
    scenario.outages.push(Outage { truck, from, until: from + rng.below(400) })
  }

  var witness = Witness()
  _ = watch_day(scenario, 1200, event => match event {
    :sent(sent) => witness.overhear(sent)
    :second_over(nodes, now) => {
      witness.watch(nodes, now)
      if now % 100 == 0 {
        expect printed_reasons(report.describe(scenario, nodes, now)) == witness.reasons(nodes, now)
      }
    }
  })
}
