// The rules that a truck follows. It knows the roster, its own state and what it hears.
import ./agreement { decides_only, is_honest, is_honest_report, is_live, keeps_its_word }
import ./clock { Time }
import ./logbook { Logbook }
import ./planner { Planner }
import ./protocol { Award, Bids, Call, Report, Timing, ToDispatcher, ToTruck }
import ./roster { PickupId, Roster, TruckId }
import ./route { Leg, Route, pickups_on }

pub type Truck {
  pub readonly route: Route,
  pub readonly logbook: Logbook,
  pub readonly legs_done: Size = 0,
  timing: Timing,
  report_due: Time? = none,  // none while the dispatcher has noted all its news
  pub readonly standing_bids: ProofOnly<List<Bids>> = proof_only([]),  // since its route changed
}
  // The legs that are done collected just what the logbook says, in that order.
  claim @legs_done <= @route.legs.size
  claim pickups_on(@route.legs[..@legs_done]) == @logbook.collected
  // The other legs have each promised pickup once, and nothing else.
  claim if not @logbook.is_broken {
    every pickup: PickupId {
      pickups_on(@route.legs[@legs_done..]).count_of(pickup) == Int(@logbook.promised.has(pickup))
    }
  }
  // Only a message changes its route.
  claim every method except [receive, consider] {
    identical(@route, old @route) and @standing_bids == old @standing_bids
  }

// A route changes only by an award. That adds the award's pickup, keeps the legs that have begun
// and the order of the other pickups, and delays the crew by no more than the award's price.
pub spec fn is_fair_revision(before: Route, after: Route, now: Time, message: ToTruck) -> Bool {
  identical(after, before)
    or (message is :award(award)
      and after.carries_on(before, now)
      and after.adds(award.pickup, before)
      and after.finish(now) <= before.finish(now) + award.price.seconds
      and is_fair_overtime(before, after, award))
}

// Only an urgent pickup keeps a crew out after its shift, and it adds no overtime if none was bid.
spec fn is_fair_overtime(before: Route, after: Route, award: Award) -> Bool {
  is_urgent = before.roster.pickups.get(award.pickup) is some(pickup) and pickup.is_urgent
  (is_urgent or after.ends_by(before.crew.shift_end))
    and (award.price.overtime > 0 or after.adds_no_overtime(before))
}

// Returns none if the truck's own pickups don't fit.
pub fn Truck.of(roster: Frozen<Roster>, id: TruckId, timing: Timing) -> Truck? {
  claim if result is some(truck) {
    every pickup: PickupId {
      truck.logbook.holds(pickup)
        == (pickup < roster.pickups.size and roster.pickups[pickup].truck == id)
    }
  }

  claim if result is some(truck) { truck.legs_done == 0 and truck.works_to(roster, id) }
  claim if result is some(truck) { truck.route.ends_by(truck.route.crew.shift_end) }

  Truck {
    route: try planner.first_route(roster, id),
    logbook: Logbook(roster.own_pickups(id)),
    timing,
  }
}

// Whether its route is held to this roster's weights, dumps and map, and to that truck's limits.
pub spec fn Truck.works_to(self, roster: Frozen<Roster>, id: TruckId) -> Bool {
  identical(@route.roster, roster) and roster.crews.get(id) == @route.crew
}

// The legs that the crew has driven and, unless it has broken down, those that it's going to.
pub fn Truck.itinerary(self) -> [Leg] {
  if @logbook.is_broken { @route.legs[..@legs_done] } else { @route.legs[..] }
}

// How many times a pickup is on the route that's printed for this crew.
pub spec fn Truck.visits(self, pickup: PickupId) -> Int {
  claim result == Int(@logbook.holds(pickup))

  prove pickups_on(@route.legs)
    == pickups_on(@route.legs[..@legs_done]) + pickups_on(@route.legs[@legs_done..])

  pickups_on(@itinerary()).count_of(pickup)
}

// Whether its last finished leg had ended by this time. Planning for any earlier time would rewrite
// work that's done.
pub spec fn Truck.is_not_ahead_of(self, now: Time) -> Bool {
  @legs_done == 0 or @route.legs[@legs_done - 1].end.time <= now
}

// Does the work that's due by now, and returns a report if it's time to send one.
pub fn Truck.tick(edit self, now: Time) -> Report? {
  claim keeps_its_word(old @logbook, @logbook), decides_only(none, old @logbook, @logbook)
  claim if result is some(report) { is_honest_report(report, @logbook) }
  claim if (old @logbook).is_broken { @legs_done == old @legs_done }
  claim if (old self).is_not_ahead_of(now) { @is_not_ahead_of(now) }

  while not @logbook.is_broken
      and @route.legs.get(@legs_done) is some(leg)
      and leg.end.time <= now {
    if leg.task is :collect(pickup, _) {
      @logbook.collect(pickup)
      @report_due = now
    }

    @legs_done += 1
  }

  if now < (try @report_due) { return none }
  @report_due = now + @timing.retry_seconds
  @logbook.report()
}

// The truck stops for the rest of the day, but its radio still works.
pub fn Truck.break_down(edit self, now: Time) {
  claim keeps_its_word(old @logbook, @logbook), decides_only(none, old @logbook, @logbook)
  claim @logbook.is_broken and @legs_done == old @legs_done

  @logbook.break_down()
  @report_due = now
}

// Handles a message, and returns the reply.
pub fn Truck.receive(edit self, now: Time, message: ToTruck) -> ToDispatcher? {
  proved require @is_not_ahead_of(now)

  claim keeps_its_word(old @logbook, @logbook)
  claim decides_only(
    if message is :award(award) { some(award) } else { none },
    old @logbook,
    @logbook,
  )
  claim if result is some(reply) { is_honest(reply, @logbook) }
  claim is_fair_revision(old @route, @route, now, message)
  claim identical(@route, old @route)
    or (message is :award(award) and is_live(award, old @logbook) and @logbook.holds(award.pickup))

  // Its standing bids are those that it has sent since its route last changed.
  claim if result is some(:bids(bids)) {
    message is :call(call)
      and bids.asked_at == call.asked_at
      and @standing_bids == old @standing_bids + [bids]
  } else if identical(@route, old @route) {
    @standing_bids == old @standing_bids
  } else {
    @standing_bids.size == 0
  }

  match message {
    :call(call) => {
      if @logbook.is_broken { return none }
      bids = @bid(now, call)
      @standing_bids = proof_only(@standing_bids + [bids])
      :bids(bids)
    }
    :award(award) => if @consider(now, award) { :accepted(award) } else { :declined(award) }
    :noted(revision) => {
      if revision == @logbook.report().revision() { @report_due = none }
      none
    }
  }
}

// Each pickup is priced as if it were the only one that the truck will win.
fn Truck.bid(self, now: Time, call: Call) -> Bids {
  pricing = Planner(@route, now)
  Bids { asked_at: call.asked_at, quotes: call.pickups.map(id => (id, pricing.quote(id))) }
}

// Decides on an award, and returns whether the truck now holds its pickup. A declined award stays
// declined even if it would fit later, since the pickup may have gone to another truck by then.
fn Truck.consider(edit self, now: Time, award: Award) -> Bool {
  proved require @is_not_ahead_of(now)

  // Whatever the truck has won since it bid, the award never costs it more than that bid.
  claim @route.finish(now) <= (old @route).finish(now) + award.price.seconds
  claim result or identical(@route, old @route)

  if @logbook.declined.has(award) { return false }
  if @logbook.holds(award.pickup) { return true }
  revised = @recheck(now, award) else {
    @logbook.decline(award)
    return false
  }

  proof route.only_the_rest_changes(@route, revised, now, award.pickup, @legs_done)
  @route = revised
  @standing_bids = proof_only([])
  @logbook.promise(award.pickup)
  true
}

// The route with the award's pickup, if that still fits at the price that was bid. Overtime may
// have grown, as a parked crew's does each second, but only if some was bid.
fn Truck.recheck(self, now: Time, award: Award) -> Route? {
  claim if result is some(revised) {
    revised.carries_on(@route, now) and revised.adds(award.pickup, @route)
  }

  claim if result is some(revised) { is_fair_overtime(@route, revised, award) }

  if @logbook.is_broken { return none }
  revised = try Planner(@route, now).route_with(award.pickup)
  if revised.finish(now) - @route.finish(now) > award.price.seconds { return none }
  if award.price.overtime == 0 and revised.overtime() > @route.overtime() { return none }
  revised
}
