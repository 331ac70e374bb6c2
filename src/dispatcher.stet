// The rules that the dispatcher follows. It knows the roster and what it hears.
//
// Each waste has its own auction, which sells one pickup at a time, cheapest first. A winner has to
// bid again before it wins more, since a street next to the one it won is now cheap and it has less
// room. Meanwhile the pickups that it was lowest on are held back, and the others go on selling.
// But no ordinary pickup is sold while an urgent one may still find a truck.
//
// A pickup's backup is waited for, and wins at any price, unless it would need overtime and another
// truck wouldn't. A bid from before the dispatcher gave up on it counts as any other truck's, and
// so does its bid on a pickup that it keeps declining.
import ./agreement { after_hearing }
import ./bidder { Bidder }
import ./clock { Time }
import ./ledger { Ledger }
import ./planner { Price }
import ./protocol { Award, Report, Timing, ToDispatcher, ToTruck }
import ./roster { PickupId, Roster, TruckId }

// A pickup has no backup once that has declined this many awards of it.
const backup_decline_limit = 3

pub type Dispatcher {
  pub readonly ledger: Ledger,
  pub readonly bidders: List<Bidder>,
  pub readonly roster: Frozen<Roster>,
  pub readonly on_sale_at: List<Time>,  // when each pickup last went on sale, if it has
  auctions: List<List<TruckId>>,        // the trucks for each waste
  awards_made: Int = 0,
  pub readonly timing: ProofOnly<Timing>,
}
  claim every method { identical(@roster, old @roster) and @timing == old @timing }
  claim every method except [receive, hear_decline, hear_report] { @on_sale_at == old @on_sale_at }
  claim @on_sale_at.size == @ledger.statuses.size
  claim @bidders.size == @roster.crews.size
  claim every heard in @bidders { heard.timing == @timing }
  // A pickup that awaits confirmation is the one award that its truck has yet to answer.
  claim every id, status in @ledger.statuses {
    if status is :awaiting(truck, award) {
      award.pickup == id and truck < @bidders.size and @bidders[truck].award == award
    }
  }

data Offer { truck: TruckId, pickup: PickupId, price: Price }

pub fn Dispatcher.new(roster: Frozen<Roster>, timing: Timing) -> Dispatcher {
  var by_waste = Map<Text, List<TruckId>>()
  for truck, crew in roster.crews { by_waste.get_or_insert(crew.waste, []).push(truck) }

  Dispatcher {
    ledger: Ledger(roster.pickups),
    bidders: List.filled(roster.crews.size, Bidder(timing)),
    roster,
    on_sale_at: List.filled(roster.pickups.size, 0),
    auctions: by_waste.values(),
    timing: proof_only(timing),
  }
}

// Handles a truck's message, and returns the reply.
pub fn Dispatcher.receive(edit self, now: Time, truck: TruckId, message: ToDispatcher) -> ToTruck? {
  claim @ledger.statuses.size == (old @ledger).statuses.size
  claim every id, status in (old @ledger).statuses {
    @ledger.statuses[id] == after_hearing(status, id, truck, message)
  }

  claim result is none or result is some(:noted(_))

  // A pickup goes on sale when the dispatcher first hears that it's free, and not at each repeat.
  claim every id, status in (old @ledger).statuses {
    @on_sale_at[id]
      == if status is not :unserved and @ledger.statuses[id] is :unserved {
        now
      } else {
        (old @on_sale_at)[id]
      }
  }

  // A decline counts only while its award is open, and so only once.
  claim every id, heard in old @bidders {
    every pickup: PickupId {
      @bidders[id].declines_of(pickup)
        == heard.declines_of(pickup) + Int(
          id == truck
            and message is :declined(award)
            and award.pickup == pickup
            and (old @ledger).is_awaiting(truck, award)
        )
    }
  }

  if message is :accepted(award) | :declined(award) { @bidders[truck].hear_decision(now, award) }
  match message {
    :bids(bids) => @bidders[truck].hear_bids(now, bids)
    :accepted(award) => @ledger.record_accepted(truck, award)
    :declined(award) => @hear_decline(now, truck, award)
    :report(report) => {
      @hear_report(now, truck, report)
      return :noted(report.revision())
    }
  }

  none
}

fn Dispatcher.hear_decline(edit self, now: Time, truck: TruckId, award: Award) {
  if not @ledger.is_awaiting(truck, award) { return }
  @ledger.record_declined(truck, award)
  @on_sale_at[award.pickup] = now
  @bidders[truck].count_decline(award.pickup)
}

// A report never restores patience with a truck that owes an answer, or one that couldn't hear the
// dispatcher could hold up the auction for as long as it kept reporting.
fn Dispatcher.hear_report(edit self, now: Time, sender: TruckId, report: Report) {
  freed = @ledger.record_report(sender, report)
  for done, pickup in freed {
    invariant every id, time in old @on_sale_at {
      @on_sale_at[id] == if freed[..done].has(id) { now } else { time }
    }

    @on_sale_at[pickup] = now
  }

  if report.is_broken { @bidders[sender].hear_breakdown() }
  for truck in 0..@bidders.size {
    if not @lots_for(truck, now, freed).is_empty() { @bidders[truck].patience.begin_auction() }
  }

  if not @needs_answer_from(sender, now) { @bidders[sender].patience.restore() }
}

// This goes by the list, since a Bidder keeps a settled award until the next tick.
fn Dispatcher.needs_answer_from(self, truck: TruckId, now: Time) -> Bool {
  heard = @bidders[truck]
  (heard.award is some(award) and @ledger.is_awaiting(truck, award))
    or heard.owes_bid(now, @lots_for(truck, now, @ledger.unserved()))
}

// Whether the list differs from the earlier one only by sales of unserved pickups to fresh bids.
pub spec fn Dispatcher.has_only_sold(self, earlier: Dispatcher, now: Time) -> Bool {
  @ledger.statuses.size == earlier.ledger.statuses.size
    and every id, status in earlier.ledger.statuses {
      @ledger.statuses[id] == status
        or (status is :unserved
          and @ledger.statuses[id] is :awaiting(truck, award)
          and award.pickup == id
          and truck < earlier.bidders.size
          and earlier.bidders[truck].has_fresh_bid(award, now))
    }
}

// Makes the sales that are ready, and returns the messages that it's time to send.
pub fn Dispatcher.tick(edit self, now: Time) -> List<(TruckId, ToTruck)> {
  // Time alone never takes a pickup from a truck, and an award is only sent while it's open.
  claim @has_only_sold(old self, now)
  claim every sent in result {
    if sent.1 is :award(award) { @ledger.is_awaiting(sent.0, award) }
  }

  claim every truck, heard in @bidders { heard.follows((old @bidders)[truck], now) }
  claim every sent in result {
    if sent.1 is :call(call) {
      call.asked_at == now and sent.0 < @bidders.size and @bidders[sent.0].may_have_been_called(now)
    }
  }

  unserved = @ledger.unserved()
  lots = List.filled_by(@bidders.size, truck => @lots_for(truck, now, unserved))
  var messages = List<(TruckId, ToTruck)>()
  for truck, pickups in lots {
    if @tick_bidder(truck, now, pickups) is some(message) { messages.push((truck, message)) }
  }

  // For most of the day there's nothing to sell.
  if lots.all(pickups => pickups.is_empty()) { return messages }
  for auction in 0..@auctions.size {
    // The prover finds these by itself, but only in its longest search.
    invariant every truck, heard in @bidders { heard.follows((old @bidders)[truck], now) }
    invariant @has_only_sold(old self, now)

    if @winning_offer(@auctions[auction], now, lots) is some(offer) { @award(now, offer) }
  }

  messages
}

// The unserved pickups that a truck might take, as far as the dispatcher knows.
fn Dispatcher.lots_for(self, truck: TruckId, now: Time, unserved: [PickupId]) -> List<PickupId> {
  if not @is_working(truck, now) { return [] }
  unserved.filter(id => @is_asked_about(truck, now, id))
}

fn Dispatcher.is_working(self, truck: TruckId, now: Time) -> Bool {
  not @bidders[truck].is_broken and now <= @roster.crews[truck].latest_finish()
}

fn Dispatcher.is_asked_about(self, truck: TruckId, now: Time, id: PickupId) -> Bool {
  crew = @roster.crews[truck]
  pickup = @roster.pickups[id]
  @is_working(truck, now)
    and not @bidders[truck].refusals.has(id)
    and pickup.waste == crew.waste
    and now <= crew.deadline_for(pickup)
}

// Drops an award that the list has settled, and then runs the truck's Bidder for a second.
fn Dispatcher.tick_bidder(edit self, truck: TruckId, now: Time, pickups: [PickupId]) -> ToTruck? {
  edit heard = @bidders[truck]
  if heard.award is some(award) and not @ledger.is_awaiting(truck, award) {
    heard.set_award(now, none)
  }

  heard.tick(now, pickups)
}

fn Dispatcher.is_urgent(self, pickup: PickupId) -> Bool { @roster.pickups[pickup].is_urgent }

// Whether the truck has a fresh bid on an urgent pickup among its lots, or is being waited for to
// bid on one or to answer an urgent award.
fn Dispatcher.may_take_urgent(self, truck: TruckId, now: Time, lots: [PickupId]) -> Bool {
  heard = @bidders[truck]
  is_in_touch = heard.patience.is_in_touch(now)
  if is_in_touch and heard.award is some(award) and @is_urgent(award.pickup) { return true }
  lots.any(pickup => @is_urgent(pickup) and (is_in_touch or heard.price(now, pickup) is not none))
}

// The lowest fresh bid from these trucks that isn't held back. A tie goes to the truck, and then
// the pickup, that's first in the roster.
fn Dispatcher.winning_offer(self, trucks: [TruckId], now: Time, lots: [List<PickupId>]) -> Offer? {
  claim if result is some(offer) { @is_fresh(offer, now) }

  // No fresh bid on the same pickup is lower, unless the winner has a backup's place. Even that
  // isn't sent into overtime while another truck would need none.
  claim if result is some(offer) {
    every truck in trucks {
      if lots[truck].has(offer.pickup) and @bidders[truck].price(now, offer.pickup) is some(price) {
        offer.price <= price
          or (@favored_truck(offer.pickup, now) == offer.truck
            and (offer.price.overtime == 0 or price.overtime > 0))
      }
    }
  }

  // While a backup has its place and is asked, its fresh bid loses only to spare it overtime.
  claim if result is some(offer)
      and @passed_backup(offer, now) is some(backup)
      and @bidders[backup].price(now, offer.pickup) is some(price) {
    price.overtime > 0 and offer.price.overtime == 0
  }

  // An ordinary pickup never wins while there's a fresh bid on an urgent one.
  claim if result is some(offer) and not @roster.pickups[offer.pickup].is_urgent {
    every truck in trucks {
      every pickup in lots[truck] {
        not @roster.pickups[pickup].is_urgent or @bidders[truck].price(now, pickup) is none
      }
    }
  }

  hold = Hold {
    trucks,
    lots,
    awaited: trucks.filter(truck => @bidders[truck].is_worth_waiting_for(now, lots[truck])),
    is_urgent_only: trucks.any(truck => @may_take_urgent(truck, now, lots[truck])),
  }

  var best: Offer? = none
  for done, truck in trucks {
    invariant if best is some(offer) { not @is_held(hold, now, offer) }
    invariant every other in trucks[..done] { @none_beats(best, hold, now, other, lots[other]) }

    for seen, pickup in lots[truck] {
      invariant if best is some(offer) { not @is_held(hold, now, offer) }
      invariant every other in trucks[..done] { @none_beats(best, hold, now, other, lots[other]) }
      invariant @none_beats(best, hold, now, truck, lots[truck][..seen])

      price = @bidders[truck].price(now, pickup) else continue
      if best is some(offer) and offer.price <= price { continue }
      offer = Offer { truck, pickup, price }
      if not @is_held(hold, now, offer) { best = offer }
    }
  }

  proof if best is some(offer) { no_better_bid_is_held(self, hold, now, offer) }
  best
}

fn Dispatcher.backup_for(self, pickup: PickupId) -> TruckId? {
  backup = try @roster.backup_for(pickup)
  if @bidders[backup].declines_of(pickup) < backup_decline_limit { backup } else { none }
}

// What keeps a fresh bid from winning just now.
data Hold {
  trucks: [TruckId],
  lots: [List<PickupId>],
  awaited: List<TruckId>,
  is_urgent_only: Bool,
}

fn Dispatcher.is_held(self, hold: Hold, now: Time, offer: Offer) -> Bool {
  if hold.is_urgent_only and not @is_urgent(offer.pickup) { return true }
  if @backup_for(offer.pickup) is some(backup) {
    if offer.truck == backup {
      if not @bidders[backup].patience.was_given_up_on(now) {
        return @is_backup_held(hold, now, offer)
      }

      // A lower bid may be held for the backup's next one, and this mustn't win meanwhile.
      if @is_outbid(hold, now, offer) { return true }
    } else if @is_held_for_backup(hold, now, offer, backup) {
      return true
    }
  }

  hold.awaited.any(rival => @bidders[rival].may_beat(now, offer.pickup, offer.price))
}

fn Dispatcher.is_outbid(self, hold: Hold, now: Time, offer: Offer) -> Bool {
  hold.trucks.any(
    rival => @bidders[rival].price(now, offer.pickup) is some(price)
      and (price, rival) < (offer.price, offer.truck)
      and hold.lots[rival].has(offer.pickup)
  )
}

// Whether the backup's own offer is beaten, or has to wait for another truck's bid.
fn Dispatcher.is_backup_held(self, hold: Hold, now: Time, offer: Offer) -> Bool {
  hold.awaited.any(rival => @bidders[rival].may_beat_backup(offer.pickup, offer.price))
    or hold.trucks.any(
      rival => @bidders[rival].price(now, offer.pickup) is some(price)
        and price.avoids_overtime_of(offer.price)
        and hold.lots[rival].has(offer.pickup)
    )
}

// Whether another truck's offer is beaten by the backup's bid, or has to wait for it.
fn Dispatcher.is_held_for_backup(
  self,
  hold: Hold,
  now: Time,
  offer: Offer,
  backup: TruckId,
) -> Bool {
  heard = @bidders[backup]
  has_bid = heard.price(now, offer.pickup) is not none and not heard.patience.was_given_up_on(now)
  (has_bid or hold.awaited.has(backup))
    and @is_asked_about(backup, now, offer.pickup)
    and not heard.yields_as_backup(offer.pickup, offer.price)
}

// Whether none of the truck's fresh bids on these lots could win for less than `best`.
spec fn Dispatcher.none_beats(
  self,
  best: Offer?,
  hold: Hold,
  now: Time,
  truck: TruckId,
  lots: [PickupId],
) -> Bool {
  every pickup in lots {
    if @bidders[truck].price(now, pickup) is some(price) {
      (best is some(offer) and offer.price <= price)
        or @is_held(hold, now, Offer { truck, pickup, price })
    }
  }
}

// Unless it has a backup's place, the best bid that isn't held is the lowest on its pickup.
proof fn no_better_bid_is_held(office: Dispatcher, hold: Hold, now: Time, best: Offer) {
  require every truck in hold.trucks { truck < office.bidders.size and truck < hold.lots.size }
  require not office.is_held(hold, now, best)
  require every truck in hold.trucks { office.none_beats(best, hold, now, truck, hold.lots[truck]) }

  spec pickup = best.pickup
  spec backup = office.backup_for(pickup)
  claim office.favored_truck(pickup, now) == best.truck or every truck in hold.trucks {
    if hold.lots[truck].has(pickup) and office.bidders[truck].price(now, pickup) is some(price) {
      best.price <= price
    }
  }

  if backup == best.truck { return }

  // Backups aside, whatever holds a price also holds any higher one.
  prove every truck in hold.trucks {
    if backup != truck
        and office.bidders[truck].price(now, pickup) is some(price)
        and price < best.price {
      not office.is_held(hold, now, Offer { truck, pickup, price })
    }
  }

  // A truck that held the backup's bid would have held or beaten this one.
  prove if backup is some(truck)
      and office.bidders[truck].price(now, pickup) is some(price)
      and price < best.price {
    not office.is_held(hold, now, Offer { truck, pickup, price })
  }
}

// The truck whose bid on this pickup has a backup's place.
spec fn Dispatcher.favored_truck(self, pickup: PickupId, now: Time) -> TruckId? {
  backup = try @roster.crews[@roster.pickups[pickup].truck].backup
  heard = @bidders[backup]
  if heard.patience.was_given_up_on(now) or heard.declines_of(pickup) >= 3 { none } else { backup }
}

// That truck for the offer's pickup, if it's another truck and is still asked about it.
spec fn Dispatcher.passed_backup(self, offer: Offer, now: Time) -> TruckId? {
  backup = try @favored_truck(offer.pickup, now)
  if backup != offer.truck and @is_asked_about(backup, now, offer.pickup) { backup } else { none }
}

spec fn Dispatcher.is_fresh(self, offer: Offer, now: Time) -> Bool {
  offer.truck < @bidders.size and @bidders[offer.truck].price(now, offer.pickup) == offer.price
}

fn Dispatcher.award(edit self, now: Time, offer: Offer) {
  proved require @is_fresh(offer, now)

  @awards_made += 1
  award = Award { number: @awards_made, pickup: offer.pickup, price: offer.price }
  @ledger.record_award(offer.truck, award)
  @bidders[offer.truck].set_award(now, award)
}
