// The rules that the dispatcher follows. It knows the roster and what it hears.
//
// This file handles messages and makes awards. winner.stet picks the bid that wins, and
// winner_proof.stet has the terms and the lemma for what's claimed of that pick.
part winner, winner_proof

import ./agreement { after_hearing }
import ./bidder { Bidder }
import ./clock { Time }
import ./ledger { Ledger }
import ./planner { Price }
import ./protocol { Award, Report, Timing, ToDispatcher, ToTruck }
import ./roster { PickupId, Roster, TruckId }

pub type Dispatcher {
  pub readonly ledger: Ledger,
  pub readonly bidders: List<Bidder>,
  pub readonly roster: Frozen<Roster>,
  pub readonly on_sale_at: List<Time>,  // when each pickup last went on sale, if it has
  auctions: List<List<TruckId>>,        // the trucks for each waste
  awards_made: Int = 0,
  pub readonly timing: ProofOnly<Timing>,
}
  claim every method { identical(@roster, old @roster) and @timing == old @timing }
  claim every method except [receive, hear_decline, hear_report] { @on_sale_at == old @on_sale_at }
  claim @on_sale_at.size == @ledger.statuses.size
  claim @bidders.size == @roster.crews.size
  claim every heard in @bidders { heard.timing == @timing }
  // A pickup that awaits confirmation is the one award that its truck has yet to answer.
  claim every id, status in @ledger.statuses {
    if status is :awaiting(truck, award) {
      award.pickup == id and truck < @bidders.size and @bidders[truck].award == award
    }
  }

pub fn Dispatcher.new(roster: Frozen<Roster>, timing: Timing) -> Dispatcher {
  var by_waste = Map<Text, List<TruckId>>()
  for truck, crew in roster.crews { by_waste.get_or_insert(crew.waste, []).push(truck) }

  Dispatcher {
    ledger: Ledger(roster.pickups),
    bidders: List.filled(roster.crews.size, Bidder(timing)),
    roster,
    on_sale_at: List.filled(roster.pickups.size, 0),
    auctions: by_waste.values(),
    timing: proof_only(timing),
  }
}

// Handles a truck's message, and returns the reply.
pub fn Dispatcher.receive(edit self, now: Time, truck: TruckId, message: ToDispatcher) -> ToTruck? {
  claim @ledger.statuses.size == (old @ledger).statuses.size
  claim every id, status in (old @ledger).statuses {
    @ledger.statuses[id] == after_hearing(status, id, truck, message)
  }

  claim result is none or result is some(:noted(_))

  // A pickup goes on sale when the dispatcher first hears that it's free, and not at each repeat.
  claim every id, status in (old @ledger).statuses {
    @on_sale_at[id]
      == if status is not :unserved and @ledger.statuses[id] is :unserved {
        now
      } else {
        (old @on_sale_at)[id]
      }
  }

  // A decline counts only while its award is open, and so only once.
  claim every id, heard in old @bidders {
    every pickup: PickupId {
      @bidders[id].declines_of(pickup)
        == heard.declines_of(pickup) + Int(
          id == truck
            and message is :declined(award)
            and award.pickup == pickup
            and (old @ledger).is_awaiting(truck, award)
        )
    }
  }

  if message is :accepted(award) | :declined(award) { @bidders[truck].hear_decision(now, award) }
  match message {
    :bids(bids) => @bidders[truck].hear_bids(now, bids)
    :accepted(award) => @ledger.record_accepted(truck, award)
    :declined(award) => @hear_decline(now, truck, award)
    :report(report) => {
      @hear_report(now, truck, report)
      return :noted(report.revision())
    }
  }

  none
}

fn Dispatcher.hear_decline(edit self, now: Time, truck: TruckId, award: Award) {
  if not @ledger.is_awaiting(truck, award) { return }
  @ledger.record_declined(truck, award)
  @on_sale_at[award.pickup] = now
  @bidders[truck].count_decline(award.pickup)
}

// A report never restores patience with a truck that owes an answer, or one that couldn't hear the
// dispatcher could hold up the auction for as long as it kept reporting.
fn Dispatcher.hear_report(edit self, now: Time, sender: TruckId, report: Report) {
  freed = @ledger.record_report(sender, report)
  for done, pickup in freed {
    invariant every id, time in old @on_sale_at {
      @on_sale_at[id] == if freed[..done].has(id) { now } else { time }
    }

    @on_sale_at[pickup] = now
  }

  if report.is_broken { @bidders[sender].hear_breakdown() }
  for truck in 0..@bidders.size {
    if not @lots_for(truck, now, freed).is_empty() { @bidders[truck].patience.begin_auction() }
  }

  if not @needs_answer_from(sender, now) { @bidders[sender].patience.restore() }
}

// This goes by the list, since a Bidder keeps a settled award until the next tick.
fn Dispatcher.needs_answer_from(self, truck: TruckId, now: Time) -> Bool {
  heard = @bidders[truck]
  (heard.award is some(award) and @ledger.is_awaiting(truck, award))
    or heard.owes_bid(now, @lots_for(truck, now, @ledger.unserved()))
}

// Whether the list differs from the earlier one only by sales of unserved pickups to fresh bids.
pub spec fn Dispatcher.has_only_sold(self, earlier: Dispatcher, now: Time) -> Bool {
  @ledger.statuses.size == earlier.ledger.statuses.size
    and every id, status in earlier.ledger.statuses {
      @ledger.statuses[id] == status
        or (status is :unserved
          and @ledger.statuses[id] is :awaiting(truck, award)
          and award.pickup == id
          and truck < earlier.bidders.size
          and earlier.bidders[truck].has_fresh_bid(award, now))
    }
}

// Makes the sales that are ready, and returns the messages that it's time to send.
pub fn Dispatcher.tick(edit self, now: Time) -> List<(TruckId, ToTruck)> {
  // Time alone never takes a pickup from a truck, and an award is only sent while it's open.
  claim @has_only_sold(old self, now)
  claim every sent in result {
    if sent.1 is :award(award) { @ledger.is_awaiting(sent.0, award) }
  }

  claim every truck, heard in @bidders { heard.follows((old @bidders)[truck], now) }
  claim every sent in result {
    if sent.1 is :call(call) {
      call.asked_at == now and sent.0 < @bidders.size and @bidders[sent.0].may_have_been_called(now)
    }
  }

  unserved = @ledger.unserved()
  lots = List.filled_by(@bidders.size, truck => @lots_for(truck, now, unserved))
  var messages = List<(TruckId, ToTruck)>()
  for truck, pickups in lots {
    if @tick_bidder(truck, now, pickups) is some(message) { messages.push((truck, message)) }
  }

  // For most of the day there's nothing to sell.
  if lots.all(pickups => pickups.is_empty()) { return messages }
  for auction in 0..@auctions.size {
    // The prover finds these by itself, but only in its longest search.
    invariant every truck, heard in @bidders { heard.follows((old @bidders)[truck], now) }
    invariant @has_only_sold(old self, now)

    if @winning_offer(@auctions[auction], now, lots) is some(offer) { @award(now, offer) }
  }

  messages
}

fn Dispatcher.award(edit self, now: Time, offer: Offer) {
  proved require @is_fresh(offer, now)

  @awards_made += 1
  award = Award { number: @awards_made, pickup: offer.pickup, price: offer.price }
  @ledger.record_award(offer.truck, award)
  @bidders[offer.truck].set_award(now, award)
}

// The unserved pickups that a truck might take, as far as the dispatcher knows.
fn Dispatcher.lots_for(self, truck: TruckId, now: Time, unserved: [PickupId]) -> List<PickupId> {
  if not @is_working(truck, now) { return [] }
  unserved.filter(id => @is_asked_about(truck, now, id))
}

fn Dispatcher.is_working(self, truck: TruckId, now: Time) -> Bool {
  not @bidders[truck].is_broken and now <= @roster.crews[truck].latest_finish()
}

fn Dispatcher.is_asked_about(self, truck: TruckId, now: Time, id: PickupId) -> Bool {
  crew = @roster.crews[truck]
  pickup = @roster.pickups[id]
  @is_working(truck, now)
    and not @bidders[truck].refusals.has(id)
    and pickup.waste == crew.waste
    and now <= crew.deadline_for(pickup)
}

// Drops an award that the list has settled, and then runs the truck's Bidder for a second.
fn Dispatcher.tick_bidder(edit self, truck: TruckId, now: Time, pickups: [PickupId]) -> ToTruck? {
  edit heard = @bidders[truck]
  if heard.award is some(award) and not @ledger.is_awaiting(truck, award) {
    heard.set_award(now, none)
  }

  heard.tick(now, pickups)
}
