// Picks the bid that wins next.
//
// Each waste has its own auction, which sells one pickup at a time, cheapest first. A winner has to
// bid again before it wins more, since a street next to the one it won is now cheap and it has less
// room. Meanwhile the pickups that it was lowest on are held back, and the others go on selling.
// But no ordinary pickup is sold while an urgent one may still find a truck.
//
// A pickup's backup is waited for, and wins at any price, unless it would need overtime and another
// truck wouldn't. A bid from before the dispatcher gave up on it counts as any other truck's, and
// so does its bid on a pickup that it keeps declining.
part of dispatcher

// A pickup has no backup once that has declined this many awards of it.
const backup_decline_limit = 3

data Offer { truck: TruckId, pickup: PickupId, price: Price }

fn Dispatcher.is_urgent(self, pickup: PickupId) -> Bool { @roster.pickups[pickup].is_urgent }

// Whether the truck has a fresh bid on an urgent pickup among its lots, or is being waited for to
// bid on one or to answer an urgent award.
fn Dispatcher.may_take_urgent(self, truck: TruckId, now: Time, lots: [PickupId]) -> Bool {
  heard = @bidders[truck]
  is_in_touch = heard.patience.is_in_touch(now)
  if is_in_touch and heard.award is some(award) and @is_urgent(award.pickup) { return true }
  lots.any(pickup => @is_urgent(pickup) and (is_in_touch or heard.price(now, pickup) is not none))
}

// The lowest fresh bid from these trucks that isn't held back. A tie goes to the truck, and then
// the pickup, that's first in the roster.
fn Dispatcher.winning_offer(self, trucks: [TruckId], now: Time, lots: [List<PickupId>]) -> Offer? {
  claim if result is some(offer) { @is_fresh(offer, now) }

  // No fresh bid on the same pickup is lower, unless the winner has a backup's place. Even that
  // isn't sent into overtime while another truck would need none.
  claim if result is some(offer) {
    every truck in trucks {
      if lots[truck].has(offer.pickup) and @bidders[truck].price(now, offer.pickup) is some(price) {
        offer.price <= price
          or (@favored_truck(offer.pickup, now) == offer.truck
            and (offer.price.overtime == 0 or price.overtime > 0))
      }
    }
  }

  // While a backup has its place and is asked, its fresh bid loses only to spare it overtime.
  claim if result is some(offer)
      and @passed_backup(offer, now) is some(backup)
      and @bidders[backup].price(now, offer.pickup) is some(price) {
    price.overtime > 0 and offer.price.overtime == 0
  }

  // An ordinary pickup never wins while there's a fresh bid on an urgent one.
  claim if result is some(offer) and not @roster.pickups[offer.pickup].is_urgent {
    every truck in trucks {
      every pickup in lots[truck] {
        not @roster.pickups[pickup].is_urgent or @bidders[truck].price(now, pickup) is none
      }
    }
  }

  hold = Hold {
    trucks,
    lots,
    awaited: trucks.filter(truck => @bidders[truck].is_worth_waiting_for(now, lots[truck])),
    is_urgent_only: trucks.any(truck => @may_take_urgent(truck, now, lots[truck])),
  }

  var best: Offer? = none
  for done, truck in trucks {
    invariant if best is some(offer) { not @is_held(hold, now, offer) }
    invariant every other in trucks[..done] { @none_beats(best, hold, now, other, lots[other]) }

    for seen, pickup in lots[truck] {
      invariant if best is some(offer) { not @is_held(hold, now, offer) }
      invariant every other in trucks[..done] { @none_beats(best, hold, now, other, lots[other]) }
      invariant @none_beats(best, hold, now, truck, lots[truck][..seen])

      price = @bidders[truck].price(now, pickup) else continue
      if best is some(offer) and offer.price <= price { continue }
      offer = Offer { truck, pickup, price }
      if not @is_held(hold, now, offer) { best = offer }
    }
  }

  proof if best is some(offer) { no_better_bid_is_held(self, hold, now, offer) }
  best
}

fn Dispatcher.backup_for(self, pickup: PickupId) -> TruckId? {
  backup = try @roster.backup_for(pickup)
  if @bidders[backup].declines_of(pickup) < backup_decline_limit { backup } else { none }
}

// What keeps a fresh bid from winning just now.
data Hold {
  trucks: [TruckId],
  lots: [List<PickupId>],
  awaited: List<TruckId>,
  is_urgent_only: Bool,
}

fn Dispatcher.is_held(self, hold: Hold, now: Time, offer: Offer) -> Bool {
  if hold.is_urgent_only and not @is_urgent(offer.pickup) { return true }
  if @backup_for(offer.pickup) is some(backup) {
    if offer.truck == backup {
      if not @bidders[backup].patience.was_given_up_on(now) {
        return @is_backup_held(hold, now, offer)
      }

      // A lower bid may be held for the backup's next one, and this mustn't win meanwhile.
      if @is_outbid(hold, now, offer) { return true }
    } else if @is_held_for_backup(hold, now, offer, backup) {
      return true
    }
  }

  hold.awaited.any(rival => @bidders[rival].may_beat(now, offer.pickup, offer.price))
}

fn Dispatcher.is_outbid(self, hold: Hold, now: Time, offer: Offer) -> Bool {
  hold.trucks.any(
    rival => @bidders[rival].price(now, offer.pickup) is some(price)
      and (price, rival) < (offer.price, offer.truck)
      and hold.lots[rival].has(offer.pickup)
  )
}

// Whether the backup's own offer is beaten, or has to wait for another truck's bid.
fn Dispatcher.is_backup_held(self, hold: Hold, now: Time, offer: Offer) -> Bool {
  hold.awaited.any(rival => @bidders[rival].may_beat_backup(offer.pickup, offer.price))
    or hold.trucks.any(
      rival => @bidders[rival].price(now, offer.pickup) is some(price)
        and price.avoids_overtime_of(offer.price)
        and hold.lots[rival].has(offer.pickup)
    )
}

// Whether another truck's offer is beaten by the backup's bid, or has to wait for it.
fn Dispatcher.is_held_for_backup(
  self,
  hold: Hold,
  now: Time,
  offer: Offer,
  backup: TruckId,
) -> Bool {
  heard = @bidders[backup]
  has_bid = heard.price(now, offer.pickup) is not none and not heard.patience.was_given_up_on(now)
  (has_bid or hold.awaited.has(backup))
    and @is_asked_about(backup, now, offer.pickup)
    and not heard.yields_as_backup(offer.pickup, offer.price)
}
