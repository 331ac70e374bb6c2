// Picks the bid that wins next.
//
// Each waste has its own auction, which sells one pickup at a time, cheapest first. A winner has to
// bid again before it wins more, since a street next to the one it won is now cheap and it has less
// room. Meanwhile the pickups that it was lowest on are held back, and the others go on selling.
// But no ordinary pickup is sold while an urgent one may still find a truck.
//
// A pickup's backup is waited for, and wins at any price, unless it would need overtime and another
// truck wouldn't. A bid from before the dispatcher gave up on it counts as any other truck's, and
// so does its bid on a pickup that it keeps declining.
part of dispatcher

// A pickup has no backup once that has declined this many awards of it.
const backup_decline_limit = 3

data Offer { truck: TruckId, pickup: PickupId, price: Price }

// One waste's auction, in one second.
data Round {
  now: Time,
  trucks: [TruckId],
  lots: [List<PickupId>],  // what each truck of the fleet is asked about
  awaited: List<TruckId>,  // the trucks that owe an answer, and are still waited for
  is_urgent_only: Bool,    // an urgent pickup may still find a truck
}

// Where a pickup's backup stands.
type Place =
  | vacant           // there's no backup, or it has declined the pickup too often
  | kept(TruckId)    // it's waited for, and its bid beats cheaper ones
  | lapsed(TruckId)  // it was given up on since its last bid, but its next may be waited for

// The lowest fresh bid from these trucks that isn't ruled out. A tie goes to the truck, and then
// the pickup, that's first in the roster.
fn Dispatcher.winning_offer(self, trucks: [TruckId], now: Time, lots: [List<PickupId>]) -> Offer? {
  claim if result is some(offer) { @is_fresh(offer, now) }

  // No fresh bid on the same pickup is lower, unless the winner has a backup's place. Even that
  // isn't sent into overtime while another truck would need none.
  claim if result is some(offer) {
    every truck in trucks {
      if lots[truck].has(offer.pickup) and @bidders[truck].price(now, offer.pickup) is some(price) {
        offer.price <= price
          or (@favored_truck(offer.pickup, now) == offer.truck
            and (offer.price.overtime == 0 or price.overtime > 0))
      }
    }
  }

  // While a backup has its place and is asked, its fresh bid loses only to spare it overtime.
  claim if result is some(offer)
      and @passed_backup(offer, now) is some(backup)
      and @bidders[backup].price(now, offer.pickup) is some(price) {
    price.overtime > 0 and offer.price.overtime == 0
  }

  // An ordinary pickup never wins while there's a fresh bid on an urgent one.
  claim if result is some(offer) and not @roster.pickups[offer.pickup].is_urgent {
    every truck in trucks {
      every pickup in lots[truck] {
        not @roster.pickups[pickup].is_urgent or @bidders[truck].price(now, pickup) is none
      }
    }
  }

  round = Round {
    now,
    trucks,
    lots,
    awaited: trucks.filter(truck => @bidders[truck].is_worth_waiting_for(now, lots[truck])),
    is_urgent_only: trucks.any(truck => @may_take_urgent(truck, now, lots[truck])),
  }

  var best: Offer? = none
  for done, truck in trucks {
    invariant if best is some(offer) { not @is_ruled_out(round, offer) }
    invariant every other in trucks[..done] { @none_beats(best, round, other, lots[other]) }

    for seen, pickup in lots[truck] {
      invariant if best is some(offer) { not @is_ruled_out(round, offer) }
      invariant every other in trucks[..done] { @none_beats(best, round, other, lots[other]) }
      invariant @none_beats(best, round, truck, lots[truck][..seen])

      price = @bidders[truck].price(now, pickup) else continue
      if best is some(offer) and offer.price <= price { continue }
      offer = Offer { truck, pickup, price }
      if not @is_ruled_out(round, offer) { best = offer }
    }
  }

  proof if best is some(offer) { the_winner_is_lowest(self, round, offer) }
  best
}

fn Dispatcher.is_urgent(self, pickup: PickupId) -> Bool { @roster.pickups[pickup].is_urgent }

// Whether the truck has a fresh bid on an urgent pickup among its lots, or is being waited for to
// bid on one or to answer an urgent award.
fn Dispatcher.may_take_urgent(self, truck: TruckId, now: Time, lots: [PickupId]) -> Bool {
  heard = @bidders[truck]
  is_in_touch = heard.patience.is_in_touch(now)
  if is_in_touch and heard.award is some(award) and @is_urgent(award.pickup) { return true }
  lots.any(pickup => @is_urgent(pickup) and (is_in_touch or heard.price(now, pickup) is not none))
}

fn Dispatcher.backup_place(self, pickup: PickupId, now: Time) -> Place {
  backup = @roster.backup_for(pickup) else return :vacant
  heard = @bidders[backup]
  if heard.declines_of(pickup) >= backup_decline_limit { return :vacant }
  if heard.patience.was_given_up_on(now) { :lapsed(backup) } else { :kept(backup) }
}

// Whether a fresh bid can't win in this round, however it compares with those on other pickups.
fn Dispatcher.is_ruled_out(self, round: Round, offer: Offer) -> Bool {
  if round.is_urgent_only and not @is_urgent(offer.pickup) { return true }
  place = @backup_place(offer.pickup, round.now)
  @has_lost(round, offer, place) or @has_to_wait(round, offer, place)
}

// Whether the offer loses to a bid that's already in, where one of the two is the backup's. Between
// other trucks, the search for the lowest bid settles that.
fn Dispatcher.has_lost(self, round: Round, offer: Offer, place: Place) -> Bool {
  match place {
    :vacant => false
    :kept(backup) if backup == offer.truck => offer.price.overtime > 0
      and @has_bid_where(round, offer.pickup, (price, _) => price.avoids_overtime_of(offer.price))
    :kept(backup) => @bidders[backup].price(round.now, offer.pickup) is not none
      and @backup_contests(round, offer, backup)
    // A lower bid may have to wait for the backup's next one, and its last mustn't win meanwhile.
    :lapsed(backup) => backup == offer.truck
      and @has_bid_where(
        round,
        offer.pickup,
        (price, rival) => (price, rival) < (offer.price, backup),
      )
  }
}

// Whether the offer may lose to a bid that's still to come.
fn Dispatcher.has_to_wait(self, round: Round, offer: Offer, place: Place) -> Bool {
  if place == :kept(offer.truck) {
    return round.awaited.any(rival => @bidders[rival].may_beat_backup(offer.pickup, offer.price))
  }

  waits_for_backup = place is :kept(backup) | :lapsed(backup)
    and backup != offer.truck
    and round.awaited.has(backup)
    and @backup_contests(round, offer, backup)
  waits_for_backup
    or round.awaited.any(rival => @bidders[rival].may_beat(round.now, offer.pickup, offer.price))
}

// Whether a truck that's asked about the pickup has a fresh bid on it that passes the test.
fn Dispatcher.has_bid_where(
  self,
  round: Round,
  pickup: PickupId,
  passes: fn(Price, TruckId) -> Bool,
) -> Bool {
  round.trucks.any(
    truck => @bidders[truck].price(round.now, pickup) is some(price)
      and passes(price, truck)
      and round.lots[truck].has(pickup)
  )
}

// Whether the backup is still asked about the pickup, and needn't yield it for its overtime.
inline fn Dispatcher.backup_contests(self, round: Round, offer: Offer, backup: TruckId) -> Bool {
  @is_asked_about(backup, round.now, offer.pickup)
    and not @bidders[backup].yields_as_backup(offer.pickup, offer.price)
}
