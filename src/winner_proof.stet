// The terms that `winning_offer`'s claims use, and their proof. These state a backup's place for
// themselves, so that a slip in winner.stet can't change the claims too.
part of dispatcher

// The truck whose bid on this pickup has a backup's place.
spec fn Dispatcher.favored_truck(self, pickup: PickupId, now: Time) -> TruckId? {
  backup = try @roster.crews[@roster.pickups[pickup].truck].backup
  heard = @bidders[backup]
  if heard.patience.was_given_up_on(now) or heard.declines_of(pickup) >= 3 { none } else { backup }
}

// That truck for the offer's pickup, if it's another truck and is still asked about it.
spec fn Dispatcher.passed_backup(self, offer: Offer, now: Time) -> TruckId? {
  backup = try @favored_truck(offer.pickup, now)
  if backup != offer.truck and @is_asked_about(backup, now, offer.pickup) { backup } else { none }
}

spec fn Dispatcher.is_fresh(self, offer: Offer, now: Time) -> Bool {
  offer.truck < @bidders.size and @bidders[offer.truck].price(now, offer.pickup) == offer.price
}

// Whether none of the truck's fresh bids on these lots could win for less than `best`.
spec fn Dispatcher.none_beats(
  self,
  best: Offer?,
  round: Round,
  truck: TruckId,
  lots: [PickupId],
) -> Bool {
  every pickup in lots {
    if @bidders[truck].price(round.now, pickup) is some(price) {
      (best is some(offer) and offer.price <= price)
        or @is_ruled_out(round, Offer { truck, pickup, price })
    }
  }
}

spec fn Place.holder(self) -> TruckId? {
  match self {
    :vacant => none
    :kept(backup) | :lapsed(backup) => backup
  }
}

// Unless it has a backup's place, the best bid that isn't ruled out is the lowest on its pickup.
proof fn the_winner_is_lowest(office: Dispatcher, round: Round, best: Offer) {
  require every truck in round.trucks { truck < office.bidders.size and truck < round.lots.size }
  require not office.is_ruled_out(round, best)
  require every truck in round.trucks { office.none_beats(best, round, truck, round.lots[truck]) }

  spec now = round.now
  spec pickup = best.pickup
  spec backup = office.backup_place(pickup, now).holder()
  claim office.favored_truck(pickup, now) == best.truck or every truck in round.trucks {
    if round.lots[truck].has(pickup) and office.bidders[truck].price(now, pickup) is some(price) {
      best.price <= price
    }
  }

  if backup == best.truck { return }

  // Backups aside, whatever rules out a price also rules out any higher one.
  prove every truck in round.trucks {
    if backup != truck
        and office.bidders[truck].price(now, pickup) is some(price)
        and price < best.price {
      not office.is_ruled_out(round, Offer { truck, pickup, price })
    }
  }

  // A truck that ruled out the backup's bid would have ruled out or beaten this one.
  prove if backup is some(truck)
      and office.bidders[truck].price(now, pickup) is some(price)
      and price < best.price {
    not office.is_ruled_out(round, Offer { truck, pickup, price })
  }
}
