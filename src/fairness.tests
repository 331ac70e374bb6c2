// Checks that no crew is passed over. It goes by the bids that it overhears on the radio, and not
// by what the dispatcher remembers of them.
import ./fleet { Fleet }
import ./protocol { Award, Bids }
import ./roster
import ./simulation { Transmission }

data Overheard { truck: Int, bids: Bids, arrives_at: Int }

pub type Observer {
  overheard: List<Overheard> = [],
  last_taken: Map<Int, Int> = Map(),  // the last second in which each pickup wasn't on sale
  awards_seen: Set<Award> = Set(),
  declines: Set<(Int, Award)> = Set(),
}

pub fn Observer.new() -> Observer { Observer {} }

pub fn Observer.overhear(edit self, sent: Transmission) {
  if sent.packet is :from_truck(sender, :declined(award)) { @declines.add((sender, award)) }
  :from_truck(truck, :bids(bids)) = sent.packet else return
  arrives_at = sent.arrivals.min() else return
  @overheard.push(Overheard { truck, bids, arrives_at })
}

// Judges the sales of the second that has just been run.
pub fn Observer.expect_fair_sales(edit self, nodes: Fleet, now: Size) {
  for pickup, status in nodes.dispatcher.ledger.statuses {
    if status is :awaiting(winner, award) and not @awards_seen.has(award) {
      @awards_seen.add(award)
      expect @passed_over(nodes, now, winner, award).all(truck => truck == winner)
    } else if status is not :unserved {
      @last_taken[pickup] = now
    }
  }
}

// The working crews that the dispatcher had no reason to think would lose to this award. A price is
// a reason only if it was still within its life when the pickup came up for sale.
fn Observer.passed_over(self, nodes: Fleet, now: Size, winner: Int, award: Award) -> List<Int> {
  day = nodes.dispatcher.roster
  roster.Pickup { waste, is_urgent, truck: owner, .. } = day.pickups[award.pickup]
  var trucks = List<Int>()
  for id, truck in nodes.trucks {
    crew = truck.route.crew
    last_call = if is_urgent { crew.overtime_until else crew.shift_end } else { crew.shift_end }
    if truck.logbook.is_broken or crew.waste != waste or now > last_call { continue }
    oldest = @last_taken[award.pickup] - nodes.dispatcher.bidders[id].timing.bid_life_seconds
    contest = match day.crews[owner].backup {
      some(backup) if @times_declined(backup, award.pickup) >= 3 => Contest.level
      some(backup) if backup == id => Contest.as_backup
      some(backup) if backup == winner => Contest.against_backup
      else => Contest.level
    }

    has_lost = @overheard.any(
      heard => heard.truck == id
        and heard.arrives_at <= now
        and loses_to(heard.bids, award, oldest, contest)
    )

    if not has_lost { trucks.push(id) }
  }

  trucks
}

fn Observer.times_declined(self, truck: Int, pickup: Int) -> Int {
  @declines.count(((sender, award)) => sender == truck and award.pickup == pickup)
}

// How a crew stands to the winner.
type Contest = level | as_backup | against_backup

fn loses_to(bids: Bids, award: Award, oldest: Int, contest: Contest) -> Bool {
  bids.quotes.any(
    ((pickup, quote)) => pickup == award.pickup and match quote {
      :price(price) => bids.asked_at >= oldest and match contest {
        :level => price >= award.price
        :as_backup => price.overtime > 0 and award.price.overtime == 0
        :against_backup => price.overtime > 0 or award.price.overtime == 0
      }
      :refusal(_) => true
    }
  )
}
