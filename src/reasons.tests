// Works out why each street is unserved, from the refusals that it overhears and from when it saw
// the street go on sale, and not from what the dispatcher remembers of those.
import ./fleet { Fleet }
import ./simulation { Transmission }

pub type Witness {
  refused_at: Map<(Int, Int), Int> = Map(),  // when each truck's refusal of a pickup first arrives
  last_taken: Map<Int, Int> = Map(),         // the last second in which each pickup wasn't on sale
}

pub fn Witness.new() -> Witness { Witness {} }

pub fn Witness.overhear(edit self, sent: Transmission) {
  :from_truck(truck, :bids(bids)) = sent.packet else return
  arrives_at = sent.arrivals.min() else return
  for (pickup, quote) in bids.quotes {
    if quote is :price(_) { continue }
    edit first = @refused_at.get_or_insert((truck, pickup), arrives_at)
    first = min(first, arrives_at)
  }
}

// Looks at the list after a second has been run.
pub fn Witness.watch(edit self, nodes: Fleet, now: Size) {
  for pickup, status in nodes.dispatcher.ledger.statuses {
    if status is not :unserved { @last_taken[pickup] = now }
  }
}

fn Witness.reason(self, nodes: Fleet, now: Size, truck: Size, id: Size) -> Text {
  day = nodes.dispatcher.roster
  crew = day.crews[truck]
  pickup = day.pickups[id]
  if @refused_at.get((truck, id)) is some(time) and time <= now {
    if pickup.kg > crew.capacity_kg { return "too heavy" }
    is_in_reach = [pickup.street.from, pickup.street.to].all(
      end => day.city.drive(crew.depot, end) is not none
        and day.city.drive(end, crew.depot) is not none
    )

    return if is_in_reach { "no time" } else { "cut off" }
  }

  is_on_duty = @last_taken[id] < crew.shift_end
    or (pickup.is_urgent and crew.overtime_until is some(until) and @last_taken[id] < until)
  if not is_on_duty { return "shift over" }
  if nodes.dispatcher.bidders[truck].price(now, id) is none { "no current bid" } else { "bidding" }
}

// The reasons for each unserved pickup, as the report should word them.
pub fn Witness.reasons(self, nodes: Fleet, now: Size) -> List<Text> {
  office = nodes.dispatcher
  office.ledger.unserved().map(id => {
    var groups = List<Text>()
    for truck, crew in office.roster.crews {
      if office.bidders[truck].is_broken or crew.waste != office.roster.pickups[id].waste {
        continue
      }

      reason = @reason(nodes, now, truck, id)
      match groups.find_where(group => group.starts_with(reason)) {
        some(at) => groups[at] += ", {crew.name}"
        none => groups.push("{reason}: {crew.name}")
      }
    }

    if groups.is_empty() { "no working truck takes this waste" } else { groups.join("; ") }
  })
}

pub fn printed_reasons(report: Str) -> List<Text> {
  (_, some(rows)) = report.cut_text("Unserved so far\n") else panic("the day isn't over")
  rows.lines().filter(row => row != "  none").map(row => {
    last_column = row.split_text("  ").last() else panic("a row has columns")
    "{last_column.trim()}"
  })
}
