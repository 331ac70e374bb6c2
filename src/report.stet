// Describes how a day turned out. The routes are what the trucks really drove and plan, while the
// list of streets is what the dispatcher has heard.
import unicode
import ./clock { Time }
import ./fleet { Fleet }
import ./ledger { Status }
import ./roster { PickupId, Roster, TruckId }
import ./route { Leg, overtime_on }
import ./simulation { Breakdown, Scenario }

data Outcome { roster: read Roster, breakdowns: [Breakdown], fleet: read Fleet, now: Time }

type Row = List<Text>

pub fn describe(scenario: Scenario, fleet: Fleet, now: Time) -> Text {
  outcome = Outcome { roster: scenario.roster, breakdowns: scenario.breakdowns, fleet, now }
  var text = summary(fleet.dispatcher.ledger.statuses, now)
  for truck in 0..fleet.trucks.size { text += outcome.route(truck) }
  text += outcome.streets() + outcome.unheard() + outcome.urgent() + outcome.overtime()
  text + if now < scenario.closing_time() { outcome.unserved() } else { outcome.left_over() }
}

fn summary(statuses: [Status], now: Time) -> Text {
  "At {clock.format(now)}: {statuses.count(status => status is :collected(_))} collected, "
    + "{statuses.count(status => status is :assigned(_))} assigned, "
    + "{statuses.count(status => status is :awaiting(_, _))} awaiting confirmation, "
    + "{statuses.count(status => status is :unserved)} unserved\n"
}

fn section(title: Str, rows: [Row], alignments: [unicode.Align] = []) -> Text {
  body = if rows.is_empty() { "none" } else { unicode.format_table(rows, alignments) }
  "\n{title}\n" + body.lines().map(line => "  {line}\n").join("")
}

fn Outcome.name(self, truck: TruckId) -> Str { @roster.crews[truck].name }

fn Outcome.route(self, id: TruckId) -> Text {
  truck = @fleet.trucks[id]
  var rows = List<Row>()
  for i, leg in truck.itinerary() {
    rows.push(@leg_row(id, leg, if i < truck.legs_done { "done" } else { "planned" }))
  }

  if truck.logbook.is_broken {
    breakdown = @breakdowns.first_where(event => event.truck == id) else panic("it broke down")
    rows.push([clock.format(breakdown.at), "", "", "broke down"])
  }

  crew = truck.route.crew
  limits = "{crew.waste}, up to {crew.capacity_kg} kg, until {clock.format(crew.shift_end)}"
  section("Route of {crew.name} ({limits})", rows, [:left, :left, :right])
}

fn Outcome.leg_row(self, truck: TruckId, leg: Leg, progress: Str) -> Row {
  task = match leg.task {
    :collect(id, pass) => {
      pickup = @roster.pickups[id]
      junctions = @roster.city.junction_names
      origin = if pickup.truck == truck { "" } else { ", for {@name(pickup.truck)}" }
      "collect {pickup.street.name} ({junctions[pass.entry]} to {junctions[pass.exit]}){origin}"
    }
    :unload(id) => "unload at {@roster.dumps[id].name}"
    :park => "park at the depot"
  }

  [clock.format(leg.end.time), progress, "{leg.end.load_kg} kg", task]
}

// A row for each pickup that `remark` has something to say about.
fn Outcome.pickup_rows(self, remark: fn(PickupId, Status) -> Text?) -> List<Row> {
  var rows = List<Row>()
  for id, status in @fleet.dispatcher.ledger.statuses {
    pickup = @roster.pickups[id]
    rows.push([pickup.street.name, pickup.waste, remark(id, status) else continue])
  }

  rows
}

fn Outcome.streets(self) -> Text {
  rows = @pickup_rows((_, status) => match status {
    :collected(truck) => "collected by {@name(truck)}"
    :assigned(truck) => "assigned to {@name(truck)}"
    :awaiting(truck, _) => "awaiting confirmation from {@name(truck)}"
    :unserved => "unserved"
  })

  section("The dispatcher's list", rows)
}

fn Outcome.unheard(self) -> Text {
  rows = @pickup_rows((id, status) => @news_about(id, status))
  if rows.is_empty() { "" } else { section("What the dispatcher hasn't heard", rows) }
}

// What the pickup's truck knows, and its status doesn't show.
fn Outcome.news_about(self, id: PickupId, status: Status) -> Text? {
  if status is :collected(_) { return none }
  truck = try status.truck()
  log = @fleet.trucks[truck].logbook
  if log.collected.has(id) { return "{@name(truck)} has collected it" }
  if log.is_broken { return "nobody has it, as {@name(truck)} broke down" }
  :awaiting(_, award) = status else return none
  if log.promised.has(id) { return "{@name(truck)} has accepted it" }
  if log.declined.has(award) { return "nobody has it, as {@name(truck)} declined it" }
  "nobody has it, as the award hasn't reached {@name(truck)}"
}

// This goes by the printed routes, whatever the dispatcher has heard.
fn Outcome.urgent(self) -> Text {
  var visits = Map<PickupId, Text>()
  for id, truck in @fleet.trucks {
    for i, leg in truck.itinerary() {
      :collect(pickup, _) = leg.task else continue
      if not @roster.pickups[pickup].is_urgent { continue }
      time = clock.format(leg.end.time)
      visits[pickup] = if i < truck.legs_done {
        "done by {@name(id)} at {time}"
      } else {
        "planned by {@name(id)} for {time}"
      }
    }
  }

  rows = @pickup_rows((id, _) => {
    if not @roster.pickups[id].is_urgent { return none }
    some(visits.get(id) else "on nobody's route")
  })

  if rows.is_empty() { "" } else { section("Urgent streets", rows) }
}

fn Outcome.overtime(self) -> Text {
  if @roster.crews.all(crew => crew.overtime_until is none) { return "" }
  var rows = List<Row>()
  for id, truck in @fleet.trucks {
    length = overtime_on(truck.itinerary(), truck.route.crew)
    if length > 0 { rows.push([@name(id), clock.format_length(length)]) }
  }

  section("Overtime", rows)
}

fn Outcome.unserved(self) -> Text {
  rows =
    @pickup_rows((id, status) => if status is :unserved { some(@why_unserved(id)) } else { none })
  section("Unserved so far", rows)
}

// Every pickup that wasn't collected, even if the dispatcher still counts on a truck for it.
fn Outcome.left_over(self) -> Text {
  rows = @pickup_rows((id, status) => {
    truck = status.truck() else return some(@why_unserved(id))
    if @fleet.trucks[truck].logbook.collected.has(id) { return none }
    some(@news_about(id, status) else panic("a working truck parks before closing time"))
  })

  section("Left for tomorrow", rows)
}

// What the working trucks for its waste have said about a pickup, or why they weren't asked.
fn Outcome.why_unserved(self, id: PickupId) -> Text {
  pickup = @roster.pickups[id]
  var trucks_by_answer = Map<Text, List<Text>>()
  for truck, heard in @fleet.dispatcher.bidders {
    crew = @roster.crews[truck]
    if heard.is_broken or crew.waste != pickup.waste { continue }
    answer = if heard.refusals.get(id) is some(refusal) {
      refusal.explanation
    } else if @fleet.dispatcher.on_sale_at[id] > crew.deadline_for(pickup) {
      "shift over"
    } else if heard.price(@now, id) is none {
      "no current bid"
    } else {
      "bidding"
    }

    trucks_by_answer.get_or_insert(answer, []).push(@name(truck))
  }

  if trucks_by_answer.is_empty() { return "no working truck takes this waste" }
  trucks_by_answer.map((answer, trucks) => "{answer}: {trucks.join(", ")}").join("; ")
}
