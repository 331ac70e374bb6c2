import ./radio { Outage }
import ./roster { Crew, Pickup }
import ./samples {
  clear_radio, crew_until, crew_with_overtime, pickup_on, straight_road, urgent_on,
}

// Ada breaks down at once, leaving block 3. If Bo can take it, his bid is heard at second 4, and
// the award reaches him at second 6. His radio fails for good at `cut_at`.
fn report_with(bo: Crew, cut_at: Time, until: Time, left: Pickup = pickup_on(3)) -> Text {
  crews = [Crew { ..crew_until(3000), name: "Ada" }, Crew { ..bo, name: "Bo" }]
  scenario = Scenario {
    roster: straight_road(crews, [left]),
    breakdowns: [Breakdown { truck: 0, at: 0 }],
    conditions: clear_radio,
    outages: [Outage { truck: 1, from: cut_at, until: 9000 }],
  }

  describe(scenario, simulation.run(scenario, until, _ => {}), until)
}

test "an unconfirmed award is shown with what really became of it" {
  (cut_at, until, news) = each(
    (6, 6600, "nobody has it, as the award hasn't reached Bo"),
    (7, 60, "Bo has accepted it"),
    (7, 6600, "Bo has collected it"),
  )

  text = report_with(crew_until(3000), cut_at, until)
  expect text.contains("0 collected, 0 assigned, 1 awaiting confirmation, 0 unserved")
  expect text.contains("list\n  block 3  refuse  awaiting confirmation from Bo\n")
  expect text.contains("hasn't heard\n  block 3  refuse  {news}\n")
}

test "an award that came too late to fit is shown as declined, though the dispatcher can't know" {
  expect report_with(crew_until(643), 7, 60)
    .contains("hasn't heard\n  block 3  refuse  nobody has it, as Bo declined it\n")
}

test "a street is shown as dropped while the news of a breakdown is on its way" {
  text = report_with(crew_until(3000), 8000, 1)
  expect text.contains("list\n  block 3  refuse  assigned to Ada\n")
  expect text.contains("hasn't heard\n  block 3  refuse  nobody has it, as Ada broke down\n")
}

test "a street that's left for tomorrow says why" {
  (bo, cut_at, reason) = each(
    (crew_until(300), 8000, "no time: Bo"),
    (Crew { ..crew_until(3000), capacity_kg: 99 }, 8000, "too heavy: Bo"),
    (crew_until(3000), 0, "no current bid: Bo"),
    (crew_until(3000, "glass"), 8000, "no working truck takes this waste"),
  )

  expect report_with(bo, cut_at, 6600).ends_with("Left for tomorrow\n  block 3  refuse  {reason}\n")
}

test "a street that nobody collected is left for tomorrow, though its award was never answered" {
  expect report_with(crew_until(3000), 6, 6600).ends_with(
    "Left for tomorrow\n  block 3  refuse  nobody has it, as the award hasn't reached Bo\n"
  )
}

test "an urgent street is shown as the routes have it, whatever the dispatcher has heard" {
  (cut_at, until, visit, last_section) = each(
    (8000, 1, "on nobody's route", "Unserved so far"),
    (6, 6600, "on nobody's route", "Left for tomorrow"),
    (7, 305, "planned by Bo for 00:05:06", "Unserved so far"),
    (7, 306, "done by Bo at 00:05:06", "Unserved so far"),
  )

  sections = report_with(crew_until(3000), cut_at, until, urgent_on(3)).split_text("\n\n").list()
  [heard, urgent, last] = sections.last_items(3) else panic("it has three sections")
  expect heard.starts_with("What the dispatcher hasn't heard") and last.starts_with(last_section)
  expect urgent == "Urgent streets\n  block 3  refuse  {visit}"
}

// Bo sets out at second 6, finishes block 3 at 306, and parks at 646.
test "overtime is shown whether it's done or planned, and ends with a broken truck's last leg" {
  (breaks_at, until, overtime) = each(
    (9000, 60, "Bo  9m06s"),
    (9000, 7000, "Bo  9m06s"),
    (400, 7000, "Bo  3m26s"),
    (305, 7000, "none"),
  )

  crews = [crew_until(3000), Crew { ..crew_with_overtime(100, 900), name: "Bo" }]
  scenario = Scenario {
    roster: straight_road(crews, [urgent_on(3)]),
    breakdowns: [Breakdown { truck: 0, at: 0 }, Breakdown { truck: 1, at: breaks_at }],
    conditions: clear_radio,
  }

  text = describe(scenario, simulation.run(scenario, until, _ => {}), until)
  expect text.contains("\n\nOvertime\n  {overtime}\n\n")
}

test "the overtime section is there if a truck has the field, even if that allows none" {
  expect report_with(crew_with_overtime(3000, 3000), 8000, 6600)
    .ends_with("by Bo\n\nOvertime\n  none\n\nLeft for tomorrow\n  none\n")
}

// The dispatcher hears of the breakdown at second 2, and Bo's radio is dead.
test "a shift is over for a street that goes on sale a second after it, or after any overtime" {
  (bo, left, reason) = each(
    (crew_until(2), pickup_on(3), "no current bid"),
    (crew_until(1), pickup_on(3), "shift over"),
    (crew_until(1), urgent_on(3), "shift over"),
    (crew_with_overtime(1, 2), pickup_on(3), "shift over"),
    (crew_with_overtime(1, 2), urgent_on(3), "no current bid"),
  )

  expect report_with(bo, 0, each(60, 6600), left).ends_with("  block 3  refuse  {reason}: Bo\n")
}

// Truck 1 wins the street from Bo, and breaks down with it while Bo's last bid is still fresh.
test "a shift is over for a street that goes on sale again after it, though the crew had bid" {
  bo = Crew { ..crew_until(500), name: "Bo" }
  scenario = Scenario {
    roster: straight_road(
      [crew_until(3000), Crew { ..crew_until(3000), shift_start: 900 }, bo],
      [pickup_on(0)],
    ),
    breakdowns: [Breakdown { truck: 0, at: 0 }, Breakdown { truck: 1, at: 510 }],
    conditions: clear_radio,
  }

  nodes = simulation.run(scenario, 540, _ => {})
  expect nodes.dispatcher.bidders[2].price(540, 0) is not none
  expect describe(scenario, nodes, 540).ends_with("so far\n  block 0  refuse  shift over: Bo\n")
}
