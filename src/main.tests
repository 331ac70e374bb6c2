// These tests run the real main on a simulated machine.
import json
import random
import server/scenarios { CommandResult, run_command }
import ./maps { random_town, town_with_breakdown }
import ./reasons { printed_reasons }

const village: Str = embed "../examples/village.json"
const village_report: Str = embed "../examples/village.out"
const days = embed "../test/days/"

fn with_tool(scene: fn()) {
  scenarios.run(main, autostart: false, files: [("village", village)], scene)
}

fn refused(exit_code: u8, message: Str) -> CommandResult {
  CommandResult { exit_code, stderr: "auction: {message}\n" }
}

test "the village's day" with scenarios {
  with_tool(() => {
    expect run_command("village") == CommandResult { stdout: village_report }
    expect run_command("-", input: village) == CommandResult { stdout: village_report }
  })
}

test "--until stops the day, and --loss overrides the radio" with scenarios {
  with_tool(() => {
    expect run_command("village --until 06:30 --loss 0").stdout.lines()[0]
      == "At 06:30:00: 2 collected, 2 assigned, 0 awaiting confirmation, 1 unserved"
    expect run_command("village --loss 100").stdout.lines()[0]
      == "At 10:00:00: 0 collected, 5 assigned, 0 awaiting confirmation, 0 unserved"
  })
}

test "an empty fleet has nothing to do" with scenarios {
  with_tool(() => {
    expect run_command("-", input: `{"streets": [], "dumps": [], "trucks": []}`).stdout.lines()[0]
      == "At 01:00:00: 0 collected, 0 assigned, 0 awaiting confirmation, 0 unserved"
  })
}

test "a bad scenario exits with 1, and a bad command line with 2" with scenarios {
  with_tool(() => {
    expect run_command("-", input: village.replace(`"Bo"`, `"Ada"`))
      == refused(1, "two trucks are named Ada")
    expect run_command("-", input: village.replace("07:45", "07:01")).exit_code == 0
    expect run_command("-", input: village.replace("07:45", "07:00"))
      == refused(1, "Bo can't drive its own route, unload and park within its shift")
    expect run_command("x") == refused(2, `"x": no such file or folder`)
    expect run_command("village --loss 101").exit_code == 2
    expect run_command("village --until noon").exit_code == 2
  })
}

test "--trace shows a lost acceptance being made good, and then the same report" with scenarios {
  with_tool(() => {
    output = run_command("village --trace").stdout
    expect output.ends_with("\n\n{village_report}")
    expect output.contains("""
      06:20:17 Bo > dispatcher: bids on 1 of 2 streets, from 8m00s for Brook Way [+2s]
      06:20:18 dispatcher > Bo: award 1 (Brook Way) at 8m00s [+5s]
      06:20:23 Bo > dispatcher: accepted award 1 (Brook Way) [lost]
      06:20:28 dispatcher > Bo: award 1 (Brook Way) at 8m00s [+2s]
      06:20:30 Bo > dispatcher: accepted award 1 (Brook Way) [+2s]
      """)

    expect run_command("village --trace --seed 1").stdout == output
    expect run_command("village --trace --seed 2").stdout != output
  })
}

fn day_file(name: Str) -> Text {
  (_, contents) = days.first_where(file => file.0 == name) else panic("it's in test/days")
  contents.utf8_lossy()
}

fn expect_day(name: Str, arguments: Str = "-") {
  expect run_command(arguments, input: day_file("{name}.json"))
    == CommandResult { stdout: day_file("{name}.out") }
}

test "a crew takes a street that needs another dump trip, and parks just in time" with scenarios {
  with_tool(() => expect_day("extra_dump_trip"))
}

test "the only glass truck ends a street as it breaks down, and leaves the next" with scenarios {
  with_tool(() => expect_day("night_glass"))
}

test "a breakdown that's never heard of leaves its street for tomorrow" with scenarios {
  with_tool(() => expect_day("breakdown_unheard", "- --loss 100"))
}

test "two dumps with one name are refused" with scenarios {
  with_tool(() => {
    expect run_command("-", input: day_file("dump_twice.json"))
      == refused(1, "two dumps are named the tip")
  })
}

test "a silent crew is called every retry_seconds, while another shows as bidding" with scenarios {
  with_tool(() => expect_day("slow_retries", "- --until 06:06 --trace"))
}

test "patience_seconds decides whether an award goes out before a radio dies" with scenarios {
  name = each("award_lost", "award_just_in_time")
  with_tool(() => expect_day(name))
}

test "a crew that was silent through one breakdown is waited for at the next" with scenarios {
  name = each("two_outages", "no_report_between")
  with_tool(() => expect_day(name))
}

test "a dead radio doesn't hold up a second breakdown's street for long" with scenarios {
  with_tool(() => expect_day("dead_radio", "- --until 07:08"))
}

test "a silent crew that has since reported is waited for after a decline" with scenarios {
  with_tool(() => expect_day("late_decline"))
}

test "an urgent street is sold ahead of a cheaper one" with scenarios {
  with_tool(() => expect_day("urgent_first"))
}

test "a dead radio doesn't let an urgent street hold up the others for long" with scenarios {
  with_tool(() => expect_day("urgent_dead_radio", "- --until 06:07"))
}

test "overtime is used for an urgent street that fits it, and for nothing else" with scenarios {
  name = each("overtime", "overtime_too_short")
  with_tool(() => expect_day(name))
}

test "the crew that needs the least overtime wins, though it's dearer" with scenarios {
  name = each("no_overtime_wins", "least_overtime_wins")
  with_tool(() => expect_day(name))
}

test "--trace shows the overtime in a bid and in an award" with scenarios {
  with_tool(() => {
    output = run_command("- --trace", input: day_file("overtime.json")).stdout
    expect output.contains("from 9m00s for Mill Lane, 8m00s of overtime for Clinic Rd [+1s]\n")
    expect output.contains("award 1 (Clinic Rd) at 21m00s, with 8m00s of overtime [+1s]\n")
  })
}

test "a crew takes a second urgent street after its shift" with scenarios {
  with_tool(() => expect_day("call_after_shift"))
}

test "a truck's own route has to fit without overtime, though it's urgent" with scenarios {
  with_tool(() => {
    expect run_command("-", input: day_file("own_route_overtime.json"))
      == refused(1, "Cy can't drive its own route, unload and park within its shift")
  })
}

test "a backup wins the streets that it has time for, though it's dearer" with scenarios {
  name = each("backup_wins", "backup_full", "backup_urgent")
  with_tool(() => expect_day(name))
}

test "a backup's dead radio doesn't hold up its streets for long" with scenarios {
  with_tool(() => expect_day("backup_dead_radio", "- --until 06:07"))
}

test "a backup's earlier bid loses its place if patience runs out, and not before" with scenarios {
  name = each("backup_given_up", "backup_short_outage")
  with_tool(() => expect_day(name))
}

test "a backup loses its place for a street at its third decline, and not before" with scenarios {
  name = each("backup_declines_thrice", "backup_declines_twice")
  with_tool(() => expect_day(name))
}

test "the streets that a broken backup had won don't go on to its own backup" with scenarios {
  with_tool(() => expect_day("backup_no_chain"))
}

test "a backup that's unknown, the truck itself or of another waste is refused" with scenarios {
  (name, message) = each(
    ("backup_unknown", "there's no truck named Zed"),
    ("backup_itself", "Ada can't be its own backup"),
    ("backup_other_waste", "Ada's backup doesn't carry refuse"),
  )

  with_tool(() => {
    expect run_command("-", input: day_file("{name}.json")) == refused(1, message)
  })
}

test "a crew that had gone home is told from one whose radio is dead" with scenarios {
  name = each("shift_over", "shift_over_urgent")
  with_tool(() => expect_day(name))
}

test "a crew that can't get to a street or back is cut off, unless it's too heavy" with scenarios {
  with_tool(() => expect_day("cut_off"))
}

// The village, with a street that joins no other.
fn village_and_isle() -> Text {
  isle = `{"name": "Isle Rd", "from": "Pier", "to": "Point", "drive_seconds": 60}`
  village.replace(`"drive_seconds": 300}`, `"drive_seconds": 300}, ` + isle)
}

fn one_way_to(junction: Str, scenario: Str) -> Text {
  scenario.replace("\"to\": \"{junction}\"", "\"to\": \"{junction}\", \"one_way\": true")
}

test "a street or a dump that's cut off is named, and the shift isn't blamed" with scenarios {
  with_tool(() => {
    last_stop = `"kg": 700, "loading_seconds": 900}`
    isle_stop = `{"street": "Isle Rd", "kg": 100, "loading_seconds": 60}`
    expect run_command(
      "-",
      input: village_and_isle().replace(last_stop, "{last_stop}, {isle_stop}"),
    ) == refused(1, "Bo can't drive from its depot along Isle Rd and back")
    expect run_command("-", input: one_way_to("Farm", one_way_to("Quarry", village)))
      == refused(1, "Ada can't drive from its depot along Farm Track and back")
    expect run_command("-", input: one_way_to("Quarry", village))
      == refused(1, "Ada can't drive from its depot to a dump for refuse and back")
  })
}

test "the shift is blamed if the truck doesn't need what's cut off" with scenarios {
  barge = `{"name": "the barge", "at": "Pier", "wastes": ["refuse"], "unloading_seconds": 60}`
  scenario = village_and_isle().replace(`"dumps": [`, `"dumps": [` + "{barge}, ")
  with_tool(() => {
    expect run_command("-", input: scenario.replace("07:45", "06:50"))
      == refused(1, "Bo can't drive its own route, unload and park within its shift")
  })
}

test "the error for a route is true of the map, and only a bad route is refused" (seed: u32)
    with scenarios {
  var rng = random.new(seed)
  towns = List.filled_by(20, _ => random_town(edit rng))
  with_tool(() => {
    for town in towns {
      outcome = run_command("- --until 00:00", input: json.encode(town))
      match town.expected_error() {
        some(message) => expect outcome == refused(1, message)
        none => expect outcome.exit_code == 0
      }
    }
  })
}

test "a crew's refusal is true of the map" (seed: u32) with scenarios {
  var rng = random.new(seed)
  towns = List.filled_by(10, _ => town_with_breakdown(edit rng))
  with_tool(() => {
    for town in towns {
      outcome = run_command("- --loss 0 --until 00:01", input: json.encode(town))
      expect printed_reasons(outcome.stdout) == town.expected_refusals()
    }
  })
}
