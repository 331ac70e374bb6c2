// The command, which simulates one day and prints how it turned out.
import cli
import io
import system
import ./clock { ClockText }
import ./fleet
import ./input
import ./radio { Percent }
import ./report
import ./roster { Roster, TruckId }
import ./simulation { Scenario }
import ./transcript

// Simulates garbage trucks that bid for a broken truck's streets, over a patchy radio.
data Options {
  scenario: cli.FileOrDash,  // the streets, trucks and breakdowns, as JSON
  seed: Int?,                // use this seed for the radio's luck
  loss: Percent?,            // lose this percentage of messages
  until: ClockText?,         // stop at this time, and not an hour after the last shift or overtime
  trace: Bool,               // print each radio message first
}

Options is cli.Cli { scenario as "SCENARIO", until as "--until HH:MM" }

fn load(options: Options) -> Scenario {
  reader = io.reader_or_stdin(options.scenario.path())
  var scenario = input.parse(reader.read_all())
  if options.seed is some(seed) { scenario.conditions.seed = seed }
  if options.loss is some(loss) { scenario.conditions.loss_percent = loss }
  scenario
}

fn complain(exit_code: u8, message: Str) -> u8 {
  io.report(exit_code, "auction: {system.unquoted_line(message)}")
}

// Why a truck's own route can't be driven. The map comes first, as no longer shift would help.
fn route_error(day: Roster, truck: TruckId) -> Text {
  crew = day.crews[truck]
  if day.cut_off_street(truck) is some(street) {
    "{crew.name} can't drive from its depot along {street.name} and back"
  } else if day.are_dumps_cut_off(truck) {
    "{crew.name} can't drive from its depot to a dump for {crew.waste} and back"
  } else {
    "{crew.name} can't drive its own route, unload and park within its shift"
  }
}

fn main() -> u8 {
  options = cli.read<Options>("auction") catch e { return cli.report(e) }
  scenario = load(options) catch failure {
    return match failure {
      input.Invalid(e) => complain(1, e.message)
      io.Error(e) => complain(2, "{e}")
    }
  }

  until = options.until.map(text => clock.time_of(text)) else scenario.closing_time()
  io.with_stdout(print => {
    nodes = simulation.run(scenario, until, sent => {
      if options.trace { print(transcript.line(scenario.roster, sent)) }
    })

    if options.trace { print("\n") }
    print(report.describe(scenario, nodes, until))
  }) catch failure {
    return match failure {
      fleet.RouteDoesNotFit(e) => complain(1, route_error(scenario.roster, e.truck))
      io.Error(e) => complain(3, "the output is incomplete: {e}")
    }
  }

  0
}
