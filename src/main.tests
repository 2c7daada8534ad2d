// Tests that the command reads its options, refuses wrong ones and prints every event. Its helpers
// run the real main on a simulated machine, here and for the whole runs in runs/.
import server/scenarios { CommandResult, run_command }
import ./outages { outage }

// Returns the report of a run, which has to exit with 0 and print no error.
pub fn output_of(arguments: Str) -> Text {
  var output = ""
  scenarios.run(main, autostart: false, () => {
    finished = run_command(arguments)
    expect finished == CommandResult { stdout: finished.stdout }
    output = finished.stdout
  })

  output
}

pub fn expect_output(arguments: Str, expected: Str) {
  expect output_of(arguments) == "{expected}\n"
}

fn parse(arguments: Str) -> Options { cli.parse<Options>("cooling", arguments.words().list()) }

pub fn scenario_of(arguments: Str) -> Scenario { parse(arguments).scenario() }

// No two of the values are the same, so that none can stand in for another.
test "every option reaches the simulation" {
  arguments = "--units 7 --need 3 --turn 2m --timeout 9s --loss 11 --repeat 13 --delay 4s "
    + "--crash 2@5s+6s --cut 5,6@8s+10s --crash-every 17s --cut-every 19s --outage 23s --seed 29 "
    + "--min-rest 31s --min-run 37s --end-turn 4,1@41s"

  expect scenario_of(arguments) == Scenario {
    policy: Policy { units: 7, need: 3, turn: 120, timeout: 9, min_rest: 31, min_run: 37 },
    faults: Faults { loss: 11, repeat: 13, delay: 4 },
    plan: Plan {
      outages: [outage(:crash, [1], from: 5, length: 6), outage(:cut, [4, 5], from: 8, length: 10)],
      crash_every: 17,
      cut_every: 19,
      longest: 23,
    },
    orders: [Order { units: [3, 0], at: 41 }],
    seed: 29,
  }
}

test "with no options, a run is a day without faults" {
  options = parse("")
  expect options.length == 24h
  expect options.scenario() == Scenario {
    policy: Policy { units: 4, need: 2, turn: 6 * 3600, timeout: 15 },
    plan: Plan { longest: 30 * 60 },
  }
}

expect scenario_of("--turn 10m --min-run 10m").policy.min_run == 600

table Refused | arguments: Str                         | message: Str {
  too_few     | "--units 2 --need 3"                   | "--need is more than --units"
  too_many    | "--units 1001 --for 1s"                | "--units must be 1 to 1000"
  no_need     | "--need 0"                             | "--need must be at least 1"
  hasty       | "--timeout 2s"                         | "--timeout must be at least 3s"
  short_turn  | "--turn 15s"                           | "--turn must be longer than --timeout"
  stranger    | "--cut 5@1m+1m"                        | "--crash or --cut names a unit that isn't there"
  constant    | "--crash-every 0s"                     | "--crash-every: must be whole seconds, and at least 1s"
  long_run    | "--turn 10m --min-run 601s"            | "--min-run is longer than --turn"
  part_run    | "--min-run 1.5s"                       | "--min-run: must be whole seconds, and not negative"
  part_rest   | "--min-rest 1.5s"                      | "--min-rest: must be whole seconds, and not negative"
  no_panel    | "--units 3 --end-turn 4@5m"            | "--end-turn names a unit that isn't there"
  fraction    | "--for 1.5s"                           | "--for: must be whole seconds, and not negative"
  cut_of_all  | "--units 3 --for 4m --cut 1,2,3@1m+2m" | "--cut must leave a unit on the other side"
  bad_order   | "--end-turn 1@5m+1m"                   | "--end-turn must be units and a time in whole seconds, as in 1,2@3h"
  no_length   | "--crash 1@1m+0s"                      | "--crash must be units, a start and a length in whole seconds, as in 1,2@3h+20m"
}

test "settings that make no sense are refused" with scenarios {
  refused = each(Refused.all)
  scenarios.run(main, autostart: false, () => {
    expect run_command(refused.arguments)
      == CommandResult { exit_code: 2, stderr: "cooling: {refused.message} (see --help)\n" }
  })
}

test "every event is printed, however many fall in one second" with scenarios {
  arguments = "--units 6 --need 3 --turn 20s --timeout 5s --for 5m --loss 10 --delay 1s "
    + "--crash 1,2,3,4,5,6@1m+9s --crash-every 1m --cut-every 1m --outage 30s"

  scenario = scenario_of(arguments)
  var run = Simulation(scenario)
  var lines: List<Text> = [report.heading(scenario.policy)]
  for now in 0..300 {
    lines.append(run.step().map(event => report.event_line(now, event, scenario.policy)))
  }

  expect run.totals.handovers > 0 and run.totals.shortages > 0
  expect_output(arguments, (lines + report.summary(run)).join("\n"))
}
