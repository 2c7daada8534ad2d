// These tests run the real main on a simulated machine.
import server/scenarios { CommandResult, run_command }

pub fn expect_output(arguments: Str, expected: Str) {
  expect output_of(arguments) == "{expected}\n"
}

// Returns the report of a run, which has to exit with 0 and print no error.
pub fn output_of(arguments: Str) -> Text {
  var output = ""
  scenarios.run(main, autostart: false, () => {
    finished = run_command(arguments)
    expect finished == CommandResult { stdout: finished.stdout }
    output = finished.stdout
  })

  output
}

fn parse(arguments: Str) -> Options { cli.parse<Options>("cooling", arguments.words().list()) }

test "when every message is lost, every unit cools" with scenarios {
  expect_output(
    "--units 2 --need 1 --turn 1m --for 10m --loss 100",
    """
      1 of 2 units must run, in turns of 1m. All are cooling at the start.
      After 10m:
        unit 1 ran for 10m, 1 start
        unit 2 ran for 10m, 1 start
        1,200 messages: 1,200 lost, 0 delayed, 0 repeated
        0 handovers
        never short of cooling
      """,
  )
}

test "when every message comes twice, a handover still happens once" with scenarios {
  expect_output(
    "--units 2 --need 1 --turn 1m --for 100s --repeat 100",
    """
      1 of 2 units must run, in turns of 1m. All are cooling at the start.
      00:00:17  unit 2 was extra, and stands down
      00:01:01  unit 2 starts, to relieve unit 1
      00:01:02  HANDOVER: unit 1 rests, relieved by unit 2
      After 1m 40s:
        unit 1 ran for 1m 2s, 1 start
        unit 2 ran for 56s, 2 starts
        200 messages: 0 lost, 0 delayed, 200 repeated
        1 handover
        never short of cooling
      """,
  )
}

test "when every message is too late, every unit cools" with scenarios {
  expect_output(
    "--units 2 --need 1 --turn 1m --for 100s --delay 1h",
    """
      1 of 2 units must run, in turns of 1m. All are cooling at the start.
      After 1m 40s:
        unit 1 ran for 1m 40s, 1 start
        unit 2 ran for 1m 40s, 1 start
        200 messages: 0 lost, 200 delayed, 0 repeated
        0 handovers
        never short of cooling
      """,
  )
}

test "a seed always gives the same losses, delays and repeats" with scenarios {
  expect_output(
    "--units 3 --need 1 --turn 2m --for 7m --loss 30 --repeat 20 --delay 3s --seed 7",
    """
      1 of 3 units must run, in turns of 2m. All are cooling at the start.
      00:00:17  unit 3 was extra, and stands down
      00:00:21  unit 2 was extra, and stands down
      00:02:04  unit 3 starts, to relieve unit 1
      00:02:07  HANDOVER: unit 1 rests, relieved by unit 3
      00:04:05  unit 2 starts, to relieve unit 3
      00:04:06  HANDOVER: unit 3 rests, relieved by unit 2
      00:06:10  unit 1 starts, to relieve unit 2
      00:06:12  HANDOVER: unit 2 rests, relieved by unit 1
      After 7m:
        unit 1 ran for 2m 57s, 2 starts
        unit 2 ran for 2m 28s, 2 starts
        unit 3 ran for 2m 19s, 2 starts
        2,520 messages: 772 lost, 1,333 delayed, 350 repeated
        3 handovers
        never short of cooling
      """,
  )
}

test "a seed always gives the same crashes and cuts" with scenarios {
  expect_output(
    "--units 4 --need 2 --turn 5m --min-rest 1m --min-run 30s --for 15m --loss 10 --delay 2s "
      + "--crash-every 4m --cut-every 6m --outage 1m --end-turn 1,2@7m --seed 5",
    """
      2 of 4 units must run, in turns of 5m. All are cooling at the start.
      00:00:30  unit 3 was extra, and stands down
      00:00:30  unit 4 was extra, and stands down
      00:00:37  unit 1 crashes
      00:00:37  SHORT: 1 cooling, 2 needed
      00:00:51  unit 3 starts: a running unit is silent (EARLY: off for 21s)
      00:00:51  cooling is restored, after 14s short
      00:01:04  unit 1 returns, and cools (EARLY: off for 27s)
      00:01:21  unit 3 was extra, and stands down
      00:01:32  unit 4 crashes
      00:02:06  unit 4 returns, and cools
      00:02:33  unit 3 starts, to relieve unit 1
      00:02:36  HANDOVER: unit 1 rests, relieved by unit 3
      00:02:36  unit 4 was extra, and stands down
      00:04:36  the network cuts off unit 1
      00:04:48  unit 1 starts: a running unit is silent
      00:05:01  unit 4 starts, to relieve unit 2
      00:05:04  HANDOVER: unit 2 rests, relieved by unit 4
      00:05:15  the network reconnects unit 1
      00:05:34  unit 1 was extra, and stands down
      00:06:57  unit 3 crashes
      00:06:57  SHORT: 1 cooling, 2 needed
      00:07:00  the operator finds unit 1 with no turn to end
      00:07:00  the operator finds unit 2 with no turn to end
      00:07:09  unit 1 starts: a running unit is silent
      00:07:09  cooling is restored, after 12s short
      00:07:10  unit 3 returns, and cools (EARLY: off for 13s)
      00:07:39  unit 1 was extra, and stands down
      00:07:43  unit 2 starts, to relieve unit 3
      00:07:46  HANDOVER: unit 3 rests, relieved by unit 2
      00:08:01  unit 3 crashes
      00:08:34  unit 3 returns, and cools in silence: it keeps crashing (EARLY: off for 48s)
      00:10:02  unit 1 starts, to relieve unit 4
      00:10:03  HANDOVER: unit 4 rests, relieved by unit 1
      00:10:54  unit 3 crashes
      00:11:01  unit 2 crashes
      00:11:01  SHORT: 1 cooling, 2 needed
      00:11:12  unit 4 starts: a running unit is silent
      00:11:12  cooling is restored, after 11s short
      00:11:14  unit 2 returns, and cools (EARLY: off for 13s)
      00:11:42  unit 4 was extra, and stands down
      00:12:05  unit 3 returns, and cools
      00:12:23  the network cuts off unit 2
      00:12:35  unit 3 was extra, and stands down
      00:12:36  the network cuts off unit 2, unit 4
      00:12:36  unit 4 starts: a running unit is silent (EARLY: off for 54s)
      00:12:47  the network reconnects unit 4
      00:12:52  unit 4 begins a turn in a silent unit's place
      00:13:18  the network reconnects unit 2
      00:13:21  unit 2 cools on as an extra: unit 4 has its job
      00:13:37  unit 2 was extra, and stands down
      After 15m:
        unit 1 ran for 8m 23s, 5 starts, 1 early
        unit 2 ran for 10m 45s, 3 starts, 1 early
        unit 3 ran for 8m 50s, 6 starts, 3 early
        unit 4 ran for 8m 56s, 5 starts, 1 early
        9,807 messages: 1,516 lost, 5,505 delayed, 0 repeated
        4 handovers
        short of cooling 3 times, for 37s in all and 14s at most
      """,
  )
}

test "random crashes and cuts are reported" with scenarios {
  report = output_of("--for 30m --crash-every 3m --cut-every 3m --outage 1m")
  for words in ["crashes", "returns", "cuts off", "reconnects"] { expect report.contains(words) }
}

test "every event is printed, however many fall in one second" with scenarios {
  arguments = "--units 6 --need 3 --turn 20s --timeout 5s --for 5m --loss 10 --delay 1s "
    + "--crash 1,2,3,4,5,6@1m+9s --crash-every 1m --cut-every 1m --outage 30s"

  scenario = parse(arguments).scenario()
  var run = Simulation(scenario)
  var lines: List<Text> = [report.heading(scenario.policy)]
  for now in 0..300 {
    lines.append(run.step().map(event => report.event_line(now, event, scenario.policy)))
  }

  expect run.totals.handovers > 0 and run.totals.shortages > 0
  expect_output(arguments, (lines + report.summary(run)).join("\n"))
}

test "the seed decides the outages too" with scenarios {
  arguments = "--for 10m --crash-every 1m --outage 1m --seed"
  expect output_of("{arguments} 1") != output_of("{arguments} 2")
}

test "the seed decides the run" with scenarios {
  arguments = "--turn 2m --for 10m --loss 30 --repeat 20 --delay 4s --seed"
  first = output_of("{arguments} 1")
  expect first.contains("HANDOVER")
  expect output_of("{arguments} 1") == first
  expect output_of("{arguments} 2") != first
}

// No two of the values are the same, so that none can stand in for another.
test "every option reaches the simulation" {
  arguments = "--units 7 --need 3 --turn 2m --timeout 9s --loss 11 --repeat 13 --delay 4s "
    + "--crash 2@5s+6s --cut 5,6@8s+10s --crash-every 17s --cut-every 19s --outage 23s --seed 29 "
    + "--min-rest 31s --min-run 37s --end-turn 4,1@41s"

  expect parse(arguments).scenario() == Scenario {
    policy: Policy { units: 7, need: 3, turn: 120, timeout: 9, min_rest: 31, min_run: 37 },
    faults: Faults { loss: 11, repeat: 13, delay: 4 },
    plan: Plan {
      outages: [
        Outage { kind: :crash, span: Span { units: [1], from: 5, length: 6 } },
        Outage { kind: :cut, span: Span { units: [4, 5], from: 8, length: 10 } },
      ],
      crash_every: 17,
      cut_every: 19,
      longest: 23,
    },
    orders: [Order { units: [3, 0], at: 41 }],
    seed: 29,
  }
}

test "with no options, a run is a day without faults" {
  options = parse("")
  expect options.length == 24h
  expect options.scenario() == Scenario {
    policy: Policy { units: 4, need: 2, turn: 6 * 3600, timeout: 15 },
    plan: Plan { longest: 30 * 60 },
  }
}

table Refused | arguments: Str                         | message: Str {
  too_few     | "--units 2 --need 3"                   | "--need is more than --units"
  too_many    | "--units 1001 --for 1s"                | "--units must be 1 to 1000"
  no_need     | "--need 0"                             | "--need must be at least 1"
  hasty       | "--timeout 2s"                         | "--timeout must be at least 3s"
  short_turn  | "--turn 15s"                           | "--turn must be longer than --timeout"
  stranger    | "--cut 5@1m+1m"                        | "--crash or --cut names a unit that isn't there"
  constant    | "--crash-every 0s"                     | "--crash-every: must be whole seconds, and at least 1s"
  long_run    | "--turn 10m --min-run 601s"            | "--min-run is longer than --turn"
  part_run    | "--min-run 1.5s"                       | "--min-run: must be whole seconds, and not negative"
  part_rest   | "--min-rest 1.5s"                      | "--min-rest: must be whole seconds, and not negative"
  no_panel    | "--units 3 --end-turn 4@5m"            | "--end-turn names a unit that isn't there"
  fraction    | "--for 1.5s"                           | "--for: must be whole seconds, and not negative"
  cut_of_all  | "--units 3 --for 4m --cut 1,2,3@1m+2m" | "--cut must leave a unit on the other side"
  bad_order   | "--end-turn 1@5m+1m"                   | "--end-turn must be units and a time in whole seconds, as in 1,2@3h"
  no_length   | "--crash 1@1m+0s"                      | "--crash must be units, a start and a length in whole seconds, as in 1,2@3h+20m"
}

test "settings that make no sense are refused" with scenarios {
  refused = each(Refused.all)
  scenarios.run(main, autostart: false, () => {
    expect run_command(refused.arguments)
      == CommandResult { exit_code: 2, stderr: "cooling: {refused.message} (see --help)\n" }
  })
}

expect parse("--turn 10m --min-run 10m").scenario().policy.min_run == 600

test "a unit isn't said to be reconnected while another cut still holds it" with scenarios {
  report = output_of("--units 3 --need 1 --for 8m --cut 3@1m+5m --cut 3@2m+1m")
  expect report.lines().filter(line => line.contains("reconnects"))
    == ["00:06:00  the network reconnects unit 3"]
}

type Cut { members: Members, from: Start, length: Lasting }

type Members = Int where 1 <= it <= 15  // a bit for each of four units
type Start = Int where 0 <= it <= 30
type Lasting = Int where 1 <= it <= 20

// Works out who is cut off from the reported events alone, and compares that with the network.
test "what's reported of any cuts is so" (cuts: List<Cut>, seed: u32, has_random_cuts: Bool) {
  var arguments = "--units 4 --seed {seed} --outage 20s"
  if has_random_cuts { arguments.add(" --cut-every 10s") }
  for cut in cuts.first_items(4) {
    units = [0, 1, 2, 3].filter(unit => (cut.members >> unit) & 1 == 1)
    arguments.add(" --cut {units.map(unit => "{unit + 1}").join(",")}@{cut.from}s+{cut.length}s")
  }

  options = parse(arguments) catch _ {
    expect cuts.first_items(4).any(cut => cut.members == 15)
    return
  }

  var run = Simulation(options.scenario()), cut_off = Set<Int>()
  for _ in 0..60 {
    lost_before = run.network.counts.lost
    for event in run.step() {
      if event is :cut_off(units) {
        for unit in units { cut_off.add(unit) }
      }

      if event is :reconnected(units) {
        expect not units.is_empty() and units.all(unit => cut_off.has(unit))
        cut_off.retain(unit => not units.has(unit))
      }
    }

    expect (run.network.counts.lost == lost_before) == cut_off.is_empty()
    for unit in 0..4 {
      if cut_off.has(unit) { continue }
      for other in 0..4 {
        expect run.outages.separates(unit, other) == cut_off.has(other)
      }
    }
  }
}
