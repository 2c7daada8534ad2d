// These tests run the real main on a simulated machine.
import server/scenarios { CommandResult, run_command }

fn expect_output(arguments: Str, expected: Str) {
  scenarios.run(main, autostart: false, () => {
    expect run_command(arguments) == CommandResult { stdout: "{expected}\n" }
  })
}

fn expect_refusal(arguments: Str, message: Str) {
  scenarios.run(main, autostart: false, () => {
    expect run_command(arguments)
      == CommandResult { exit_code: 2, stderr: "cooling: {message} (see --help)\n" }
  })
}

test "a calm run reports each handover" with scenarios {
  expect_output(
    "--units 3 --need 2 --turn 10m --for 16m",
    """
      2 of 3 units must run, in turns of 10m. All are cooling at the start.
      00:00:17  unit 3 was extra, and stands down
      00:05:01  unit 3 starts, to relieve unit 1
      00:05:02  HANDOVER: unit 1 rests, relieved by unit 3
      00:10:01  unit 1 starts, to relieve unit 2
      00:10:02  HANDOVER: unit 2 rests, relieved by unit 1
      00:15:02  unit 2 starts, to relieve unit 3
      00:15:03  HANDOVER: unit 3 rests, relieved by unit 2
      After 16m:
        unit 1 ran for 11m 1s
        unit 2 ran for 11m
        unit 3 ran for 10m 19s
        5,760 messages: 0 lost, 0 delayed, 0 repeated
        3 handovers
        never short of cooling
      """,
  )
}

test "a lone unit never rests" with scenarios {
  expect_output(
    "--units 1 --need 1 --turn 1m --for 1h",
    """
      1 of 1 unit must run, in turns of 1m. All are cooling at the start.
      After 1h:
        unit 1 ran for 1h
        0 messages: 0 lost, 0 delayed, 0 repeated
        0 handovers
        never short of cooling
      """,
  )
}

test "when every message is lost, every unit cools" with scenarios {
  expect_output(
    "--units 2 --need 1 --turn 1m --for 10m --loss 100",
    """
      1 of 2 units must run, in turns of 1m. All are cooling at the start.
      After 10m:
        unit 1 ran for 10m
        unit 2 ran for 10m
        1,200 messages: 1,200 lost, 0 delayed, 0 repeated
        0 handovers
        never short of cooling
      """,
  )
}

test "the seed decides the run" with scenarios {
  scenarios.run(main, autostart: false, () => {
    arguments = "--turn 2m --for 10m --loss 30 --repeat 20 --delay 4s --seed"
    first = run_command("{arguments} 1").stdout
    expect first.contains("HANDOVER")
    expect run_command("{arguments} 1").stdout == first
    expect run_command("{arguments} 2").stdout != first
  })
}

table Refused | arguments: Str       | message: Str {
  too_few     | "--units 2 --need 3" | "--need is more than --units"
  no_need     | "--need 0"           | "--need must be at least 1"
  hasty       | "--timeout 2s"       | "--timeout must be at least 3s"
  short_turn  | "--turn 15s"         | "--turn must be longer than --timeout"
  fraction    | "--for 1.5s"         | "--for: must be whole seconds, and not negative"
}

test "settings that make no sense are refused" with scenarios {
  refused = each(Refused.all)
  expect_refusal(refused.arguments, refused.message)
}
