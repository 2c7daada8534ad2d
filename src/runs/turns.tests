// Whole runs in which nothing goes wrong.
import server/scenarios
import ../main { expect_output }

test "a calm run reports each handover" with scenarios {
  expect_output(
    "--units 3 --need 2 --turn 10m --for 16m",
    """
      2 of 3 units must run, in turns of 10m. All are cooling at the start.
      00:00:17  unit 3 was extra, and stands down
      00:05:01  unit 3 starts, to relieve unit 1
      00:05:02  HANDOVER: unit 1 rests, relieved by unit 3
      00:10:01  unit 1 starts, to relieve unit 2
      00:10:02  HANDOVER: unit 2 rests, relieved by unit 1
      00:15:02  unit 2 starts, to relieve unit 3
      00:15:03  HANDOVER: unit 3 rests, relieved by unit 2
      After 16m:
        unit 1 ran for 11m 1s, 2 starts
        unit 2 ran for 11m, 2 starts
        unit 3 ran for 10m 19s, 2 starts
        5,760 messages: 0 lost, 0 delayed, 0 repeated
        3 handovers
        never short of cooling
      """,
  )
}

test "a lone unit never rests" with scenarios {
  expect_output(
    "--units 1 --need 1 --turn 1m --for 1h",
    """
      1 of 1 unit must run, in turns of 1m. All are cooling at the start.
      After 1h:
        unit 1 ran for 1h, 1 start
        0 messages: 0 lost, 0 delayed, 0 repeated
        0 handovers
        never short of cooling
      """,
  )
}

test "the first turns are spread evenly, even if the turn doesn't divide" with scenarios {
  expect_output(
    "--units 4 --need 3 --turn 100s --timeout 3s --for 150s",
    """
      3 of 4 units must run, in turns of 1m 40s. All are cooling at the start.
      00:00:05  unit 4 was extra, and stands down
      00:00:35  unit 4 starts, to relieve unit 1
      00:00:36  HANDOVER: unit 1 rests, relieved by unit 4
      00:01:08  unit 1 starts, to relieve unit 2
      00:01:09  HANDOVER: unit 2 rests, relieved by unit 1
      00:01:41  unit 2 starts, to relieve unit 3
      00:01:42  HANDOVER: unit 3 rests, relieved by unit 2
      00:02:16  unit 3 starts, to relieve unit 4
      00:02:17  HANDOVER: unit 4 rests, relieved by unit 3
      After 2m 30s:
        unit 1 ran for 1m 58s, 2 starts
        unit 2 ran for 1m 58s, 2 starts
        unit 3 ran for 1m 56s, 2 starts
        unit 4 ran for 1m 47s, 2 starts
        1,800 messages: 0 lost, 0 delayed, 0 repeated
        4 handovers
        never short of cooling
      """,
  )
}
