// Whole runs in which units cover for a crash or a cut, and the room may be short.
import server/scenarios
import ../main { expect_output }

test "a crash is covered, and a unit that is cut off cools" with scenarios {
  expect_output(
    "--units 3 --need 1 --turn 10m --for 15m --crash 1@2m+3m --cut 3@7m+1m",
    """
      1 of 3 units must run, in turns of 10m. All are cooling at the start.
      00:00:17  unit 2 was extra, and stands down
      00:00:17  unit 3 was extra, and stands down
      00:02:00  unit 1 crashes
      00:02:00  SHORT: 0 cooling, 1 needed
      00:02:14  unit 2 starts: a running unit is silent
      00:02:14  cooling is restored, after 14s short
      00:02:30  unit 2 begins a turn in a silent unit's place
      00:05:00  unit 1 returns, and cools
      00:05:02  unit 1 cools on as an extra: unit 2 has its job
      00:05:18  unit 1 was extra, and stands down
      00:07:00  the network cuts off unit 3
      00:07:14  unit 3 starts: it has lost contact with its peers
      00:08:00  the network reconnects unit 3
      00:08:17  unit 3 was extra, and stands down
      00:12:31  unit 3 starts, to relieve unit 2
      00:12:32  HANDOVER: unit 2 rests, relieved by unit 3
      After 15m:
        unit 1 ran for 2m 18s, 2 starts
        unit 2 ran for 10m 35s, 2 starts
        unit 3 ran for 3m 49s, 3 starts
        5,040 messages: 240 lost, 0 delayed, 0 repeated
        1 handover
        short of cooling 1 time, for 14s in all and 14s at most
      """,
  )
}

test "units that are cut off together cover for the running ones" with scenarios {
  expect_output(
    "--units 4 --need 2 --turn 10m --for 2m --cut 3,4@30s+20s",
    """
      2 of 4 units must run, in turns of 10m. All are cooling at the start.
      00:00:17  unit 3 was extra, and stands down
      00:00:17  unit 4 was extra, and stands down
      00:00:30  the network cuts off unit 3, unit 4
      00:00:44  unit 3 starts: a running unit is silent
      00:00:44  unit 4 starts: a running unit is silent
      00:00:50  the network reconnects unit 3, unit 4
      00:01:07  unit 3 was extra, and stands down
      00:01:07  unit 4 was extra, and stands down
      After 2m:
        unit 1 ran for 2m, 1 start
        unit 2 ran for 2m, 1 start
        unit 3 ran for 40s, 2 starts
        unit 4 ran for 40s, 2 starts
        1,440 messages: 160 lost, 0 delayed, 0 repeated
        0 handovers
        never short of cooling
      """,
  )
}

test "a shortage that changes in size is still one shortage" with scenarios {
  expect_output(
    "--units 3 --need 2 --turn 10m --for 4m --crash 1,2@1m+1m",
    """
      2 of 3 units must run, in turns of 10m. All are cooling at the start.
      00:00:17  unit 3 was extra, and stands down
      00:01:00  unit 1 crashes
      00:01:00  unit 2 crashes
      00:01:00  SHORT: 0 cooling, 2 needed
      00:01:14  unit 3 starts: it has lost contact with its peers
      00:01:14  SHORT: 1 cooling, 2 needed
      00:02:00  unit 1 returns, and cools
      00:02:00  unit 2 returns, and cools
      00:02:00  cooling is restored, after 1m short
      00:02:16  unit 3 was extra, and stands down
      After 4m:
        unit 1 ran for 3m, 2 starts
        unit 2 ran for 3m, 2 starts
        unit 3 ran for 1m 19s, 2 starts
        1,200 messages: 0 lost, 0 delayed, 0 repeated
        0 handovers
        short of cooling 1 time, for 1m in all and 1m at most
      """,
  )
}

test "a shortage that outlasts the run is counted" with scenarios {
  expect_output(
    "--units 1 --need 1 --for 1m --crash 1@0s+5s --crash 1@40s+1h",
    """
      1 of 1 unit must run, in turns of 6h. All are cooling at the start.
      00:00:00  unit 1 crashes
      00:00:00  SHORT: 0 cooling, 1 needed
      00:00:05  unit 1 returns, and cools
      00:00:05  cooling is restored, after 5s short
      00:00:40  unit 1 crashes
      00:00:40  SHORT: 0 cooling, 1 needed
      After 1m:
        unit 1 ran for 35s, 2 starts
        0 messages: 0 lost, 0 delayed, 0 repeated
        0 handovers
        short of cooling 2 times, for 25s in all and 20s at most
      """,
  )
}
