// Whole runs with --min-rest and --min-run.
import server/scenarios
import ../main { expect_output }

test "a unit covers before it's rested, but relieves nobody until it is" with scenarios {
  expect_output(
    "--units 4 --need 3 --turn 30m --for 80m --crash 2@12m+45m --min-rest 5m",
    """
      3 of 4 units must run, in turns of 30m. All are cooling at the start.
      00:00:17  unit 4 was extra, and stands down
      00:10:01  unit 4 starts, to relieve unit 1
      00:10:02  HANDOVER: unit 1 rests, relieved by unit 4
      00:12:00  unit 2 crashes
      00:12:00  SHORT: 2 cooling, 3 needed
      00:12:14  unit 1 starts: a running unit is silent (EARLY: off for 2m 12s)
      00:12:14  cooling is restored, after 14s short
      00:12:30  unit 1 begins a turn in a silent unit's place
      00:57:00  unit 2 returns, and cools
      00:57:02  unit 2 cools on as an extra: unit 1 has its job
      00:57:18  unit 2 was extra, and stands down
      01:02:20  unit 2 starts, to relieve unit 3
      01:02:21  HANDOVER: unit 3 rests, relieved by unit 2
      01:07:23  unit 3 starts, to relieve unit 4
      01:07:24  HANDOVER: unit 4 rests, relieved by unit 3
      01:12:26  unit 4 starts, to relieve unit 1
      01:12:27  HANDOVER: unit 1 rests, relieved by unit 4
      After 1h 20m:
        unit 1 ran for 1h 10m 15s, 2 starts, 1 early
        unit 2 ran for 29m 58s, 3 starts
        unit 3 ran for 1h 14m 58s, 2 starts
        unit 4 ran for 1h 5m 14s, 3 starts
        49,500 messages: 0 lost, 0 delayed, 0 repeated
        4 handovers
        short of cooling 1 time, for 14s in all and 14s at most
      """,
  )
}

test "a unit that loses contact starts early, and a turn runs on for the least worn"
    with scenarios {
  expect_output(
    "--units 3 --need 1 --turn 10m --for 15m --cut 2@8m+20s --cut 3@1m+3m --min-rest 5m",
    """
      1 of 3 units must run, in turns of 10m. All are cooling at the start.
      00:00:17  unit 2 was extra, and stands down
      00:00:17  unit 3 was extra, and stands down
      00:01:00  the network cuts off unit 3
      00:01:14  unit 3 starts: it has lost contact with its peers (EARLY: off for 57s)
      00:04:00  the network reconnects unit 3
      00:04:17  unit 3 was extra, and stands down
      00:08:00  the network cuts off unit 2
      00:08:14  unit 2 starts: it has lost contact with its peers
      00:08:20  the network reconnects unit 2
      00:08:37  unit 2 was extra, and stands down
      00:13:39  unit 2 starts, to relieve unit 1
      00:13:40  HANDOVER: unit 1 rests, relieved by unit 2
      After 15m:
        unit 1 ran for 13m 40s, 1 start
        unit 2 ran for 2m 1s, 3 starts
        unit 3 ran for 3m 20s, 2 starts, 1 early
        5,400 messages: 800 lost, 0 delayed, 0 repeated
        1 handover
        never short of cooling
      """,
  )
}

test "a rested standby covers before a less worn one that isn't" with scenarios {
  expect_output(
    "--units 3 --need 1 --turn 20m --for 12m --cut 3@1m+2m --cut 2@8m+20s --crash 1@9m+10m "
      + "--min-rest 5m",
    """
      1 of 3 units must run, in turns of 20m. All are cooling at the start.
      00:00:17  unit 2 was extra, and stands down
      00:00:17  unit 3 was extra, and stands down
      00:01:00  the network cuts off unit 3
      00:01:14  unit 3 starts: it has lost contact with its peers (EARLY: off for 57s)
      00:03:00  the network reconnects unit 3
      00:03:17  unit 3 was extra, and stands down
      00:08:00  the network cuts off unit 2
      00:08:14  unit 2 starts: it has lost contact with its peers
      00:08:20  the network reconnects unit 2
      00:08:37  unit 2 was extra, and stands down
      00:09:00  unit 1 crashes
      00:09:00  SHORT: 0 cooling, 1 needed
      00:09:14  unit 3 starts: a running unit is silent
      00:09:14  cooling is restored, after 14s short
      00:09:30  unit 3 begins a turn in a silent unit's place
      After 12m:
        unit 1 ran for 9m, 1 start
        unit 2 ran for 40s, 2 starts
        unit 3 ran for 5m 6s, 3 starts, 1 early
        3,960 messages: 560 lost, 0 delayed, 0 repeated
        0 handovers
        short of cooling 1 time, for 14s in all and 14s at most
      """,
  )
}

test "a unit in its least run holds up nobody else's relief" with scenarios {
  expect_output(
    "--units 3 --need 2 --turn 10m --for 25m --crash 1@7m+10s --min-rest 2m --min-run 6m",
    """
      2 of 3 units must run, in turns of 10m. All are cooling at the start.
      00:06:00  unit 3 was extra, and stands down
      00:07:00  unit 1 crashes
      00:07:00  SHORT: 1 cooling, 2 needed
      00:07:10  unit 1 returns, and cools (EARLY: off for 10s)
      00:07:10  cooling is restored, after 10s short
      00:10:01  unit 3 starts, to relieve unit 2
      00:10:02  HANDOVER: unit 2 rests, relieved by unit 3
      00:13:11  unit 2 starts, to relieve unit 1
      00:13:12  HANDOVER: unit 1 rests, relieved by unit 2
      00:20:02  unit 1 starts, to relieve unit 3
      00:20:03  HANDOVER: unit 3 rests, relieved by unit 1
      00:23:12  unit 3 starts, to relieve unit 2
      00:23:13  HANDOVER: unit 2 rests, relieved by unit 3
      After 25m:
        unit 1 ran for 18m, 3 starts, 1 early
        unit 2 ran for 20m 4s, 2 starts
        unit 3 ran for 17m 50s, 3 starts
        8,980 messages: 0 lost, 0 delayed, 0 repeated
        4 handovers
        short of cooling 1 time, for 10s in all and 10s at most
      """,
  )
}

test "only a start begins a least run, and a crash on standby doesn't restart a rest"
    with scenarios {
  expect_output(
    "--units 2 --need 1 --turn 1h --for 15m --cut 2@6m+30s --cut 2@8m+30s --crash 2@12m+1m "
      + "--min-rest 3m --min-run 4m",
    """
      1 of 2 units must run, in turns of 1h. All are cooling at the start.
      00:04:00  unit 2 was extra, and stands down
      00:06:00  the network cuts off unit 2
      00:06:14  unit 2 starts: it has lost contact with its peers (EARLY: off for 2m 14s)
      00:06:30  the network reconnects unit 2
      00:08:00  the network cuts off unit 2
      00:08:30  the network reconnects unit 2
      00:10:14  unit 2 was extra, and stands down
      00:12:00  unit 2 crashes
      00:13:00  unit 2 returns, and cools (EARLY: off for 2m 46s)
      After 15m:
        unit 1 ran for 15m, 1 start
        unit 2 ran for 10m, 3 starts, 2 early
        1,740 messages: 120 lost, 0 delayed, 0 repeated
        0 handovers
        never short of cooling
      """,
  )
}
