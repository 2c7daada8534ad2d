// Whole runs in which a unit keeps crashing.
import server/scenarios
import ../main { expect_output }

test "a unit that keeps crashing is covered for" with scenarios {
  expect_output(
    "--units 3 --need 1 --for 6m --crash 1@60s+12s --crash 1@73s+12s --crash 1@86s+12s "
      + "--crash 1@99s+12s --crash 1@112s+12s",
    """
      1 of 3 units must run, in turns of 6h. All are cooling at the start.
      00:00:17  unit 2 was extra, and stands down
      00:00:17  unit 3 was extra, and stands down
      00:01:00  unit 1 crashes
      00:01:00  SHORT: 0 cooling, 1 needed
      00:01:12  unit 1 returns, and cools
      00:01:12  cooling is restored, after 12s short
      00:01:13  unit 1 crashes
      00:01:13  SHORT: 0 cooling, 1 needed
      00:01:25  unit 1 returns, and cools in silence: it keeps crashing
      00:01:25  cooling is restored, after 12s short
      00:01:26  unit 1 crashes
      00:01:26  SHORT: 0 cooling, 1 needed
      00:01:27  unit 2 starts: a running unit is silent
      00:01:27  cooling is restored, after 1s short
      00:01:38  unit 1 returns, and cools in silence: it keeps crashing
      00:01:39  unit 1 crashes
      00:01:43  unit 2 begins a turn in a silent unit's place
      00:01:51  unit 1 returns, and cools in silence: it keeps crashing
      00:01:52  unit 1 crashes
      00:02:04  unit 1 returns, and cools in silence: it keeps crashing
      00:04:36  unit 1 cools on as an extra: unit 2 has its job
      00:04:52  unit 1 was extra, and stands down
      After 6m:
        unit 1 ran for 3m 52s, 6 starts
        unit 2 ran for 4m 50s, 2 starts
        unit 3 ran for 17s, 1 start
        1,734 messages: 0 lost, 0 delayed, 0 repeated
        0 handovers
        short of cooling 3 times, for 25s in all and 12s at most
      """,
  )
}

test "a standby that keeps crashing doesn't keep a healthy one from covering" with scenarios {
  expect_output(
    "--units 3 --need 1 --min-rest 10m --min-run 30s --for 4m --crash 1@90s+1h "
      + "--crash 2@60s+10s --crash 2@80s+10s --crash 2@100s+10s --crash 2@120s+10s",
    """
      1 of 3 units must run, in turns of 6h. All are cooling at the start.
      00:00:30  unit 2 was extra, and stands down
      00:00:30  unit 3 was extra, and stands down
      00:01:00  unit 2 crashes
      00:01:10  unit 2 returns, and cools (EARLY: off for 40s)
      00:01:20  unit 2 crashes
      00:01:30  unit 1 crashes
      00:01:30  unit 2 returns, and cools in silence: it keeps crashing (EARLY: off for 10s)
      00:01:40  unit 2 crashes
      00:01:40  SHORT: 0 cooling, 1 needed
      00:01:44  unit 3 starts: it has lost contact with its peers (EARLY: off for 1m 14s)
      00:01:44  cooling is restored, after 4s short
      00:01:50  unit 2 returns, and cools in silence: it keeps crashing (EARLY: off for 10s)
      00:02:00  unit 2 crashes
      00:02:10  unit 2 returns, and cools in silence: it keeps crashing (EARLY: off for 10s)
      After 4m:
        unit 1 ran for 1m 30s, 1 start
        unit 2 ran for 2m 50s, 5 starts, 4 early
        unit 3 ran for 2m 46s, 2 starts, 1 early
        800 messages: 0 lost, 0 delayed, 0 repeated
        0 handovers
        short of cooling 1 time, for 4s in all and 4s at most
      """,
  )
}

test "a return is unsteady at ten timeouts after the last, and not a second later" with scenarios {
  expect_output(
    "--units 2 --need 1 --for 11m --crash 1@60s+5s --crash 1@211s+5s --crash 1@361s+5s",
    """
      1 of 2 units must run, in turns of 6h. All are cooling at the start.
      00:00:17  unit 2 was extra, and stands down
      00:01:00  unit 1 crashes
      00:01:00  SHORT: 0 cooling, 1 needed
      00:01:05  unit 1 returns, and cools
      00:01:05  cooling is restored, after 5s short
      00:03:31  unit 1 crashes
      00:03:31  SHORT: 0 cooling, 1 needed
      00:03:36  unit 1 returns, and cools
      00:03:36  cooling is restored, after 5s short
      00:06:01  unit 1 crashes
      00:06:01  SHORT: 0 cooling, 1 needed
      00:06:06  unit 1 returns, and cools in silence: it keeps crashing
      00:06:06  cooling is restored, after 5s short
      00:06:15  unit 2 starts: it has lost contact with its peers
      00:08:52  unit 2 was extra, and stands down
      After 11m:
        unit 1 ran for 10m 45s, 4 starts
        unit 2 ran for 2m 54s, 2 starts
        1,155 messages: 0 lost, 0 delayed, 0 repeated
        0 handovers
        short of cooling 3 times, for 15s in all and 5s at most
      """,
  )
}

test "an unsteady unit has a turn to end until it hears that another has its job" with scenarios {
  expect_output(
    "--units 3 --need 1 --timeout 5s --for 3m --crash 1@30s+2s --crash 1@40s+2s --end-turn 1@1m --end-turn 1@95s",
    """
      1 of 3 units must run, in turns of 6h. All are cooling at the start.
      00:00:07  unit 2 was extra, and stands down
      00:00:07  unit 3 was extra, and stands down
      00:00:30  unit 1 crashes
      00:00:30  SHORT: 0 cooling, 1 needed
      00:00:32  unit 1 returns, and cools
      00:00:32  cooling is restored, after 2s short
      00:00:40  unit 1 crashes
      00:00:40  SHORT: 0 cooling, 1 needed
      00:00:42  unit 1 returns, and cools in silence: it keeps crashing
      00:00:42  cooling is restored, after 2s short
      00:00:44  unit 2 starts: a running unit is silent
      00:00:50  unit 2 begins a turn in a silent unit's place
      00:01:00  the operator ends unit 1's turn
      00:01:34  unit 1 cools on as an extra: unit 2 has its job
      00:01:35  the operator finds unit 1 with no turn to end
      00:01:40  unit 1 was extra, and stands down
      After 3m:
        unit 1 ran for 1m 36s, 3 starts
        unit 2 ran for 2m 23s, 2 starts
        unit 3 ran for 7s, 1 start
        972 messages: 0 lost, 0 delayed, 0 repeated
        0 handovers
        short of cooling 2 times, for 4s in all and 2s at most
      """,
  )
}
