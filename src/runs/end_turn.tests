// Whole runs in which the operator ends turns.
import server/scenarios
import ../main { expect_output }

test "an order ends a turn, and one at the end of the run does nothing" with scenarios {
  expect_output(
    "--units 3 --need 1 --turn 10m --for 15m --end-turn 1@4m --end-turn 3@15m",
    """
      1 of 3 units must run, in turns of 10m. All are cooling at the start.
      00:00:17  unit 2 was extra, and stands down
      00:00:17  unit 3 was extra, and stands down
      00:04:00  the operator ends unit 1's turn
      00:04:01  unit 2 starts, to relieve unit 1
      00:04:02  HANDOVER: unit 1 rests, relieved by unit 2
      00:14:02  unit 3 starts, to relieve unit 2
      00:14:03  HANDOVER: unit 2 rests, relieved by unit 3
      After 15m:
        unit 1 ran for 4m 2s, 1 start
        unit 2 ran for 10m 19s, 2 starts
        unit 3 ran for 1m 15s, 2 starts
        5,400 messages: 0 lost, 0 delayed, 0 repeated
        2 handovers
        never short of cooling
      """,
  )
}

test "after an order, the job goes to the least worn standby" with scenarios {
  expect_output(
    "--units 3 --need 1 --turn 10m --for 8m --cut 2@1m+1m --end-turn 1@5m",
    """
      1 of 3 units must run, in turns of 10m. All are cooling at the start.
      00:00:17  unit 2 was extra, and stands down
      00:00:17  unit 3 was extra, and stands down
      00:01:00  the network cuts off unit 2
      00:01:14  unit 2 starts: it has lost contact with its peers
      00:02:00  the network reconnects unit 2
      00:02:17  unit 2 was extra, and stands down
      00:05:00  the operator ends unit 1's turn
      00:05:01  unit 3 starts, to relieve unit 1
      00:05:02  HANDOVER: unit 1 rests, relieved by unit 3
      After 8m:
        unit 1 ran for 5m 2s, 1 start
        unit 2 ran for 1m 20s, 2 starts
        unit 3 ran for 3m 16s, 2 starts
        2,880 messages: 240 lost, 0 delayed, 0 repeated
        1 handover
        never short of cooling
      """,
  )
}

test "orders are given lowest number first, and once to a unit that's named twice" with scenarios {
  expect_output(
    "--units 4 --need 2 --turn 20m --for 12m --end-turn 4,2@5m --end-turn 2@300s",
    """
      2 of 4 units must run, in turns of 20m. All are cooling at the start.
      00:00:17  unit 3 was extra, and stands down
      00:00:17  unit 4 was extra, and stands down
      00:05:00  the operator ends unit 2's turn
      00:05:00  the operator finds unit 4 with no turn to end
      00:05:01  unit 3 starts, to relieve unit 2
      00:05:02  HANDOVER: unit 2 rests, relieved by unit 3
      00:10:01  unit 4 starts, to relieve unit 1
      00:10:02  HANDOVER: unit 1 rests, relieved by unit 4
      After 12m:
        unit 1 ran for 10m 2s, 1 start
        unit 2 ran for 5m 2s, 1 start
        unit 3 ran for 7m 16s, 2 starts
        unit 4 ran for 2m 16s, 2 starts
        8,640 messages: 0 lost, 0 delayed, 0 repeated
        2 handovers
        never short of cooling
      """,
  )
}

test "a unit that's extra or down has no turn to end" with scenarios {
  expect_output(
    "--units 3 --need 1 --turn 10m --for 11m --end-turn 2@5s --crash 1@2m+10s --end-turn 1@2m",
    """
      1 of 3 units must run, in turns of 10m. All are cooling at the start.
      00:00:05  the operator finds unit 2 with no turn to end
      00:00:17  unit 2 was extra, and stands down
      00:00:17  unit 3 was extra, and stands down
      00:02:00  unit 1 crashes
      00:02:00  the operator finds unit 1 with no turn to end
      00:02:00  SHORT: 0 cooling, 1 needed
      00:02:10  unit 1 returns, and cools
      00:02:10  cooling is restored, after 10s short
      00:10:01  unit 2 starts, to relieve unit 1
      00:10:02  HANDOVER: unit 1 rests, relieved by unit 2
      After 11m:
        unit 1 ran for 9m 52s, 2 starts
        unit 2 ran for 1m 16s, 2 starts
        unit 3 ran for 17s, 1 start
        3,940 messages: 0 lost, 0 delayed, 0 repeated
        1 handover
        short of cooling 1 time, for 10s in all and 10s at most
      """,
  )
}

test "an order reaches a unit that's cut off, and holds through a crash" with scenarios {
  expect_output(
    "--units 3 --need 1 --turn 10m --for 6m --cut 1@4m+6s --end-turn 1@4m1s --crash 1@4m3s+3s",
    """
      1 of 3 units must run, in turns of 10m. All are cooling at the start.
      00:00:17  unit 2 was extra, and stands down
      00:00:17  unit 3 was extra, and stands down
      00:04:00  the network cuts off unit 1
      00:04:01  the operator ends unit 1's turn
      00:04:03  unit 1 crashes
      00:04:03  SHORT: 0 cooling, 1 needed
      00:04:06  the network reconnects unit 1
      00:04:06  unit 1 returns, and cools
      00:04:06  cooling is restored, after 3s short
      00:04:08  unit 2 starts, to relieve unit 1
      00:04:09  HANDOVER: unit 1 rests, relieved by unit 2
      After 6m:
        unit 1 ran for 4m 6s, 2 starts
        unit 2 ran for 2m 9s, 2 starts
        unit 3 ran for 17s, 1 start
        2,154 messages: 18 lost, 0 delayed, 0 repeated
        1 handover
        short of cooling 1 time, for 3s in all and 3s at most
      """,
  )
}

test "a unit that's ordered off cools on while its own confirmation may still count"
    with scenarios {
  expect_output(
    "--units 3 --need 1 --turn 10m --for 11m --crash 1@10m2s+5m --end-turn 2@10m5s",
    """
      1 of 3 units must run, in turns of 10m. All are cooling at the start.
      00:00:17  unit 2 was extra, and stands down
      00:00:17  unit 3 was extra, and stands down
      00:10:01  unit 2 starts, to relieve unit 1
      00:10:02  unit 1 crashes
      00:10:05  the operator ends unit 2's turn
      00:10:06  unit 3 starts, to relieve unit 2
      00:10:07  HANDOVER: unit 2 is relieved by unit 3, but cools on: its own confirmation may still count
      00:10:23  unit 2 was extra, and stands down
      After 11m:
        unit 1 ran for 10m 2s, 1 start
        unit 2 ran for 39s, 2 starts
        unit 3 ran for 1m 11s, 2 starts
        3,844 messages: 0 lost, 0 delayed, 0 repeated
        1 handover
        never short of cooling
      """,
  )
}

test "a unit that's ordered off completes its least run" with scenarios {
  expect_output(
    "--units 3 --need 1 --turn 10m --for 10m --min-run 4m --crash 1@5m+2s --end-turn 1@6m",
    """
      1 of 3 units must run, in turns of 10m. All are cooling at the start.
      00:04:00  unit 2 was extra, and stands down
      00:04:00  unit 3 was extra, and stands down
      00:05:00  unit 1 crashes
      00:05:00  SHORT: 0 cooling, 1 needed
      00:05:02  unit 1 returns, and cools
      00:05:02  cooling is restored, after 2s short
      00:06:00  the operator ends unit 1's turn
      00:09:03  unit 2 starts, to relieve unit 1
      00:09:04  HANDOVER: unit 1 rests, relieved by unit 2
      After 10m:
        unit 1 ran for 9m 2s, 2 starts
        unit 2 ran for 4m 57s, 2 starts
        unit 3 ran for 4m, 1 start
        3,596 messages: 0 lost, 0 delayed, 0 repeated
        1 handover
        short of cooling 1 time, for 2s in all and 2s at most
      """,
  )
}
