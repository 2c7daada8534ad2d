// Whole runs in which a unit cools on after its job has passed, and may take a silent unit's place.
import server/scenarios
import ../main { expect_output }

test "a handover is reported even if the old unit has to cool on" with scenarios {
  expect_output(
    "--units 3 --need 2 --turn 10m --for 6m --crash 2@288s+20s",
    """
      2 of 3 units must run, in turns of 10m. All are cooling at the start.
      00:00:17  unit 3 was extra, and stands down
      00:04:48  unit 2 crashes
      00:04:48  SHORT: 1 cooling, 2 needed
      00:05:01  unit 3 starts, to relieve unit 1
      00:05:01  cooling is restored, after 13s short
      00:05:02  HANDOVER: unit 1 is relieved by unit 3, but cools on: a running unit is silent
      00:05:08  unit 2 returns, and cools
      00:05:24  unit 1 was extra, and stands down
      After 6m:
        unit 1 ran for 5m 24s, 1 start
        unit 2 ran for 5m 40s, 2 starts
        unit 3 ran for 1m 16s, 2 starts
        2,120 messages: 0 lost, 0 delayed, 0 repeated
        1 handover
        short of cooling 1 time, for 13s in all and 13s at most
      """,
  )
}

test "a job that passes on a stale confirmation isn't a handover" with scenarios {
  expect_output(
    "--units 3 --need 1 --turn 2m --for 4m --cut 1@121s+20s",
    """
      1 of 3 units must run, in turns of 2m. All are cooling at the start.
      00:00:17  unit 2 was extra, and stands down
      00:00:17  unit 3 was extra, and stands down
      00:02:01  the network cuts off unit 1
      00:02:01  unit 2 starts, to relieve unit 1
      00:02:21  the network reconnects unit 1
      00:02:23  unit 1 cools on as an extra: unit 2 has its job
      00:02:39  unit 1 was extra, and stands down
      After 4m:
        unit 1 ran for 2m 39s, 1 start
        unit 2 ran for 2m 16s, 2 starts
        unit 3 ran for 17s, 1 start
        1,440 messages: 80 lost, 0 delayed, 0 repeated
        0 handovers
        never short of cooling
      """,
  )
}

test "the unit that was covering takes a silent unit's place before one that's ordered off"
    with scenarios {
  expect_output(
    "--units 5 --need 2 --for 8h --crash 2@1h+1d --end-turn 1@1h20s",
    """
      2 of 5 units must run, in turns of 6h. All are cooling at the start.
      00:00:17  unit 3 was extra, and stands down
      00:00:17  unit 4 was extra, and stands down
      00:00:17  unit 5 was extra, and stands down
      01:00:00  unit 2 crashes
      01:00:00  SHORT: 1 cooling, 2 needed
      01:00:14  unit 3 starts: a running unit is silent
      01:00:14  cooling is restored, after 14s short
      01:00:20  the operator ends unit 1's turn
      01:00:21  unit 4 starts, to relieve unit 1
      01:00:22  HANDOVER: unit 1 is relieved by unit 4, but cools on: a running unit is silent
      01:00:30  unit 3 begins a turn in a silent unit's place
      01:00:46  unit 1 was extra, and stands down
      07:00:22  unit 5 starts, to relieve unit 4
      07:00:23  HANDOVER: unit 4 rests, relieved by unit 5
      07:00:31  unit 1 starts, to relieve unit 3
      07:00:32  HANDOVER: unit 3 rests, relieved by unit 1
      After 8h:
        unit 1 ran for 2h 15s, 2 starts
        unit 2 ran for 1h, 1 start
        unit 3 ran for 6h 35s, 2 starts
        unit 4 ran for 6h 19s, 2 starts
        unit 5 ran for 59m 55s, 2 starts
        475,200 messages: 0 lost, 0 delayed, 0 repeated
        3 handovers
        short of cooling 1 time, for 14s in all and 14s at most
      """,
  )
}

test "a relieved unit takes a silent unit's place if there's no other extra" with scenarios {
  expect_output(
    "--units 3 --need 2 --for 4h --crash 2@2h59m47s+1d",
    """
      2 of 3 units must run, in turns of 6h. All are cooling at the start.
      00:00:17  unit 3 was extra, and stands down
      02:59:47  unit 2 crashes
      02:59:47  SHORT: 1 cooling, 2 needed
      03:00:01  unit 3 starts, to relieve unit 1
      03:00:01  cooling is restored, after 14s short
      03:00:02  HANDOVER: unit 1 is relieved by unit 3, but cools on: a running unit is silent
      03:00:18  unit 1 begins a turn in a silent unit's place
      After 4h:
        unit 1 ran for 4h, 1 start
        unit 2 ran for 2h 59m 47s, 1 start
        unit 3 ran for 1h 16s, 2 starts
        79,174 messages: 0 lost, 0 delayed, 0 repeated
        1 handover
        short of cooling 1 time, for 14s in all and 14s at most
      """,
  )
}

test "an extra that has handed over stays last in line through lost contact" with scenarios {
  expect_output(
    "--units 4 --need 2 --for 3m --crash 2@1m+1h --end-turn 1@73s --cut 1@77s+30s --cut 3@77s+30s",
    """
      2 of 4 units must run, in turns of 6h. All are cooling at the start.
      00:00:17  unit 3 was extra, and stands down
      00:00:17  unit 4 was extra, and stands down
      00:01:00  unit 2 crashes
      00:01:00  SHORT: 1 cooling, 2 needed
      00:01:13  the operator ends unit 1's turn
      00:01:14  unit 3 starts, to relieve unit 1
      00:01:14  cooling is restored, after 14s short
      00:01:15  HANDOVER: unit 1 is relieved by unit 3, but cools on: a running unit is silent
      00:01:15  unit 4 starts: a running unit is silent
      00:01:17  the network cuts off unit 1
      00:01:17  the network cuts off unit 3
      00:01:47  the network reconnects unit 1, unit 3
      00:02:04  unit 4 begins a turn in a silent unit's place
      00:02:20  unit 1 was extra, and stands down
      After 3m:
        unit 1 ran for 2m 20s, 1 start
        unit 2 ran for 1m, 1 start
        unit 3 ran for 2m 3s, 2 starts
        unit 4 ran for 2m 2s, 2 starts
        1,800 messages: 240 lost, 0 delayed, 0 repeated
        1 handover
        short of cooling 1 time, for 14s in all and 14s at most
      """,
  )
}

test "an extra that has handed over is an ordinary one after a crash" with scenarios {
  expect_output(
    "--units 5 --need 2 --for 4m --crash 2@1m+1h --end-turn 1@80s --crash 1@83s+2s",
    """
      2 of 5 units must run, in turns of 6h. All are cooling at the start.
      00:00:17  unit 3 was extra, and stands down
      00:00:17  unit 4 was extra, and stands down
      00:00:17  unit 5 was extra, and stands down
      00:01:00  unit 2 crashes
      00:01:00  SHORT: 1 cooling, 2 needed
      00:01:14  unit 3 starts: a running unit is silent
      00:01:14  cooling is restored, after 14s short
      00:01:20  the operator ends unit 1's turn
      00:01:21  unit 4 starts, to relieve unit 1
      00:01:22  HANDOVER: unit 1 is relieved by unit 4, but cools on: a running unit is silent
      00:01:23  unit 1 crashes
      00:01:25  unit 1 returns, and cools
      00:01:56  unit 1 begins a turn in a silent unit's place
      00:02:12  unit 3 was extra, and stands down
      After 4m:
        unit 1 ran for 3m 58s, 2 starts
        unit 2 ran for 1m, 1 start
        unit 3 ran for 1m 15s, 2 starts
        unit 4 ran for 2m 56s, 2 starts
        unit 5 ran for 17s, 1 start
        4,072 messages: 0 lost, 0 delayed, 0 repeated
        1 handover
        short of cooling 1 time, for 14s in all and 14s at most
      """,
  )
}
