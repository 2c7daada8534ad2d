// Whole runs in which several units wait for relief at once.
import server/scenarios
import ../main { expect_output, output_of }

fn expect_first_handover(arguments: Str, expected: Str) {
  expect output_of(arguments).lines().first_where(line => line.contains("HANDOVER")) == expected
}

test "a wait that's longer by one second goes first" with scenarios {
  expect_output(
    "--units 3 --need 2 --min-rest 30m --for 70m --end-turn 2@10m --end-turn 1@10m1s",
    """
      2 of 3 units must run, in turns of 6h. All are cooling at the start.
      00:00:17  unit 3 was extra, and stands down
      00:10:00  the operator ends unit 2's turn
      00:10:01  the operator ends unit 1's turn
      00:30:19  unit 3 starts, to relieve unit 2
      00:30:20  HANDOVER: unit 2 rests, relieved by unit 3
      01:00:22  unit 2 starts, to relieve unit 1
      01:00:23  HANDOVER: unit 1 rests, relieved by unit 2
      After 1h 10m:
        unit 1 ran for 1h 23s, 1 start
        unit 2 ran for 39m 58s, 2 starts
        unit 3 ran for 39m 58s, 2 starts
        25,200 messages: 0 lost, 0 delayed, 0 repeated
        2 handovers
        never short of cooling
      """,
  )
}

test "of two equal waits, the lowest number goes first" with scenarios {
  expect_first_handover(
    "--units 3 --need 2 --min-rest 3m --for 4m --end-turn 1,2@1m",
    "00:03:20  HANDOVER: unit 1 rests, relieved by unit 3",
  )
}

test "a longer wait goes first from the second that its least run is complete" with scenarios {
  expect_first_handover(
    "--units 3 --need 2 --min-run 1m --for 4m --crash 2@115s+5s --end-turn 2@130s --end-turn 1@3m",
    "00:03:02  HANDOVER: unit 2 rests, relieved by unit 3",
  )
}

test "an order to a unit whose turn is over keeps its place in the queue" with scenarios {
  expect_output(
    "--units 3 --need 2 --turn 10m --for 13m --crash 3@1m+11m --end-turn 1@11m",
    """
      2 of 3 units must run, in turns of 10m. All are cooling at the start.
      00:00:17  unit 3 was extra, and stands down
      00:01:00  unit 3 crashes
      00:11:00  the operator ends unit 1's turn
      00:12:00  unit 3 returns, and cools
      00:12:17  unit 3 was extra, and stands down
      00:12:19  unit 3 starts, to relieve unit 1
      00:12:20  HANDOVER: unit 1 rests, relieved by unit 3
      00:12:22  unit 1 starts, to relieve unit 2
      00:12:23  HANDOVER: unit 2 rests, relieved by unit 1
      After 13m:
        unit 1 ran for 12m 58s, 2 starts
        unit 2 ran for 12m 23s, 1 start
        unit 3 ran for 1m 15s, 3 starts
        3,360 messages: 0 lost, 0 delayed, 0 repeated
        2 handovers
        never short of cooling
      """,
  )
}

test "a unit that gets its duty back keeps its place in the queue" with scenarios {
  expect_output(
    "--units 5 --need 3 --turn 1h --min-rest 45m --for 7h --crash 5@50m+5m --crash 1@55m+7d",
    """
      3 of 5 units must run, in turns of 1h. All are cooling at the start.
      00:00:17  unit 4 was extra, and stands down
      00:00:17  unit 5 was extra, and stands down
      00:45:19  unit 4 starts, to relieve unit 1
      00:45:20  HANDOVER: unit 1 rests, relieved by unit 4
      00:45:21  unit 5 starts, to relieve unit 2
      00:45:22  HANDOVER: unit 2 rests, relieved by unit 5
      00:50:00  unit 5 crashes
      00:50:00  SHORT: 2 cooling, 3 needed
      00:50:14  unit 1 starts: a running unit is silent (EARLY: off for 4m 54s)
      00:50:14  cooling is restored, after 14s short
      00:50:30  unit 1 begins a turn in a silent unit's place
      00:55:00  unit 1 crashes
      00:55:00  unit 5 returns, and cools (EARLY: off for 5m)
      01:30:24  unit 2 starts, to relieve unit 3
      01:30:25  HANDOVER: unit 3 rests, relieved by unit 2
      02:15:27  unit 3 starts, to relieve unit 4
      02:15:28  HANDOVER: unit 4 rests, relieved by unit 3
      03:00:30  unit 4 starts, to relieve unit 5
      03:00:31  HANDOVER: unit 5 rests, relieved by unit 4
      03:45:33  unit 5 starts, to relieve unit 2
      03:45:34  HANDOVER: unit 2 rests, relieved by unit 5
      04:30:36  unit 2 starts, to relieve unit 3
      04:30:37  HANDOVER: unit 3 rests, relieved by unit 2
      05:15:39  unit 3 starts, to relieve unit 4
      05:15:40  HANDOVER: unit 4 rests, relieved by unit 3
      06:00:42  unit 4 starts, to relieve unit 5
      06:00:43  HANDOVER: unit 5 rests, relieved by unit 4
      06:45:45  unit 5 starts, to relieve unit 2
      06:45:46  HANDOVER: unit 2 rests, relieved by unit 5
      After 7h:
        unit 1 ran for 50m 6s, 2 starts, 1 early
        unit 2 ran for 5h 15m 42s, 3 starts
        unit 3 ran for 5h 29m 56s, 3 starts
        unit 4 ran for 4h 44m 54s, 4 starts
        unit 5 ran for 4h 39m 52s, 5 starts, 1 early
        415,200 messages: 0 lost, 0 delayed, 0 repeated
        10 handovers
        short of cooling 1 time, for 14s in all and 14s at most
      """,
  )
}
