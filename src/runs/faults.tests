// Whole runs with lost, delayed and repeated messages, and with random outages.
import server/scenarios
import ../main { expect_output, output_of }

test "when every message is lost, every unit cools" with scenarios {
  expect_output(
    "--units 2 --need 1 --turn 1m --for 10m --loss 100",
    """
      1 of 2 units must run, in turns of 1m. All are cooling at the start.
      After 10m:
        unit 1 ran for 10m, 1 start
        unit 2 ran for 10m, 1 start
        1,200 messages: 1,200 lost, 0 delayed, 0 repeated
        0 handovers
        never short of cooling
      """,
  )
}

test "when every message comes twice, a handover still happens once" with scenarios {
  expect_output(
    "--units 2 --need 1 --turn 1m --for 100s --repeat 100",
    """
      1 of 2 units must run, in turns of 1m. All are cooling at the start.
      00:00:17  unit 2 was extra, and stands down
      00:01:01  unit 2 starts, to relieve unit 1
      00:01:02  HANDOVER: unit 1 rests, relieved by unit 2
      After 1m 40s:
        unit 1 ran for 1m 2s, 1 start
        unit 2 ran for 56s, 2 starts
        200 messages: 0 lost, 0 delayed, 200 repeated
        1 handover
        never short of cooling
      """,
  )
}

test "when every message is too late, every unit cools" with scenarios {
  expect_output(
    "--units 2 --need 1 --turn 1m --for 100s --delay 1h",
    """
      1 of 2 units must run, in turns of 1m. All are cooling at the start.
      After 1m 40s:
        unit 1 ran for 1m 40s, 1 start
        unit 2 ran for 1m 40s, 1 start
        200 messages: 0 lost, 200 delayed, 0 repeated
        0 handovers
        never short of cooling
      """,
  )
}

test "random crashes and cuts are reported" with scenarios {
  report = output_of("--for 30m --crash-every 3m --cut-every 3m --outage 1m")
  for words in ["crashes", "returns", "cuts off", "reconnects"] { expect report.contains(words) }
}

test "the seed decides the run" with scenarios {
  arguments = "--turn 2m --for 10m --loss 30 --repeat 20 --delay 4s --seed"
  first = output_of("{arguments} 1")
  expect first.contains("HANDOVER")
  expect output_of("{arguments} 1") == first
  expect output_of("{arguments} 2") != first
}

test "the seed decides the outages too" with scenarios {
  arguments = "--for 10m --crash-every 1m --outage 1m --seed"
  expect output_of("{arguments} 1") != output_of("{arguments} 2")
}

test "a seed always gives the same losses, delays and repeats" with scenarios {
  expect_output(
    "--units 3 --need 1 --turn 2m --for 7m --loss 30 --repeat 20 --delay 3s --seed 7",
    """
      1 of 3 units must run, in turns of 2m. All are cooling at the start.
      00:00:17  unit 3 was extra, and stands down
      00:00:21  unit 2 was extra, and stands down
      00:02:04  unit 3 starts, to relieve unit 1
      00:02:07  HANDOVER: unit 1 rests, relieved by unit 3
      00:04:05  unit 2 starts, to relieve unit 3
      00:04:06  HANDOVER: unit 3 rests, relieved by unit 2
      00:06:10  unit 1 starts, to relieve unit 2
      00:06:12  HANDOVER: unit 2 rests, relieved by unit 1
      After 7m:
        unit 1 ran for 2m 57s, 2 starts
        unit 2 ran for 2m 28s, 2 starts
        unit 3 ran for 2m 19s, 2 starts
        2,520 messages: 772 lost, 1,333 delayed, 350 repeated
        3 handovers
        never short of cooling
      """,
  )
}

test "a seed always gives the same crashes and cuts" with scenarios {
  expect_output(
    "--units 4 --need 2 --turn 5m --min-rest 1m --min-run 30s --for 15m --loss 10 --delay 2s "
      + "--crash-every 4m --cut-every 6m --outage 1m --end-turn 1,2@7m --seed 5",
    """
      2 of 4 units must run, in turns of 5m. All are cooling at the start.
      00:00:30  unit 3 was extra, and stands down
      00:00:30  unit 4 was extra, and stands down
      00:00:37  unit 1 crashes
      00:00:37  SHORT: 1 cooling, 2 needed
      00:00:51  unit 3 starts: a running unit is silent (EARLY: off for 21s)
      00:00:51  cooling is restored, after 14s short
      00:01:04  unit 1 returns, and cools (EARLY: off for 27s)
      00:01:21  unit 3 was extra, and stands down
      00:01:32  unit 4 crashes
      00:02:06  unit 4 returns, and cools
      00:02:33  unit 3 starts, to relieve unit 1
      00:02:36  HANDOVER: unit 1 rests, relieved by unit 3
      00:02:36  unit 4 was extra, and stands down
      00:04:36  the network cuts off unit 1
      00:04:48  unit 1 starts: a running unit is silent
      00:05:01  unit 4 starts, to relieve unit 2
      00:05:04  HANDOVER: unit 2 rests, relieved by unit 4
      00:05:15  the network reconnects unit 1
      00:05:34  unit 1 was extra, and stands down
      00:06:57  unit 3 crashes
      00:06:57  SHORT: 1 cooling, 2 needed
      00:07:00  the operator finds unit 1 with no turn to end
      00:07:00  the operator finds unit 2 with no turn to end
      00:07:09  unit 1 starts: a running unit is silent
      00:07:09  cooling is restored, after 12s short
      00:07:10  unit 3 returns, and cools (EARLY: off for 13s)
      00:07:39  unit 1 was extra, and stands down
      00:07:43  unit 2 starts, to relieve unit 3
      00:07:46  HANDOVER: unit 3 rests, relieved by unit 2
      00:08:01  unit 3 crashes
      00:08:34  unit 3 returns, and cools in silence: it keeps crashing (EARLY: off for 48s)
      00:10:02  unit 1 starts, to relieve unit 4
      00:10:03  HANDOVER: unit 4 rests, relieved by unit 1
      00:10:54  unit 3 crashes
      00:11:01  unit 2 crashes
      00:11:01  SHORT: 1 cooling, 2 needed
      00:11:12  unit 4 starts: a running unit is silent
      00:11:12  cooling is restored, after 11s short
      00:11:14  unit 2 returns, and cools (EARLY: off for 13s)
      00:11:42  unit 4 was extra, and stands down
      00:12:05  unit 3 returns, and cools
      00:12:23  the network cuts off unit 2
      00:12:35  unit 3 was extra, and stands down
      00:12:36  the network cuts off unit 2, unit 4
      00:12:36  unit 4 starts: a running unit is silent (EARLY: off for 54s)
      00:12:47  the network reconnects unit 4
      00:12:52  unit 4 begins a turn in a silent unit's place
      00:13:18  the network reconnects unit 2
      00:13:21  unit 2 cools on as an extra: unit 4 has its job
      00:13:37  unit 2 was extra, and stands down
      After 15m:
        unit 1 ran for 8m 23s, 5 starts, 1 early
        unit 2 ran for 10m 45s, 3 starts, 1 early
        unit 3 ran for 8m 50s, 6 starts, 3 early
        unit 4 ran for 8m 56s, 5 starts, 1 early
        9,807 messages: 1,516 lost, 5,505 delayed, 0 repeated
        4 handovers
        short of cooling 3 times, for 37s in all and 14s at most
      """,
  )
}
