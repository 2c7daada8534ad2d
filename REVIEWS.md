# Reviews

## 2027-01-06, of commit 9f5a7f3
Three bugs, all in who gets to rest. None leaves the room short.

**Tried.** The 16 given cases, odd and huge values of the options, orders that meet cuts, crashes,
`--min-rest`, `--min-run` and each other, heavy loss and delay, a year of 4 units, and five minutes
of 1,000 units with and without cuts (about a minute at most). An outside replay of 20,000 random
runs (6.5 million handovers) checked hours, starts, early marks, shortages, orders, the least rest
and run, and the choice of standby. All that it faulted was the order of the queue, as in 1 and 3.

### Bugs
**1. A unit that gets its duty back can be passed over for relief for as long as another is down.**

    --units 5 --need 3 --turn 1h --min-rest 45m --for 7d --crash 5@50m+5m --crash 1@55m+7d

- Right: unit 5's turn ends at 01:45:21, and it has waited longest by 03:00:30, so unit 4 should
  relieve it then. NOTES.md says "Whoever has waited longest goes first", and SPEC.md wants even
  wear. Without the first crash, units 2 to 5 each run for 125 to 126 hours.
- Seen: unit 1 takes over for unit 5, and crashes as unit 5 returns. Unit 5 is then never relieved,
  while units 2 to 4 hand over 222 times among themselves. It runs for 167h, and they for about
  112h each. An order doesn't help (`--end-turn 5@1h`). The same happens if unit 1 crashes at
  54m45s, or with `--cut` in place of both crashes.

**2. A unit that's ordered off just after another falls silent runs a whole new turn.**

    --units 5 --need 2 --for 8h --crash 2@1h+1d --end-turn 1@1h20s

- Right: unit 1 rests within a minute or so, since unit 3 already covers for unit 2 and unit 4
  relieves unit 1. The ticket says that "the old unit becomes an ordinary standby" and "An order
  never lengthens a turn". NOTES.md lets it cool on as an extra, but also says "Only as many cover
  as are missing".
- Seen: unit 1 cools on, "begins a turn in a silent unit's place" at 01:00:38, and unit 3, which had
  run for about a minute, stands down. Unit 1 doesn't stop until 07:00:40. Without the order it
  rests at 03:00:02, so the order keeps it running four hours longer.
- Any order from 12 to 27 seconds after the crash does this, and a longer `--timeout` allows more:
  `--timeout 5m --cut 2@1h+1d --end-turn 1@1h7m`. A turn that ends by itself is doubled in the same
  way: `--units 5 --need 2 --for 8h --crash 2@2h59m47s+1d`.

**3. A unit that has waited one second longer loses its place to a lower number.**

    --units 3 --need 2 --min-rest 30m --for 70m --end-turn 2@10m --end-turn 1@10m1s

- Right: unit 2 rests first, at 00:30:20. Its wait counts from its order, the longest wait goes
  first, and there are no faults. With the second order at 10m2s, it does.
- Seen: unit 1 rests at 00:30:20, and unit 2 runs on until 01:00:23.

### For the owner to decide
README.md or NOTES.md allows each of these, but they could hurt.
- **Nobody covers for a controller that keeps crashing.** If it's down for 12 seconds in every 13,
  it's never silent for a timeout. Here the room has no cooling for 9m 12s out of ten minutes, while
  two standbys rest. Should a unit that keeps restarting lose its duty?

      --units 3 --need 1 --for 11m $(for t in $(seq 60 13 650); do echo --crash 1@${t}s+12s; done)

- **Units rest on the word of one that has crashed, and that makes the room short.** With
  `--units 3 --need 1 --for 20m --timeout 5m --crash 1@1m+1h`, both extras stand down four minutes
  after the crash, and nothing cools for 57s. Should standing down take more recent word? A
  replacement that crashes with its confirmation on the way costs 14s, which nobody could prevent:
  `--units 3 --need 1 --turn 10m --for 11m --crash 2@10m2s+1h`.
- **`--min-run` can hold up an order for a long time, and the report doesn't say why.** With
  `--units 3 --need 1 --turn 2h --for 3h --min-run 1h --crash 1@100m+5s --end-turn 1@101m`, the
  handover takes 59 minutes, where the ticket says two seconds. This is open in NOTES.md.
- **An order may stop a unit for just two seconds.** With `--units 3 --need 2 --end-turn 1,2@10m`,
  unit 1 rests at 00:10:02 and starts at 00:10:04, to relieve unit 2. That follows the ticket, but
  could surprise someone who stopped it to inspect it.
