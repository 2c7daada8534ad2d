# Reviews
Each review describes the commit that it names. Bugs 1 to 4 have since been fixed, and a controller
that keeps crashing is now covered for. The owner kept the other points, as README.md's limits.

## 2027-01-06, of commit 9f5a7f3
Three bugs, all in who gets to rest. None leaves the room short.

**Tried.** The 16 given cases, odd and huge values of the options, orders that meet cuts, crashes,
`--min-rest`, `--min-run` and each other, heavy loss and delay, a year of 4 units, and five minutes
of 1,000 units with and without cuts (about a minute at most). An outside replay of 20,000 random
runs (6.5 million handovers) checked hours, starts, early marks, shortages, orders, the least rest
and run, and the choice of standby. All that it faulted was the order of the queue, as in 1 and 3.

### Bugs
**1. A unit that gets its duty back can be passed over for relief for as long as another is down.**

    --units 5 --need 3 --turn 1h --min-rest 45m --for 7d --crash 5@50m+5m --crash 1@55m+7d

- Right: unit 5's turn ends at 01:45:21, and it has waited longest by 03:00:30, so unit 4 should
  relieve it then. NOTES.md says "Whoever has waited longest goes first", and SPEC.md wants even
  wear. Without the first crash, units 2 to 5 each run for 125 to 126 hours.
- Seen: unit 1 takes over for unit 5, and crashes as unit 5 returns. Unit 5 is then never relieved,
  while units 2 to 4 hand over 222 times among themselves. It runs for 167h, and they for about
  112h each. An order doesn't help (`--end-turn 5@1h`). The same happens if unit 1 crashes at
  54m45s, or with `--cut` in place of both crashes.

**2. A unit that's ordered off just after another falls silent runs a whole new turn.**

    --units 5 --need 2 --for 8h --crash 2@1h+1d --end-turn 1@1h20s

- Right: unit 1 rests within a minute or so, since unit 3 already covers for unit 2 and unit 4
  relieves unit 1. The ticket says that "the old unit becomes an ordinary standby" and "An order
  never lengthens a turn". NOTES.md lets it cool on as an extra, but also says "Only as many cover
  as are missing".
- Seen: unit 1 cools on, "begins a turn in a silent unit's place" at 01:00:38, and unit 3, which had
  run for about a minute, stands down. Unit 1 doesn't stop until 07:00:40. Without the order it
  rests at 03:00:02, so the order keeps it running four hours longer.
- Any order from 12 to 27 seconds after the crash does this, and a longer `--timeout` allows more:
  `--timeout 5m --cut 2@1h+1d --end-turn 1@1h7m`. A turn that ends by itself is doubled in the same
  way: `--units 5 --need 2 --for 8h --crash 2@2h59m47s+1d`.

**3. A unit that has waited one second longer loses its place to a lower number.**

    --units 3 --need 2 --min-rest 30m --for 70m --end-turn 2@10m --end-turn 1@10m1s

- Right: unit 2 rests first, at 00:30:20. Its wait counts from its order, the longest wait goes
  first, and there are no faults. With the second order at 10m2s, it does.
- Seen: unit 1 rests at 00:30:20, and unit 2 runs on until 01:00:23.

### For the owner to decide
README.md or NOTES.md allows each of these, but they could hurt.
- **Nobody covers for a controller that keeps crashing.** If it's down for 12 seconds in every 13,
  it's never silent for a timeout. Here the room has no cooling for 9m 12s out of ten minutes, while
  two standbys rest. Should a unit that keeps restarting lose its duty?

      --units 3 --need 1 --for 11m $(for t in $(seq 60 13 650); do echo --crash 1@${t}s+12s; done)

- **Units rest on the word of one that has crashed, and that makes the room short.** With
  `--units 3 --need 1 --for 20m --timeout 5m --crash 1@1m+1h`, both extras stand down four minutes
  after the crash, and nothing cools for 57s. Should standing down take more recent word? A
  replacement that crashes with its confirmation on the way costs 14s, which nobody could prevent:
  `--units 3 --need 1 --turn 10m --for 11m --crash 2@10m2s+1h`.
- **`--min-run` can hold up an order for a long time, and the report doesn't say why.** With
  `--units 3 --need 1 --turn 2h --for 3h --min-run 1h --crash 1@100m+5s --end-turn 1@101m`, the
  handover takes 59 minutes, where the ticket says two seconds. This is open in NOTES.md.
- **An order may stop a unit for just two seconds.** With `--units 3 --need 2 --end-turn 1,2@10m`,
  unit 1 rests at 00:10:02 and starts at 00:10:04, to relieve unit 2. That follows the ticket, but
  could surprise someone who stopped it to inspect it.

## 2027-01-06, a second review, of commit a2dea54
One bug, which doesn't leave the room short. The three above are still open.

**Tried,** since the first review didn't:
- Wear over days, in 2,500 runs, and the queue after an outage late in a run, in 1,800. Also a month
  of heavy loss or delay, a cut or crash that keeps recurring, and rooms of two units.
- 20,000 runs with no faults, but short timeouts and crowds of orders. None had a stale
  confirmation, a false silence, an early start or a unit cooling on for its promise.
- 40,000 runs with up to three crashes or cuts close together. No standby rested through a shortage
  for more than 27s after the latest crash, and the extras stood down afterward.
- 20,000 orders close to an outage, which showed bug 2 above and no other.
- 3,000 runs with faults, each the same as before `--end-turn` was added (616fa76). Their events
  didn't change with a shorter `--for`, with repeats that aren't delayed, or with an order that
  finds no turn.
- 1,000 units cut in half for five minutes, and a year with 1,095 crashes or orders (40s at most).

### Bugs
**4. A unit that takes over just after its own restart can be passed over for relief for days.**

    --units 5 --need 3 --turn 1h --min-rest 45m --for 7d --crash 1@22h+7d --crash 5@22h+5s

- Right: two controllers crash together, and only the standby, unit 5, comes back. It takes over for
  unit 1 at 22:00:36, so its turn ends at 23:00:36. Unit 4 should relieve it at 24:01:16, ahead of
  unit 2, whose turn ended at 23:31:10. NOTES.md says "Whoever has waited longest goes first".
  Without the five-second crash, units 2 to 5 each run for about 122 or 123 hours.
- Seen: unit 4 relieves unit 2, and unit 5 never rests in the six days that are left, through 192
  handovers. It runs for 159h, and the others for about 111h each. An order doesn't help
  (`--end-turn 5@30h`), and it's the same if unit 1 is cut off instead of crashing.
- The harm is that of bug 1, but here no unit gets its duty back, so try a fix on both. It happened
  in 30 of 600 such pairs of crashes with a `--min-rest` of 30m or 45m, and in none of 600 single
  crashes.

### For the owner to decide
The tickets, README.md or NOTES.md allow each of these, but they could hurt.
- **On a lossy network, `--min-rest` can all but stop the rotation, and save few starts.** With
  `--for 7d --loss 60 --min-rest 1h`, false silences keep restarting the standbys, so they're hardly
  ever rested. There are 7 handovers, the units run for 158h, 160h, 23h and 6h, and unit 4 starts
  1,252 times. Without the option there are 55, each runs for about 87h, and none starts more than
  722 times. Should there be a limit on waiting for a rested standby?
- **A long `--min-rest` can make wear uneven with no faults at all.** With
  `--units 5 --need 3 --min-rest 6h --for 90d`, three units run for 1,440h and two for 1,080h, and
  the gap keeps growing. A separate model of the ticket's rules gives the same shares. At 4h, wear
  is even. Should so long a rest be refused, or warned of?
- **Two standbys that are cut off together take the jobs of healthy units.** With
  `--units 6 --for 2h --cut 5,6@1h+35s`, units 1 and 2 lose their turns when the cut ends. If that
  recurs, as behind a bad switch, the pair wears twice as fast: 84h against 42h here, with no
  handover in a week. Should a unit that never stopped keep its duty?

      --units 6 --for 7d $(for t in $(seq 1 4 167); do echo --cut 5,6@${t}h+1m; done)

- **A unit that has just restarted can hand over, and then rest through a shortage.** Here unit 1
  rests at 00:30:32, and the room is short for another 4m 59s, though unit 2 has been down since
  00:26:00. Without the restart that takes 57s. Should a restarted unit hear from every slot before
  it rests?

      --units 3 --need 2 --turn 1h --for 50m --timeout 5m --crash 2@26m+1h --crash 1@29m+90s

- **In a room of two, the unit that covered gets the next turn as well.** With
  `--units 2 --need 1 --for 32h --crash 1@1h+1d`, unit 2 covers for a day, stops for two seconds,
  and starts for six more hours, to relieve a unit that has been back for 19s.
- **A unit can be reported as reconnected while it reaches nobody.** With
  `--units 2 --need 1 --for 2h --cut 1@1m+1h --cut 2@2m+1m`, the report says "the network reconnects
  unit 2" at 00:03:00, 58 minutes before any message gets through.
