# Cooling unit duty rotation

Several cooling units share a server room, and take turns running so that they wear evenly. Each has
its own controller, and the controllers settle among themselves who runs and who rests. This program
has the rules that each controller follows, and a command that tries them on a simulated network,
where messages are lost, delayed and repeated, and controllers crash. A run reports every handover
from one unit to another, and any time that the room was short of cooling.

## Running it
A unit is *on duty* while it takes its turn, and on *standby* while it rests. An *extra* is a unit
that cools without a turn, as a precaution, until it hears that it isn't needed and *stands down*.
A unit stops while its controller is down.

Build the command with `stet release -o out/cooling`. In this example, one of three units must run,
in turns of ten minutes. Unit 1 crashes after two minutes, for three, and later unit 3 is cut off
from the others for one:

    $ out/cooling --units 3 --need 1 --turn 10m --for 15m --crash 1@2m+3m --cut 3@7m+1m
    1 of 3 units must run, in turns of 10m. All are cooling at the start.
    00:00:17  unit 2 was extra, and stands down
    00:00:17  unit 3 was extra, and stands down
    00:02:00  unit 1 crashes
    00:02:00  SHORT: 0 cooling, 1 needed
    00:02:14  unit 2 starts: a running unit is silent
    00:02:14  cooling is restored, after 14s short
    00:02:30  unit 2 begins a turn in a silent unit's place
    00:05:00  unit 1 returns, and cools
    00:05:02  unit 1 cools on as an extra: unit 2 has its job
    00:05:18  unit 1 was extra, and stands down
    00:07:00  the network cuts off unit 3
    00:07:14  unit 3 starts: it has lost contact with its peers
    00:08:00  the network reconnects unit 3
    00:08:17  unit 3 was extra, and stands down
    00:12:31  unit 3 starts, to relieve unit 2
    00:12:32  HANDOVER: unit 2 rests, relieved by unit 3
    After 15m:
      unit 1 ran for 2m 18s, 2 starts
      unit 2 ran for 10m 35s, 2 starts
      unit 3 ran for 3m 49s, 3 starts
      5,040 messages: 240 lost, 0 delayed, 0 repeated
      1 handover
      short of cooling 1 time, for 14s in all and 14s at most

The same options always give the same run, and `--help` lists them all. This one runs a day with
random faults, which the seed chooses:

    out/cooling --loss 20 --repeat 10 --delay 3s --crash-every 4h --cut-every 4h --seed 7

Starting often ruins a compressor, and two options guard against it. Both are 0s by default.
- With `--min-rest 5m`, a standby relieves nobody until it has been off that long, and is *rested*.
  Cooling comes first, so a unit that loses contact, has to cover for another or returns from a
  crash still starts at once. If it wasn't rested, the report marks that start as `EARLY`.
- With `--min-run 10m`, a unit doesn't rest until that long after its latest start. That's its
  *least run*, and it can't be longer than `--turn`.

The operator can give an *order* to end a turn early, as in `--end-turn 2@3h` or
`--end-turn 1,2@3h`. Each unit is then relieved as usual, so those two options still apply. A unit
that's on standby, extra or down has no turn to end.

## How it works
- **Contact.** Every second, each controller tells each of the others, its *peers*, what it's doing,
  and echoes that peer's latest timestamp. A peer is *in contact* while it has echoed a timestamp
  from within the last `--timeout`, and is otherwise *silent*. So the clocks needn't agree.
- **Duties.** The room has one *slot* for each unit that must run. A unit on duty holds one slot,
  and gives it up only on hearing of a newer holder.
- **Handovers.** Once its turn and its least run are over, a unit waits for the least worn standby
  to say that it's rested, and asks it for relief. Unless another unit has waited longer, that
  standby starts, takes the slot and confirms the request. The first unit then rests, or cools on as
  an extra if another running unit is silent.
- **Promises.** A replacement *promises* to cool for a timeout, or until it hears that the request
  is closed, since the old unit may rest on its confirmation until then. If an order gets it
  relieved sooner, it cools on as an extra.
- **Silence.** A standby starts as an extra if all its peers are silent, or if a running unit is and
  it's next in line to cover. After the extras come the rested standbys and then the others, less
  worn first. An extra takes over a slot that stays silent, or stands down once it has had its least
  run and every slot has been heard from for a timeout. Extras take over lowest number first, but
  those that are cooling on after a handover come after the others, which are called *ordinary*.
- **Repeated crashes.** A unit that returns from a crash at most ten timeouts after its previous
  return is *unsteady* for the next ten. It cools but sends no messages, so its peers cover for it.

## What's proved, and what's only tested
These promises of SPEC.md are proved for any number of units, however messages are lost, delayed or
repeated, and whenever controllers crash or the operator ends a turn.
- **A unit rests only after its replacement confirms that it's running.** The replacement then
  really is running, unless it has crashed. An extra rests only on word from as many running units
  as the room needs.
- **A stale confirmation never counts.** It has to answer the latest request, within a timeout.
- **One replacement never relieves two units.** It has to rest before it can start for another.
- **A unit that loses contact with all its peers cools,** unless its controller is down.
- **When a turn ends, the unit asks the standby in contact that reported the fewest running hours.**
  It does so once it's steady and has had its least run, and that standby says it's rested. That the
  unit then gets its rest, and that wear is even, is only tested.
- **The total time short counts every second that the room is short,** and no other. That the
  printed report shows every handover and shortage is only tested.

It's also proved that the room is never short by more units than have a controller down, that no
unit relieves another before it's rested or rests before its least run is over, that an unsteady
unit cools while its controller is up, and that an order never lengthens a turn. The claims in the
code have the fine print, and `stet prove --list-claims` lists them.

Only tests show how soon a crashed or unsteady unit is covered for, and that the longest wait goes
first. The options and the simulated network are only tested too. So are clocks that disagree, since
the proofs about the whole cluster assume one clock. No proof rules out a panic, as on overflow.

## Limits
- A running unit's crash leaves the room short until it returns or its silence is noticed. That goes
  for the first two crashes of a unit that keeps crashing. Crashes that are further apart, with over
  ten timeouts between returns, each still leave the room short.
- What a peer in contact last said may be a timeout old, so a unit may stand down or hand over on
  the word of one that has since crashed, and leave the room short.
- A unit that has just restarted takes a timeout to notice a silent one, so it can hand over and
  then rest through a shortage.
- `--min-run` can hold up an order for a whole least run, and the report doesn't say why.
- An order may stop a unit for just two seconds, since it can then be asked to relieve another.
- On a very lossy network, false silences keep starting the standbys, so `--min-rest` can all but
  stop the rotation, and save few starts.
- A `--min-rest` that's about as long as a turn can make wear uneven, even with no faults.
- Standbys that are cut off together for over two timeouts take the jobs of healthy units, and wear
  faster if that recurs.
- In a room of two, the unit that covered can get the next turn as well, to relieve one that has
  only just come back.
- A unit is reported as reconnected when the last cut that names it ends, even if other cuts leave
  it nobody to reach.
- While messages are lost or delayed, a unit can be relieved before one that has waited longer.
- Time and memory grow with the square of `--units`, which may be up to 1000. A year of 4 units
  takes about 13 seconds, and five minutes of 1,000 units take about 30 seconds and 250 MB.

## Working on it
The rules are in src/controller.stet, src/peers.stet, src/queue.stet and src/protocol.stet, which
don't depend on the simulator. src/claims/ says exactly what a controller must do, and src/proofs/
says why a whole cluster keeps its promises. NOTES.md has the decisions that the spec left open.

Each module's tests are in it or beside it. src/runs/ has whole runs by subject, and src/audit.tests
judges clusters from outside, through random trouble. To check a change, run `stet prove --thorough`
and then `stet test --thorough --scripts`.
