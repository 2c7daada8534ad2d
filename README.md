# Cooling unit duty rotation

Several cooling units share a server room, and their controllers settle among themselves who runs
and who rests. This is the set of rules that each controller follows, and a command that runs them
on a simulated network. It reports every handover, and any time that the room was short of cooling.

## Running it

    stet release -o out/cooling
    out/cooling --units 4 --need 2 --turn 6h --for 7d
    out/cooling --loss 20 --repeat 10 --delay 3s --crash-every 4h --cut-every 4h --seed 7

The same options always give the same run, and `--help` lists them all. Outages can be scripted too.
Here unit 1 crashes after two minutes, for three, and later unit 3 is cut off for one:

    $ out/cooling --units 3 --need 1 --turn 10m --for 15m --crash 1@2m+3m --cut 3@7m+1m
    1 of 3 units must run, in turns of 10m. All are cooling at the start.
    00:00:17  unit 2 was extra, and stands down
    00:00:17  unit 3 was extra, and stands down
    00:02:00  unit 1 crashes
    00:02:00  SHORT: 0 cooling, 1 needed
    00:02:14  unit 2 starts: a running unit is silent
    00:02:14  cooling is restored, after 14s short
    00:02:30  unit 2 begins a turn in a silent unit's place
    00:05:00  unit 1 returns, and cools
    00:05:02  unit 1 cools on as an extra: unit 2 has its job
    00:05:18  unit 1 was extra, and stands down
    00:07:00  the network cuts off unit 3
    00:07:14  unit 3 starts: it has lost contact with its peers
    00:08:00  the network reconnects unit 3
    00:08:17  unit 3 was extra, and stands down
    00:12:31  unit 3 starts, to relieve unit 2
    00:12:32  HANDOVER: unit 2 rests, relieved by unit 3
    After 15m:
      unit 1 ran for 2m 18s, 2 starts
      unit 2 ran for 10m 35s, 2 starts
      unit 3 ran for 3m 49s, 3 starts
      5,040 messages: 240 lost, 0 delayed, 0 repeated
      1 handover
      short of cooling 1 time, for 14s in all and 14s at most

Starting often ruins a compressor, and two options guard against it. Both are 0s by default.
- `--min-rest 5m`: a standby relieves nobody until it has been off that long, and is *rested*.
- `--min-run 10m`: a unit doesn't go to rest until that long after its latest start, its *least
  run*. It can't be longer than `--turn`.

Cooling comes first, so a unit that loses contact, is next in line to cover or returns from a crash
starts at once. If it wasn't rested, its line is marked, and the summary counts the start as early:

    00:12:14  unit 1 starts: a running unit is silent (EARLY: off for 2m 12s)
    ...
      unit 1 ran for 1h 10m 15s, 2 starts, 1 early

To force a changeover, `--end-turn 2@3h` or `--end-turn 1,2@3h` ends those units' turns at that
second. It can be repeated. Each unit is then relieved as usual, so `--min-rest` and `--min-run`
still apply. One that's on standby, extra or down has no turn to end:

    00:05:00  the operator ends unit 2's turn
    00:05:00  the operator finds unit 4 with no turn to end
    00:05:01  unit 3 starts, to relieve unit 2
    00:05:02  HANDOVER: unit 2 rests, relieved by unit 3

A unit that returns from a crash at most ten timeouts after its previous return is *unsteady* for
the next ten. It cools, but sends no messages, so its peers cover for it as for any silent unit:

    00:01:25  unit 1 returns, and cools in silence: it keeps crashing

Time and memory grow with the square of `--units`, which may be up to 1000. A year of 4 units takes
about 13 seconds, and five minutes of 1,000 units take about 30 seconds and 250 MB.

## How it works
- **Contact.** Every second, each steady controller tells each peer its state, and echoes that
  peer's latest timestamp. A message counts only if it echoes a timestamp from within the last
  `--timeout`, so clocks needn't agree.
- **Duties.** The room has one slot for each unit that must run. A unit holds a *duty* in one slot,
  and gives it up only on hearing of a newer duty in that slot.
- **Handover.** Once its turn and its least run are over, a unit waits for the least worn standby to
  say that it's rested, and asks it. Unless another unit has waited longer, that one starts, takes a
  newer duty and confirms that one request. Only then does the first unit rest.
- **Promises.** A replacement *promises* to cool for a timeout, or until it hears that the request
  is closed, since the old unit may rest on its confirmation until then. If an order gets it
  relieved sooner, the handover's line says so, and it cools on as an extra.
- **Silence.** A standby unit starts as an *extra* if all its peers are silent, or if a running unit
  is and it's next in line: after extras come rested standbys and then the others, less worn first.
  An extra takes over a slot that stays silent, or stands down once it has had its least run and
  every slot has been heard from for a timeout. Extras take over lowest number first, but those that
  are cooling on after a handover come after the *ordinary* ones.

The rules are in src/controller.stet, src/peers.stet and src/protocol.stet, which don't depend on
the simulator. NOTES.md has the decisions that the spec left open.

## Limits
- A running unit's crash leaves the room short until it returns or its silence is noticed. That goes
  for the first two crashes of a unit that keeps crashing. Crashes that are further apart, with over
  ten timeouts between returns, each still leave the room short.
- What a peer in contact last said may be a timeout old, so a unit may stand down or hand over on
  the word of one that has since crashed, and leave the room short.
- A unit that has just restarted takes a timeout to notice a silent one, so it can hand over and
  then rest through a shortage.
- `--min-run` can hold up an order for a whole least run, and the report doesn't say why.
- An order may stop a unit for just two seconds, since it can then be asked to relieve another.
- On a very lossy network, false silences keep starting the standbys, so `--min-rest` can all but
  stop the rotation, and save few starts.
- A `--min-rest` that's about as long as a turn can make wear uneven, even with no faults.
- Standbys that are cut off together for over two timeouts take the jobs of healthy units, and wear
  faster if that recurs.
- In a room of two, the unit that covered can get the next turn as well, to relieve one that has
  only just come back.
- A unit is reported as reconnected when the last cut that names it ends, even if other cuts leave
  it nobody to reach.

## What's proved
**Of the whole cluster,** at any size, however messages are lost, delayed or repeated, and whenever
controllers crash or the operator ends a turn:
- The room is never short by more units than have a controller down. So with no controller down,
  it's never short.
- In every handover, the replacement really is running, unless it has crashed.
- That replacement last started for this very unit, and has to rest before it can start for another.
  So one replacement never relieves two units.
- No unit starts to relieve another before it's rested, and none goes to rest before its least run
  is complete.
- A unit with no peer in contact is cooling, rested or not, unless its controller is down.
- An unsteady unit is cooling, unless its controller is down.
- A slot is *silent* once no unit on duty there has sent a message for a timeout. A standby unit
  then starts, unless it knows of a peer that's ahead of it in line for each silent slot, or it
  restarted within the last timeout. That those peers do cover is only tested.
- The summary's total time short counts every second that the room is short, and no other.
- Every start is counted, and so is every one that's marked as early. A unit's meter marks a start
  exactly when its time off is under `--min-rest`. That the simulator gives the meter the right
  times, and passes on its mark, is only tested.
- In each second, a unit that's named for it has one order reported, and no other unit has any. The
  order is reported to end a turn exactly if the unit has a duty and isn't down. Reading the option
  and printing the line are only tested.
- An order moves the end of its unit's turn to that second, unless that would lengthen it, and
  changes nothing in any other unit. If there's no turn to end, it changes no unit at all. That the
  unit then gets to rest isn't proved.

**Of each controller,** whatever it's sent:
- It rests on a message only if that's from the replacement that it asked, says that it's running,
  and answers the latest request within a timeout.
- Otherwise it rests only if it's steady, has no duty, has had its least run, hasn't been needed for
  a timeout, and each slot has a peer in contact that last said it's on duty there. Then it does
  rest.
- It reports a handover exactly when its job passes on a confirmation in time, even if it has to
  cool on for a silent unit or for its promise. Otherwise it rests at the handover.
- Its promise lasts a timeout from its start, unless it has fresh word that the request is closed.
- A repeated, overtaken or late message doesn't count as contact, and doesn't change what it does.
  A restart forgets what was heard, so after one, a repeat counts unless it's also late.
- It asks for relief only while it's steady, once its turn and its least run are over. It chooses
  the standby in contact that reported the fewest running hours, and asks as soon as that one says
  it's rested.
- It keeps a request open for a timeout at most, and only while the unit that it asked is in
  contact, on standby and rested.
- Once rested, it accepts a fresh request, for a full turn, unless a peer in contact last reported a
  longer wait. It ignores that wait only while another peer in contact reports a later takeover or
  handover in the same slot. That it compares waits as of the same second is only tested. It accepts
  no request while it runs.
- On standby, it starts if more slots are silent than there are peers ahead of it in line. It never
  goes to rest while it finds a slot silent.
- As an extra, it takes over a slot that stays silent, once it has had a peer in contact for a
  timeout, unless an extra in contact comes before it. Its duty is newer than any that it has heard
  of there since it last restarted.
- While it's cooling on after a handover, it tells its peers so, and takes over no slot while it has
  word of an ordinary extra in contact. That lasts until it rests, takes a duty or restarts.
- It gives up its duty exactly when it has fresh word of a newer one in the same slot.
- It counts each second that it cools, and its messages give its true status, rest, hours and wait.
  During its least run, they give no wait.
- It times its rest from when it stops, and its least run from its latest start or restart.
- It cools after a restart, and keeps its hours, its duty, the end of its turn and its promise.
- A restart makes it unsteady for ten timeouts exactly if it's within ten of the last restart.
  Nothing else makes it unsteady, or ends that time early.

**Where the proofs stop.**
- No proof limits how long the room is short while a controller is down. That an unsteady unit is
  covered for like one that's down is only tested.
- It isn't proved that a unit whose turn is over gets to rest, that the longest wait goes first, or
  that wear is even.
- That the simulator delivers each message on time, and counts hours only while a controller is up,
  is only tested.
- The cluster's proofs take one clock for all controllers, as the simulator has. Clocks that
  disagree are only tested.
- No proof rules out a panic, such as on overflow.

**Checked as it runs:** that the settings make sense, that the cluster's time never runs backward,
and that a controller sends nothing while it's down or unsteady, or to itself.

## What's only tested
An auditor puts clusters through random crashes, one-way cuts, losses, delays, repeats and orders.
It keeps its own record of hours, turns and who can reach whom, and checks what the units really do:
- No unit rests in a room that's short, except within two timeouts of a steady unit's crash. That's
  no guarantee: a test in src/cluster.tests picks just the wrong messages to lose, and it takes two
  and a half.
- Every request for relief goes out on time, to the reachable standby that really had the fewest
  hours when it last got word through, and only if that one was rested then.
- No extra takes a silent unit's place ahead of its turn among the extras that it can reach.
- Once the faults end, the extras stand down and turns go on, to the least worn units.

Other tests cover that the printed report has every handover, shortage and early start, what it
says of cuts, that each message arrives when the simulated network says, the rates of faults, the
options, the shorter first turns, even wear, that a unit which waits for relief gets it, that just
the first in line cover for a crash on a perfect network, and which of two duties is the newer.

After random bursts of crashes and cuts, the longest wait goes first, to the second, once a timeout
has passed in calm. And when a unit keeps crashing, its peers do just what they would if it had
stayed down from its second crash.

For orders, tests cover when in a second each takes effect, that on a perfect network the handover
takes two seconds even in a turn that has just begun, and that a unit never cools on for its promise
in a run without orders.
