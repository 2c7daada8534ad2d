# Notes
README.md explains the words that these rules use.

## Rules that must always hold
1. Whatever the network does, the room is never short by more units than have a controller down.
2. A unit rests only after its replacement confirms that it is running. An extra unit rests only
   after as many others as the room needs have confirmed that they are.
3. A stale confirmation never counts. One is stale unless it answers the unit's latest request
   within a timeout of the asking.
4. One replacement never relieves two units. That's about handovers: several extras may stand down
   on the word of the same running units.
5. A unit that loses contact with its peers, which is when all of them are silent, starts cooling.
   Neither `--min-rest` nor `--min-run` ever holds it back, or a unit that's next in line to cover.
6. When a turn ends, the job goes to the reachable standby unit with the fewest running hours. If
   that unit isn't rested, the running unit runs on for it, even if another is rested. Whatever the
   network does, no unit starts to relieve another before it's rested.
7. Whatever the network or the operator does, no unit goes to rest before its least run is complete.
   Until then, a unit on duty neither asks for relief nor counts as waiting, even if its turn is
   over.
8. Once messages have flowed perfectly for a timeout, with no new crash or return, the longest wait
   among the units in contact goes first, whatever outages came before. A wait counts from the end
   of the turn, even if an order ended it or a least run outlasted it. Of equal waits, the request
   that arrives first wins, which on a perfect network is the lowest number's.
9. A unit that's cooling on after a handover takes no silent unit's place while it has word of an
   ordinary extra in contact. That lasts through lost contact, but not through a crash. A unit whose
   job passed without a handover is an ordinary extra.
10. An unsteady unit cools whenever its controller is up, and is covered for like one that's down,
    whatever `--min-rest` and `--min-run` are.
11. Only an order cuts a turn short. It never lengthens one, so a turn that's already over keeps its
    end, and it never moves the end of another unit's turn.
12. A run reports every handover, and every second that the room was short of cooling.
13. Every start is counted, and exactly the early ones are marked.
14. Every order within the run is reported once, and truly.

## Other rules that a user would notice
### Turns and handovers
- The lowest numbers take the first turns, which are shortened so that handovers are spread evenly.
- A tie in running hours goes to the lowest number. Time spent cooling as an extra counts as well.
- A unit with no standby in reach runs on past its turn.
- Units whose turns end together all ask the same standby, so they're relieved one after another, a
  few seconds apart. If turns end faster than they can be handed over, they all run long.
- Peers ask a standby only when its message says that it's rested, so on a perfect network it starts
  two seconds after its rest is complete.
- A request that's already out stands for up to a timeout, even if a less worn standby turns up.
- A unit whose confirmation was stale cools on as an extra. That doesn't count as a handover, and
  nor does a takeover.

### Silence and crashes
- The line to cover for a silent unit breaks a tie in hours by the lowest number, and counts a peer
  as rested if its last message had one second of rest to go. Only as many cover as are missing,
  even if that sometimes takes over two timeouts.
- A unit that covers for a silent one takes over its duty after a second timeout, if it has a peer
  in contact, and starts a full turn. The silent unit becomes extra when it's back. If it's heard
  sooner, it keeps its duty. It may also get its duty back if the other never heard it in that duty,
  or has restarted since.
- A unit's turn doesn't pause while its controller is down.
- Running hours, the duty, the end of its turn, the promise and the time of the last return survive
  a crash, and the clock keeps going. What was heard doesn't.
- Units with no duty cool at the start, and after a crash, until they hear that they aren't needed.
- A replacement may crash with its confirmation on the way. Nobody can tell, so the old unit rests,
  and the room is short until the silence is noticed.
- An unsteady unit still listens, but loses contact since nobody hears it. So it usually learns that
  another has its job only once it's steady, and until then an order finds it with a turn to end.

### Starts
- A start is any time that a unit goes from off to cooling, which includes the beginning of the run
  and a return from a crash. Taking or losing a duty while cooling isn't one.
- A start is early if the unit has been off for less than `--min-rest`, whether resting or down. The
  beginning of the run is never early.

### Orders
- An order ends the turn of a unit that's on duty, even if it's cut off. One that finds no turn to
  end changes nothing, and isn't kept for later.
- A replacement that's ordered off passes its job on, but cools on as an extra if it started within
  the last timeout and hadn't heard, before that second, that the old unit's request is closed.
- Orders take effect after that second's cuts, crashes and returns, and before its messages arrive,
  lowest number first. A unit named twice for one second gets one order. An order at or after the
  end of the run does nothing, but is still refused if it names a unit that isn't there.

### Cuts and options
- A cut stops the messages that are sent during it, which count as lost. Those on their way arrive.
- Units that are cut off together can still reach each other, so a cut around all of them is
  refused.
- A run exits with 0 even if the room was short, and with 2 for a wrong option.
