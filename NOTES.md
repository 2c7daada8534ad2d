# Notes

## Open questions about the spec
- **Does a unit cool while its controller is down?** We assume the worst: it stops. So a crash can
  leave the room short until the others notice the silence.
- **Is contact lost when one peer is silent, or all of them?** All of them, or else one dead standby
  unit would start every other. If only running units are silent, as many standby units start as
  are missing.
- **Does "one replacement never relieves two units" cover extra units?** We take it to be about
  handovers. Several extra units may stand down on the word of the same running units, but each
  needs to hear from as many as the room needs.
- **How soon must a crash be covered?** It usually takes one timeout. It can take more than two, as
  units act on word that's up to a timeout old: an extra may stand down for a unit that has stopped,
  and two standby units may each wait for the other. Starting every standby as soon as a running
  unit is silent would be quicker, and use more power.
- **Is it a handover when a job moves without a good confirmation?** We say no, so a stale
  confirmation or a takeover gets a line in the report but isn't counted. With `--loss 80` every job
  moves that way, and the summary says "0 handovers". The summary could count them separately.
- **Should a unit that cooled alone for hours be given a turn straight away?** It is if it's the
  only standby. With `--units 2 --need 1 --crash 1@1h+10h`, unit 2 covers for ten hours, rests for
  two seconds and then relieves unit 1, whose turn ran out while it was down. Pausing a turn during
  a crash would wear them more evenly.
- **Is there a most that `--units` may be?** We set none, so a huge number runs out of memory.

## Rules that must always hold
1. Whatever the network does, the room is never short by more units than have a controller down.
2. A unit rests only after its replacement confirms that it is running. An extra unit rests only
   after as many others as the room needs have confirmed that they are.
3. A stale confirmation never counts.
4. One replacement never relieves two units.
5. A unit that loses contact with its peers starts cooling.
6. When a turn ends, the job goes to the reachable standby unit with the fewest running hours.
7. A run reports every handover, and every second that the room was short of cooling.

## Other rules that a user would notice
- The lowest numbers take the first turns, which are shortened so that handovers are spread evenly.
- Units with no duty cool at the start, and after a crash, until they hear that they aren't needed.
- A tie in running hours goes to the lowest number. Time spent cooling as an extra counts as well.
- A unit with no standby in reach runs on past its turn.
- Units whose turns end together all ask the same standby, so they're relieved one after another, a
  few seconds apart. Whoever has waited longest goes first. If turns end faster than they can be
  handed over, they all run long.
- A confirmation is stale unless it answers the unit's latest request within a timeout of the asking.
- A relieved unit cools on as an extra if its confirmation was stale or another running unit is
  silent. Only the second counts as a handover.
- A unit that covers for a silent one takes over its duty after a second timeout, if it has a peer
  in contact, and starts a full turn. The silent unit becomes extra when it's back. If it's heard
  sooner, it keeps its duty. It may also get its duty back if the other never heard it in that duty,
  or has restarted since.
- A replacement may crash with its confirmation on the way. Nobody can tell, so the old unit rests,
  and the room is short until the silence is noticed.
- Running hours, the duty and the end of its turn survive a crash, and the clock keeps going. What
  was heard doesn't, so a restarted controller takes a timeout to notice a silent unit.
- A cut stops the messages that are sent during it, which count as lost. Those on their way arrive.
- Units that are cut off together can still reach each other, so a cut around all of them is refused.
  Where cuts overlap, a unit is reported as reconnected when the last that names it ends.
- A run exits with 0 even if the room was short, and with 2 for a wrong option.
