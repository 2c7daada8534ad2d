# Notes

## Open questions about the spec
- **Does a unit cool while its controller is down?** We assume the worst: it stops. So a crash can
  leave the room short until the others notice the silence.
- **Is contact lost when one peer is silent, or all of them?** All of them, or else one dead standby
  unit would start every other. If only running units are silent, as many standby units start as
  are missing.
- **Does "one replacement never relieves two units" cover extra units?** We take it to be about
  handovers. Several extra units may stand down on the word of the same running units, but each
  needs to hear from as many as the room needs.

## Rules that must always hold
1. Whatever the network does, the room is never short by more units than have a controller down.
2. A unit rests only after its replacement confirms that it is running. An extra unit rests only
   after as many others as the room needs have confirmed that they are.
3. A stale confirmation never counts.
4. One replacement never relieves two units.
5. A unit that loses contact with its peers starts cooling.
6. When a turn ends, the job goes to the reachable standby unit with the fewest running hours.
7. A run reports every handover, and every second that the room was short of cooling.
