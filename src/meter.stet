// Counts one unit's starts, and tells which are early. It watches from outside the controller, so
// it also knows when a crash stopped the unit.
import ./protocol { Seconds }

// The beginning of the run is a start for every unit, and never early.
pub type Meter {
  pub readonly starts: Int = 1,
  pub readonly early_starts: Int = 0,
  pub readonly off_since: Seconds? = none,
}

pub fn Meter.new() -> Meter { Meter {} }

// A unit that crashes on standby is off already, and its time off goes on.
pub fn Meter.stop(edit self, now: Seconds) {
  claim @off_since == (old @off_since else now)
  claim @starts == old @starts and @early_starts == old @early_starts

  if @off_since is none { @off_since = now }
}

// Counts a start. If it's early, returns how long the unit was off.
pub fn Meter.start(edit self, now: Seconds, min_rest: Seconds) -> Seconds? {
  claim old @off_since is some(since)
    and if now - since < min_rest { result == now - since } else { result is none }
  claim @starts == old @starts + 1 and @early_starts == old @early_starts + Int(result is not none)
  claim @off_since is none

  since = @off_since.take() else panic("a unit started while it was cooling")
  @starts += 1
  if now - since >= min_rest { return none }

  @early_starts += 1
  now - since
}

test "a start is early until the least rest is complete, counted from the first stop" {
  var meter = Meter()
  meter.stop(100)
  meter.stop(130)
  expect meter.start(159, min_rest: 60) == 59

  meter.stop(200)
  meter.stop(230)
  expect meter.start(260, min_rest: 60) is none
  expect meter.starts == 3 and meter.early_starts == 1
}
