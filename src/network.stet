// Decides what becomes of each message.
import random
import ./protocol { Seconds }

pub type Percent = Int where 0 <= it <= 100

pub data Faults {
  loss: Percent = 0,
  repeat: Percent = 0,  // of the messages that aren't lost
  delay: Seconds = 0,   // the most that's added to the second that every message takes
}

pub data Counts { sent: Int = 0, lost: Int = 0, repeated: Int = 0, delayed: Int = 0 }

pub type Network { faults: Faults, rng: random.Rng, pub readonly counts: Counts = Counts {} }

pub fn Network.new(faults: Faults, rng: random.Rng) -> Network { Network { faults, rng } }

// Counts a message that a cut keeps from being carried.
pub fn Network.block(edit self) {
  @counts.sent += 1
  @counts.lost += 1
}

// Carries one message, and calls `arrive_after` for each copy that gets through. Each copy has its
// own delay, so messages overtake each other.
pub fn Network.carry(edit self, arrive_after: fn(Seconds)) {
  @counts.sent += 1
  if @rng.below(100) < @faults.loss {
    @counts.lost += 1
    return
  }

  delay = @rng.between(0, @faults.delay)
  if delay > 0 { @counts.delayed += 1 }
  arrive_after(1 + delay)

  if @rng.below(100) < @faults.repeat {
    @counts.repeated += 1
    arrive_after(1 + @rng.between(0, @faults.delay))
  }
}

fn travel_times(faults: Faults, messages: Int) -> (List<Seconds>, Counts) {
  var network = Network(faults, random.new(1)), times = List<Seconds>()
  for _ in 0..messages { network.carry(time => times.push(time)) }
  (times, network.counts)
}

expect travel_times(Faults {}, 2) == ([1, 1], Counts { sent: 2 })
expect travel_times(Faults { loss: 100 }, 2) == ([], Counts { sent: 2, lost: 2 })
expect travel_times(Faults { repeat: 100 }, 1) == ([1, 1], Counts { sent: 1, repeated: 1 })

test "faults come at the rates that were asked for" {
  (times, counts) = travel_times(Faults { loss: 20, repeat: 50, delay: 3 }, 10_000)
  expect 1850 < counts.lost < 2150 and 3850 < counts.repeated < 4150
  expect 5850 < counts.delayed < 6150
  expect times.size == counts.sent - counts.lost + counts.repeated
  expect Set.of(times) == Set.of([1, 2, 3, 4])
}

test "a repeat has a delay of its own" {
  (times, _) = travel_times(Faults { repeat: 100, delay: 2 }, 200)
  expect Set.of(times.chunks(2).map(copies => (copies[0], copies[1]))).size == 3 * 3
}
