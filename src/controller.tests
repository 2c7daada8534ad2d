// A few controllers whose messages are passed by hand. No two of their clocks agree.
type Bench { units: List<Controller>, now: Seconds = 0 }

fn clock_offset(unit: Unit) -> Seconds { [700, -5000, 90_000, 0, 31][unit] }

fn Bench.new(units: Size, need: Size, min_rest: Seconds = 0, min_run: Seconds = 0) -> Bench {
  policy = Policy { units, need, turn: 100, timeout: 10, min_rest, min_run }
  Bench { units: List.filled_by(units, unit => Controller(unit, policy, clock_offset(unit))) }
}

fn Bench.message(self, from: Unit, to: Unit) -> Message {
  @units[from].message_to(to, @now + clock_offset(from))
}

fn Bench.deliver(edit self, message: Message) -> Change? {
  @units[message.to].receive(message, @now + clock_offset(message.to))
}

// Runs up to the given second. Only the listed units exchange messages, and they do so at once.
fn Bench.run_to(edit self, end: Seconds, linked: [Int]) {
  while @now < end {
    @now += 1
    for from in linked {
      for to in linked {
        if from != to { _ = @deliver(@message(from, to)) }
      }
    }

    for unit in 0..@units.size { _ = @units[unit].tick(@now + clock_offset(unit)) }
  }
}

// Passes one message, a second later.
fn Bench.send(edit self, from: Unit, to: Unit) -> Change? {
  @now += 1
  @deliver(@message(from, to))
}

fn Bench.cooling(self) -> List<Int> {
  @units.filter(controller => controller.is_cooling()).map(controller => controller.unit)
}

// Unit 0's turn has just ended, and it's about to ask unit 1.
fn at_end_of_turn() -> Bench {
  var bench = Bench(3, need: 1)
  bench.run_to(100, [0, 1, 2])
  bench
}

test "a unit asks for relief when its turn ends, and not before" {
  var bench = Bench(3, need: 1)
  bench.run_to(99, [0, 1, 2])
  expect bench.units[0].requests() is none
  bench.run_to(100, [0, 1, 2])
  expect bench.units[0].requests()?.to == 1
}

test "a unit rests only once its replacement has confirmed" {
  var bench = at_end_of_turn()
  expect bench.send(0, 2) is none
  expect bench.send(0, 1) == :relieving(0)
  expect bench.cooling() == [0, 1]
  expect bench.send(1, 0) == :relieved_by(1)
  expect bench.cooling() == [1]
}

test "a confirmation counts for a timeout after the request" {
  var bench = at_end_of_turn()
  _ = bench.send(0, 1)
  confirmation = bench.message(1, 0)
  bench.now = each(110, 111)
  _ = bench.deliver(confirmation)
  expect bench.units[0].is_cooling() == (bench.now == 111)
}

test "a confirmation from an earlier handover doesn't count" {
  var bench = Bench(2, need: 1)
  bench.run_to(100, [0, 1])
  _ = bench.send(0, 1)
  earlier = bench.message(1, 0)
  while bench.now < 200 or bench.units[0].requests() is none { bench.run_to(bench.now + 1, [0, 1]) }

  expect bench.deliver(earlier) is none
  expect bench.cooling() == [0]
}

test "one replacement doesn't relieve two units" {
  // Units 0 and 1 don't get through to unit 2 until both have asked it.
  var bench = Bench(3, need: 2)
  bench.run_to(49, [0, 1, 2])
  while bench.now < 100 {
    bench.run_to(bench.now + 1, [0, 1])
    for unit in [0, 1] {
      _ = bench.deliver(Message { ..bench.message(unit, 2), requests: none })
      _ = bench.deliver(bench.message(2, unit))
    }
  }

  bench.run_to(101, [0, 1])
  expect bench.units[0].requests()?.to == 2 and bench.units[1].requests()?.to == 2

  expect bench.send(0, 2) == :relieving(0)
  expect bench.send(1, 2) is none
  expect bench.send(2, 0) == :relieved_by(2)
  expect bench.send(2, 1) is none
  expect bench.cooling() == [1, 2]
}

test "the job goes to the standby with the fewest running hours" {
  var bench = Bench(3, need: 1)
  bench.units[1].run_time = 5
  bench.run_to(110, [0, 1, 2])
  expect bench.cooling() == [2]
}

test "a unit that can't be reached is passed over" {
  var bench = Bench(3, need: 1)
  bench.run_to(80, [0, 1, 2])
  bench.run_to(110, [0, 2])
  expect bench.units[2].duty() is not none and not bench.units[0].is_cooling()
}

test "a request moves on as soon as its unit is no longer on standby" {
  var bench = at_end_of_turn()
  bench.units[1].restart(bench.now + clock_offset(1))
  bench.run_to(101, [0, 1])
  expect bench.units[0].requests()?.to == 2
}

test "a request moves on as soon as its unit is out of contact" {
  var bench = Bench(3, need: 1)
  bench.run_to(95, [0, 1, 2])
  bench.run_to(105, [0, 2])
  expect bench.units[0].requests()?.to == 1
  bench.run_to(106, [0, 2])
  expect bench.units[0].requests()?.to == 2
}

test "with nobody on standby, a unit runs on past its turn" {
  var bench = Bench(2, need: 2)
  bench.run_to(500, [0, 1])
  expect bench.units.map(controller => controller.run_time) == [500, 500]
}

test "units without a duty cool until they have been in contact for a timeout" {
  var bench = Bench(3, need: 1)
  bench.run_to(10, [0, 1, 2])
  expect bench.cooling() == [0, 1, 2]
  bench.run_to(11, [0, 1, 2])
  expect bench.cooling() == [0, 2]  // Unit 2 speaks last, so it got its first echo a second later.
  bench.run_to(12, [0, 1, 2])
  expect bench.cooling() == [0]
}

test "a unit that loses contact starts cooling, and stands down when contact returns" {
  var bench = Bench(3, need: 1)
  bench.run_to(20, [0, 1, 2])
  bench.run_to(29, [0, 1])  // The last echo that unit 2 got was of second 19.
  expect bench.cooling() == [0]
  bench.run_to(30, [0, 1])
  expect bench.cooling() == [0, 2]

  bench.run_to(60, [0, 1])
  bench.run_to(70, [0, 1, 2])
  expect bench.cooling() == [0, 2]
  bench.run_to(72, [0, 1, 2])
  expect bench.cooling() == [0]
}

test "an extra doesn't stand down until it hears from every slot" {
  var bench = Bench(3, need: 2)
  bench.run_to(40, [1, 2])
  expect bench.cooling() == [0, 1, 2]
}

test "a unit that covered for a silent one waits a timeout after that one is heard again" {
  var bench = Bench(3, need: 1)
  bench.run_to(20, [0, 1, 2])
  bench.run_to(37, [1, 2])
  expect bench.cooling() == [0, 1]

  // Unit 0's first message echoes too old a time to count, so unit 1 is last needed in second 38.
  bench.run_to(48, [0, 1, 2])
  expect bench.cooling() == [0, 1]
  bench.run_to(49, [0, 1, 2])
  expect bench.cooling() == [0] and bench.units[0].duty()?.term == 0
}

test "if two units start for one turn, only one of them keeps the duty" {
  // Unit 1's confirmation never arrives, so unit 0 asks unit 2 as well.
  var bench = at_end_of_turn()
  _ = bench.send(0, 1)
  bench.run_to(115, [0, 2])
  expect bench.units[1].duty()?.term == 1 and bench.units[2].duty()?.term == 1

  bench.run_to(140, [0, 1, 2])
  expect bench.cooling() == [2]
}

test "a unit whose confirmation is lost cools on, and later stands down as an extra" {
  var bench = at_end_of_turn()
  _ = bench.send(0, 1)
  bench.run_to(120, [1, 2])
  expect bench.units[0].duty() is not none

  bench.run_to(125, [0, 1, 2])
  expect bench.units[0].duty() is none and bench.cooling() == [0, 1]
  bench.run_to(140, [0, 1, 2])
  expect bench.cooling() == [1]
}

test "a restarted unit cools, keeps its hours and forgets its request" {
  var bench = at_end_of_turn()
  _ = bench.send(0, 1)
  for unit in [0, 2] { bench.units[unit].restart(bench.now + clock_offset(unit)) }

  expect bench.send(1, 0) == :superseded_by(1)
  expect bench.cooling() == [0, 1, 2]
  expect bench.units[0].run_time == 100
}

test "a restart doesn't move the end of a turn" {
  var bench = Bench(3, need: 1)
  bench.run_to(60, [0, 1, 2])
  bench.units[0].restart(bench.now + clock_offset(0))
  bench.run_to(99, [0, 1, 2])
  expect bench.units[0].requests() is none
  bench.run_to(100, [0, 1, 2])
  expect bench.units[0].requests()?.to == 1
}

test "the least worn standby covers for a silent unit, and then takes its duty" {
  var bench = Bench(4, need: 1)
  bench.run_to(20, [0, 1, 2, 3])
  bench.units[2].run_time = 0
  bench.run_to(30, [1, 2, 3])
  expect bench.cooling() == [0, 2] and bench.units[2].duty() is none

  bench.run_to(45, [1, 2, 3])
  expect bench.cooling() == [0, 2]
  expect bench.units[2].duty() == Duty { slot: 0, term: 1, holder: 2 }

  bench.run_to(60, [0, 1, 2, 3])
  expect bench.cooling() == [2]
}

test "a silent unit gets its duty back from one that never heard its term" {
  var bench = Bench(3, need: 1)
  bench.run_to(210, [0, 1, 2])
  expect bench.units[2].duty()?.term == 2

  for unit in [0, 1] { bench.units[unit].restart(bench.now + clock_offset(unit)) }
  bench.run_to(250, [0, 1])
  expect bench.units[0].duty()?.term == 1

  bench.run_to(270, [0, 1, 2])
  expect bench.cooling() == [2]
}

test "as many standby units start as have gone silent" {
  var bench = Bench(5, need: 2)
  bench.run_to(20, [0, 1, 2, 3, 4])
  bench.run_to(30, [2, 3, 4])
  expect bench.cooling() == [0, 1, 2, 3]

  bench.run_to(45, [2, 3, 4])
  expect bench.units[2].duty()?.slot == 0 and bench.units[3].duty()?.slot == 1
}

test "a standby unit that was cut off doesn't oust the running one" {
  var bench = Bench(3, need: 1)
  bench.run_to(20, [0, 1, 2])
  bench.run_to(60, [0, 1])
  bench.run_to(65, [1, 2])
  bench.run_to(90, [0, 1, 2])
  expect bench.cooling() == [0] and bench.units[0].duty()?.term == 0
}

test "a relieved unit doesn't rest while another slot is vacant" {
  // Unit 0's turn ends at 50, just as unit 1 is found to be silent.
  var bench = Bench(3, need: 2)
  bench.run_to(42, [0, 1, 2])
  bench.run_to(50, [0, 2])
  expect bench.send(0, 2) == :relieving(0)
  bench.now += 2
  expect bench.send(2, 0) == :relieved_but_needed(2)

  bench.run_to(70, [0, 2])
  expect bench.units[0].duty()?.slot == 1
}

test "a unit runs on for the least worn standby, even if another is rested" {
  // Unit 1 stands down at 11, and unit 2 at 12.
  var bench = Bench(3, need: 1, min_rest: 120)
  bench.units[1].run_time = 5
  bench.run_to(131, [0, 1, 2])
  expect bench.message(1, 0).status == :standby(rest_left: 0)
  expect bench.message(2, 0).status == :standby(rest_left: 1)
  expect bench.units[0].requests() is none

  bench.run_to(132, [0, 1, 2])
  expect bench.units[0].requests()?.to == 2
}

test "a unit that has run since it said that it was rested doesn't accept a request" {
  var bench = Bench(3, need: 1, min_rest: 50)
  bench.run_to(100, [0, 1, 2])
  bench.units[1].role = :standby(since: 52 + clock_offset(1))
  expect bench.send(0, 1) is none
  expect bench.send(0, 1) == :relieving(0)
}

test "a request is dropped once its unit says that it isn't rested" {
  var bench = Bench(3, need: 1, min_rest: 50)
  bench.run_to(100, [0, 1, 2])
  expect bench.units[0].requests()?.to == 1
  bench.units[1].role = :standby(since: 100 + clock_offset(1))
  bench.run_to(101, [0, 1, 2])
  expect bench.units[0].requests() is none
}

test "after its least run, a unit's wait counts from the end of its turn" {
  var bench = Bench(3, need: 1, min_run: 50)
  bench.run_to(80, [0, 1, 2])
  bench.units[0].restart(bench.now + clock_offset(0))
  bench.run_to(129, [0, 1, 2])
  expect bench.units[0].requests() is none and bench.message(0, 1).wait.when_sent == 0
  bench.run_to(130, [0, 1, 2])
  expect bench.units[0].requests()?.to == 1 and bench.message(0, 1).wait.when_sent == 30
}

test "losing a duty doesn't begin a least run" {
  // Unit 1 takes over while unit 0 is cut off. Unit 0 has been cooling since the beginning.
  var bench = Bench(3, need: 1, min_run: 80)
  bench.run_to(20, [0, 1, 2])
  bench.run_to(50, [1, 2])
  bench.run_to(79, [0, 1, 2])
  expect bench.units[0].duty() is none and bench.cooling() == [0, 1, 2]
  bench.run_to(80, [0, 1, 2])
  expect bench.cooling() == [1]
}

fn Bench.end_turn(edit self, unit: Unit) -> Bool {
  @units[unit].end_turn(@now + clock_offset(unit))
}

test "an order ends a turn at once, and the wait counts from then" {
  var bench = Bench(3, need: 1)
  bench.run_to(40, [0, 1, 2])
  expect bench.end_turn(0)
  bench.run_to(41, [0, 1, 2])
  expect bench.units[0].requests()?.to == 1 and bench.message(0, 1).wait.when_sent == 1
}

test "a turn that's already over keeps its end" {
  var bench = Bench(2, need: 2)
  bench.run_to(130, [0, 1])
  expect bench.end_turn(1)
  expect bench.message(1, 0).wait.when_sent == 30
}

test "an order doesn't cut a least run short" {
  var bench = Bench(3, need: 1, min_run: 50)
  bench.run_to(60, [0, 1, 2])
  bench.units[0].restart(bench.now + clock_offset(0))
  bench.run_to(70, [0, 1, 2])
  expect bench.end_turn(0)
  bench.run_to(109, [0, 1, 2])
  expect bench.units[0].requests() is none and bench.message(0, 1).wait.when_sent == 0
  bench.run_to(110, [0, 1, 2])
  expect bench.units[0].requests()?.to == 1 and bench.message(0, 1).wait.when_sent == 40
}

test "a replacement that hears no more from the old unit may rest a timeout after it started" {
  var bench = at_end_of_turn()
  expect bench.send(0, 1) == :relieving(0)
  expect bench.end_turn(1)
  bench.run_to(102, [1, 2])
  expect bench.send(1, 2) == :relieving(1)

  bench.now = each(111, 112)
  change = bench.deliver(bench.message(2, 1))
  expect change == if bench.now == 111 { :relieved_but_promised(2) } else { :relieved_by(2) }
}

test "a message from before the request doesn't free a restarted replacement of its promise" {
  var bench = Bench(3, need: 1)
  bench.run_to(99, [0, 1, 2])
  earlier = bench.message(0, 1)
  bench.run_to(100, [0, 1, 2])
  expect bench.send(0, 1) == :relieving(0)

  bench.units[1].restart(bench.now + clock_offset(1))
  _ = bench.deliver(earlier)
  expect bench.end_turn(1)
  bench.run_to(105, [1, 2])
  expect bench.units[1].duty() is none and bench.cooling() == [0, 1, 2]
}
