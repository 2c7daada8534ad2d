const policy = Policy { units: 3, need: 1, turn: 100, timeout: 10 }

// Has each controller that can send do so to every peer. `arrival` is given the sender and the
// receiver, and returns when their message arrives, or none if it's lost.
fn Cluster.send_all(edit self, now: Seconds, arrival: fn(Unit, Unit) -> Seconds?) {
  for from in 0..@policy.units {
    if not @can_send(from, now) { continue }
    for to in 0..@policy.units {
      if from != to and arrival(from, to) is some(arrives_at) { @send(from, to, now, arrives_at) }
    }
  }
}

// Runs these seconds on a perfect network, and returns each change with its time.
fn Cluster.run(edit self, from: Seconds, until: Seconds) -> List<(Seconds, Unit, Change)> {
  var log = List<(Seconds, Unit, Change)>()
  for now in from..until {
    for (unit, change) in @advance(now) { log.push((now, unit, change)) }
    @send_all(now, (_, _) => now + 1)
  }

  log
}

test "a cluster settles, and hands over two seconds after a turn ends" {
  var cluster = Cluster(policy)
  expect cluster.run(0, 150) == [
    (12, 1, :stood_down),
    (12, 2, :stood_down),
    (101, 1, :relieving(0)),
    (102, 0, :relieved_by(1)),
  ]
  expect cluster.count_cooling() == 1
}

test "a replacement starts two seconds after its rest is complete" {
  var cluster = Cluster(Policy { ..policy, min_rest: 120 })
  expect cluster.run(0, 150)[2..] == [(134, 1, :relieving(0)), (135, 0, :relieved_by(1))]
}

test "a crash leaves the room short until the silence is noticed" {
  var cluster = Cluster(policy)
  _ = cluster.run(0, 50)
  cluster.crash(0)
  expect cluster.run(50, 59) == [] and cluster.count_cooling() == 0
  expect cluster.run(59, 80) == [(59, 1, :covering), (70, 1, :took_duty)]

  cluster.restart(0, 80)
  expect cluster.count_cooling() == 2
  expect cluster.run(80, 100) == [(82, 0, :superseded_by(1)), (93, 0, :stood_down)]
}

test "a handover follows an order by two seconds, and the replacement gets a full turn" {
  var cluster = Cluster(policy)
  _ = cluster.run(0, 40)
  expect cluster.end_turn(0, 40)
  expect cluster.run(40, 150) == [
    (41, 1, :relieving(0)),
    (42, 0, :relieved_by(1)),
    (142, 2, :relieving(1)),
    (143, 1, :relieved_by(2)),
  ]
}

test "an order to a unit that's extra, on standby or down isn't kept for later" {
  var cluster = Cluster(policy)
  expect not cluster.end_turn(1, 0)
  _ = cluster.run(0, 40)
  expect not cluster.end_turn(1, 40)
  cluster.crash(0)
  expect not cluster.end_turn(0, 40)
  cluster.restart(0, 40)
  expect cluster.run(40, 150) == [(101, 1, :relieving(0)), (102, 0, :relieved_by(1))]
}

test "on a perfect network, even a turn that has just begun ends in two seconds" {
  at = each(102..115)
  var cluster = Cluster(policy)
  expect cluster.run(0, at)[2] == (101, 1, :relieving(0))
  expect cluster.end_turn(1, at)
  expect cluster.run(at, 150).last_items(2)
    == [(at + 1, 2, :relieving(1)), (at + 2, 1, :relieved_by(2))]
}

// Unit 1 starts for unit 0, which hears nothing more until the last second of its request. By then
// an order has passed the job on to unit 2. A crash doesn't make unit 1 forget its promise.
test "a unit doesn't rest on an order while its own confirmation could count" {
  has_crash = each(false, true)
  var cluster = Cluster(policy), log = List<(Seconds, Unit, Change)>()
  _ = cluster.run(0, 101)
  for now in 101..130 {
    if now == 105 and has_crash { cluster.crash(1) }
    if now == 105 and has_crash { cluster.restart(1, now) }
    if now == 106 { expect cluster.end_turn(1, now) }
    for (unit, change) in cluster.advance(now) { log.push((now, unit, change)) }
    cluster.send_all(now, (_, to) => if to == 0 { max(now + 1, 110) } else { now + 1 })
  }

  expect log == [
    (101, 1, :relieving(0)),
    (107, 2, :relieving(1)),
    (108, 1, :relieved_but_promised(2)),
    (110, 0, :relieved_by(1)),
    (119, 1, :stood_down),
  ]
}

// A room whose turns may end faster than they can be handed over. Nothing is lost, but some units
// are slower to be heard than others.
type Rush { need: Need, spares: Spares, turn: Turn, min_rest: Rest, lags: [Lag; 10] }

type Need = Int where 1 <= it <= 8
type Spares = Int where 1 <= it <= 2
type Turn = Int where 8 <= it <= 30
type Rest = Int where 0 <= it <= 8
type Lag = Int where 1 <= it <= 3

test "a unit that waits for relief gets it before any other gets it twice" (rush: Rush) {
  units = rush.need + rush.spares
  var cluster =
    Cluster(Policy { units, need: rush.need, turn: rush.turn, timeout: 7, min_rest: rush.min_rest })
  var passed_by = Map<Int, Set<Int>>(), rested = Set<Int>()
  for now in 0..200 {
    for (unit, change) in cluster.advance(now) {
      if change is not :relieved_by(_) { continue }

      rested.add(unit)
      for waiting in passed_by.keys() {
        expect not passed_by[waiting].has(unit)
        passed_by[waiting].add(unit)
      }
    }

    passed_by.retain((unit, _) => cluster.controllers[unit].duty() is not none)
    for unit, controller in cluster.controllers {
      if controller.requests() is not none { _ = passed_by.get_or_insert(unit, Set()) }
    }

    cluster.send_all(now, (from, _) => now + rush.lags[from])
  }

  expect rested.size == units
}

// Unit 1 crashes with its confirmation on the way, so unit 0 rests. Unit 3, which was cut off,
// misses that and stands down. Unit 2 misses that in turn, and each waits for the other to cover.
test "several mishaps in a row can leave a crash uncovered for over two timeouts" {
  var cluster = Cluster(Policy { ..policy, units: 4 }), short = List<Seconds>()
  for now in 0..150 {
    if now == 102 { cluster.crash(1) }
    _ = cluster.advance(now)
    if cluster.count_cooling() == 0 { short.push(now) }

    cluster.send_all(now, (from, to) => {
      is_cut = (from == 3 or to == 3) and 80 <= now < 106
      is_lost = ((from, to) == (0, 3) and now >= 110) or ((from, to) == (3, 2) and now >= 118)
      if is_cut or is_lost { return none }

      if (from, to, now) == (1, 0, 101) { 110 } else { now + 1 }
    })
  }

  expect short.first() == 118 and short.last() == 126
}
