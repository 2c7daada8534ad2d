import ./orders { Order }
import ./outages { Outage, outage }

type Limit = Int where 0 <= it <= 30

// Orders to four units in no particular order, of which some are repeats and some come after 400s.
fn random_orders(seed: u32) -> List<Order> {
  var rng = random.new(seed), orders = List<Order>()
  for _ in 0..150 {
    orders.push(Order { units: [Unit(rng.below(4)), Unit(rng.below(4))], at: rng.below(420) })
  }

  orders
}

// Works out who is cooling from the reported events alone, so that one that's missing shows up.
test "the events tell the whole run, and the totals agree with them" (
  seed: u32,
  spares: Bool,
  min_rest: Limit,
  min_run: Limit?,
  has_orders: Bool,
) {
  policy = Policy {
    units: 4,
    need: if spares { 2 } else { 3 },
    turn: 30,
    timeout: 6,
    min_rest,
    min_run: min_run else 0,
  }

  var run = Simulation(Scenario {
    policy,
    faults: Faults { loss: 15, repeat: 20, delay: 1 },
    plan: Plan { crash_every: 80, cut_every: 80, longest: 40 },
    orders: if has_orders { random_orders(seed) } else { [] },
    seed,
  })

  var cooling = Set.of([0, 1, 2, 3]), run_times = [0; 4], handovers = 0
  var reported_short: Int? = none, timeline = ""
  var starts = [1; 4], early_starts = [0; 4], seconds_off = [0; 4]
  for _ in 0..400 {
    for event in run.step() {
      match event {
        :changed(unit, :relieving(_) | :lost_contact | :covering, mark)
            | :returned(unit, _, mark) => {
          expect not cooling.has(unit)
          cooling.add(unit)

          off = replace(edit seconds_off[unit], 0)
          expect mark == if off < min_rest { off } else { none }
          starts[unit] += 1
          if off < min_rest { early_starts[unit] += 1 }
        }
        :changed(unit, :relieved_by(_) | :stood_down, mark) => {
          expect cooling.has(unit) and mark is none
          cooling.retain(other => other != unit)
        }
        :changed(unit, :took_duty | :superseded_by(_) | :relieved_but_needed(_), mark) =>
          expect cooling.has(unit) and mark is none
        :changed(unit, :relieved_but_promised(_), mark) =>
          expect has_orders and cooling.has(unit) and mark is none
        :crashed(unit) => cooling.retain(other => other != unit)
        :short(count) => reported_short = count
        :restored(after) => {
          expect after == timeline.words().last()?.size
          reported_short = none
        }
        :cut_off(_) | :reconnected(_) | :ordered(_, _) => {}
      }

      if event
          is :changed(_, :relieved_by(_) | :relieved_but_needed(_) | :relieved_but_promised(_), _) {
        handovers += 1
      }
    }

    for unit in 0..4 { expect cooling.has(unit) == run.cluster.is_cooling(unit) }
    for unit in 0..4 {
      if cooling.has(unit) { run_times[unit] += 1 } else { seconds_off[unit] += 1 }
    }

    expect reported_short == if cooling.size < policy.need { cooling.size } else { none }
    timeline.add(if cooling.size < policy.need { "!" } else { " " })
  }

  shortages = timeline.words().map(word => word.size)
  expect run.totals == Totals {
    handovers,
    shortages: shortages.size,
    time_short: shortages.sum(),
    longest_shortage: shortages.max() else 0,
  }

  expect run.cluster.controllers.map(controller => controller.run_time) == run_times
  expect run.meters.map(meter => meter.starts) == starts
  expect run.meters.map(meter => meter.early_starts) == early_starts
}

// Works out who is on duty from the reported events alone.
test "each order is reported once and truly, after the outages and before the messages" (
  seed: u32,
) {
  orders = random_orders(seed)
  var run = Simulation(Scenario {
    policy: Policy { units: 4, need: 2, turn: 30, timeout: 6 },
    faults: Faults { loss: 15, repeat: 20, delay: 1 },
    plan: Plan { crash_every: 30, cut_every: 80, longest: 10 },
    orders,
    seed,
  })

  var has_duty = [true, true, false, false], is_down = [false; 4]
  for now in 0..400 {
    events = run.step()
    expect events.map(event => stage(event)).is_sorted()

    var reported = List<Int>()
    for event in events {
      match event {
        :ordered(unit, had_turn) => {
          expect had_turn == (has_duty[unit] and not is_down[unit])
          reported.push(unit)
        }
        :changed(unit, change, _) => has_duty[unit] = change is :relieving(_) | :took_duty
        :crashed(unit) => is_down[unit] = true
        :returned(unit, _, _) => is_down[unit] = false
        else => {}
      }
    }

    due = orders.filter(order => order.at == now)
    expect reported == [0, 1, 2, 3].filter(unit => due.any(order => order.units.has(unit)))
  }
}

fn stage(event: Event) -> Int {
  match event {
    :cut_off(_) | :reconnected(_) | :crashed(_) | :returned(_, _, _) => 0
    :ordered(_, _) => 1
    :changed(_, _, _) | :short(_) | :restored(_) => 2
  }
}

// A second network with the same seed says when each copy is due. A controller echoes the latest
// message that it has had from a peer, which shows when they really arrive.
test "each copy of a message arrives when the network says, and no lost one does" (seed: u32) {
  faults = Faults { loss: 30, repeat: 40, delay: 5 }
  policy = Policy { units: 3, need: 1, turn: 30, timeout: 12 }
  var run = Simulation(Scenario { policy, faults, seed }), twin = copy run.network
  var copies = List<Delivery>()
  for now in 0..60 {
    _ = run.step()
    for from in 0..3 {
      for to in 0..3 {
        if from == to { continue }

        arrived = copies.filter(it => it.from == from and it.to == to and it.arrives_at <= now)
        expect run.cluster.controllers[to].message_to(from, now).echo
          == arrived.map(it => it.sent_at).max()

        twin.carry(time => copies.push(Delivery { from, to, sent_at: now, arrives_at: now + time }))
      }
    }
  }

  expect run.network.counts == twin.counts
}

type Delivery { from: Unit, to: Unit, sent_at: Seconds, arrives_at: Seconds }

test "a month of turns wears the units evenly" {
  // Each second stands for an hour.
  need = each(1..5)
  var run = Simulation(Scenario { policy: Policy { units: 5, need, turn: 24, timeout: 3 } })
  for _ in 0..(30 * 24) { _ = run.step() }

  run_times = run.cluster.controllers.map(controller => controller.run_time).sorted()
  expect run_times[4] - run_times[0] <= 24 + 3
}

test "every unit gets a rest when turns end faster than they can be handed over" {
  policy = Policy { units: 12, need: 11, turn: 20, timeout: 15 }
  var run = Simulation(Scenario { policy })
  for _ in 0..120 { _ = run.step() }

  never_rested = run.cluster.controllers.filter(controller => controller.run_time == 120)
  expect never_rested.map(controller => controller.unit) == []
}

test "units wear evenly when they have to queue for relief" {
  policy = Policy { units: 10, need: each(5..10), turn: 10, timeout: 3 }
  var run = Simulation(Scenario { policy })
  for _ in 0..600 { _ = run.step() }

  run_times = run.cluster.controllers.map(controller => controller.run_time).sorted()
  expect run_times[9] - run_times[0] <= 10 + 3
}

// Three standbys are cut off for a while, so that their hours and rests differ, or tie. Some of the
// rests end in the very second that the crash is noticed.
test "just those that are first in line cover for a crash, and at once" {
  need = each(1, 2)
  min_rest = each(0..45)
  cuts =
    each([(20, 8), (20, 8), (20, 8)], [(12, 20), (35, 6), (24, 6)], [(30, 8), (12, 28), (12, 6)])
  standbys = [Unit(need), Unit(need + 1), Unit(need + 2)]

  var outages = List<Outage>()
  for at, (from, length) in cuts { outages.push(outage(:cut, [standbys[at]], from, length)) }

  crashed = List.filled_by(need, unit => Unit(unit))
  outages.push(outage(:crash, crashed, from: 60, length: 60))

  policy = Policy { units: need + 3, need, turn: 1000, timeout: 4, min_rest }
  var run = Simulation(Scenario { policy, plan: Plan { outages } })
  for _ in 0..63 { _ = run.step() }
  expect run.cluster.count_cooling() == 0

  line = standbys.sorted_by(unit => {
    off_since = run.meters[unit].off_since else panic("a standby is off")
    (63 - off_since < min_rest, run.cluster.controllers[unit].run_time, unit)
  })

  for _ in 0..20 {
    _ = run.step()
    expect standbys.filter(unit => run.cluster.is_cooling(unit)) == line[..need].sorted()
  }
}

// One unit keeps returning within ten timeouts. In a twin of the run, it stays down from its second
// crash on. Its peers have to do just the same in both.
test "a unit that keeps crashing cools when it's up, and is covered for like one that's down" (
  seed: u32,
  min_rest: Limit,
  min_run: Limit,
  has_faults: Bool,
) {
  var rng = random.new(seed)
  timeout = rng.between(3, 8)
  policy = Policy { units: 4, need: rng.between(1, 3), turn: 30, timeout, min_rest, min_run }
  faults = if has_faults { Faults { loss: 15, repeat: 20, delay: 1 } } else { Faults {} }
  shaky = Unit(rng.below(4))

  var crashes = List<Outage>(), returns_at = rng.below(60)
  longest_gap = rng.between(2, 10 * timeout)
  while returns_at < 300 {
    gap = rng.between(2, longest_gap)
    length = rng.between(1, gap - 1)
    returns_at += gap
    crashes.push(outage(:crash, [shaky], returns_at - length, length))
  }

  scenario = Scenario { policy, faults, orders: random_orders(seed), seed }
  second_crash = crashes[1].span.from
  stays_down = Plan { outages: [crashes[0], outage(:crash, [shaky], second_crash, 300)] }
  var run = Simulation(Scenario { ..scenario, plan: Plan { outages: crashes } })
  var twin = Simulation(Scenario { ..scenario, plan: stays_down })
  for now in 0..300 {
    _ = run.step()
    _ = twin.step()
    if now >= second_crash {
      expect run.cluster.is_cooling(shaky) or run.cluster.is_down[shaky]
    }

    for unit, controller in run.cluster.controllers {
      if unit == shaky { continue }

      expect controller.is_cooling() == twin.cluster.is_cooling(unit)
      expect controller.duty() == twin.cluster.controllers[unit].duty()
    }
  }

  expect run.network.counts == twin.network.counts
}

// Works out who is unsteady from the times of the returns alone.
test "just the unsteady units are reported so, and none of their messages is counted" (seed: u32) {
  var run = Simulation(Scenario {
    policy: Policy { units: 4, need: 2, turn: 30, timeout: 3 },
    plan: Plan { crash_every: 10, cut_every: 40, longest: 10 },
    seed,
  })

  var returned_at = Map<Unit, Seconds>(), steady_at = [0; 4]
  for now in 0..300 {
    sent_before = run.network.counts.sent
    for event in run.step() {
      :returned(unit, is_unsteady, _) = event else continue
      expect is_unsteady == (returned_at.get(unit) is some(last) and now - last <= 30)
      returned_at[unit] = now
      if is_unsteady { steady_at[unit] = now + 30 }
    }

    senders = [0, 1, 2, 3].count(unit => not run.cluster.is_down[unit] and now >= steady_at[unit])
    expect run.network.counts.sent - sent_before == 3 * senders
  }
}

// Crashes and cuts of five units, close together. One of them outlasts the run.
fn burst_of_outages(edit rng: random.Rng) -> List<Outage> {
  var outages = List<Outage>()
  for at in 0..rng.between(2, 5) {
    unit = Unit(rng.below(5))
    from = rng.between(100, 110)
    length = if at == 0 { 1000 } else { rng.between(1, 15) }
    outages.push(outage(if rng.below(4) == 0 { :cut } else { :crash }, [unit], from, length))
  }

  outages
}

// How long each unit had waited for relief as of the last second, if it was in the standby's reach
// and nobody else there had its job. A message is proved to give its sender's true wait.
fn Simulation.waits(self, standby: Unit) -> Map<Unit, Seconds> {
  then = @now - 1
  peers = @cluster.controllers.filter(peer => {
    @cluster.can_send(peer.unit, then) and not @outages.separates(peer.unit, standby)
  })

  var waits = Map<Unit, Seconds>()
  for peer in peers {
    duty = peer.duty() else continue
    if peers.any(other => other.duty()?.supersedes(duty) == true) { continue }

    waits[peer.unit] = peer.message_to(standby, then).wait.when_sent
  }

  waits
}

test "after a calm timeout, the longest wait goes first, whatever outages came before" (
  seed: u32,
  has_orders: Bool,
) {
  var rng = random.new(seed)
  policy = Policy {
    units: 5,
    need: rng.between(2, 3),
    turn: 20,
    timeout: rng.between(3, 5),
    min_rest: rng.below(30),
    min_run: rng.below(21),
  }

  plan = Plan { outages: burst_of_outages(edit rng) }
  orders: List<Order> = if has_orders { random_orders(seed) } else { [] }
  var run = Simulation(Scenario { policy, plan, orders }), calm_since = 0
  for now in 0..300 {
    before = copy run
    for event in run.step() {
      if event is :crashed(_) | :returned(_, _, _) | :cut_off(_) | :reconnected(_) {
        calm_since = now
      }

      :changed(standby, :relieving(first), _) = event else continue
      if now - calm_since < policy.timeout { continue }

      wait = before.cluster.controllers[first].message_to(standby, now - 1).wait.when_sent
      for _, other in before.waits(standby) { expect other <= wait }
    }
  }
}
