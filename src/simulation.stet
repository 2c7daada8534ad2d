// Runs a cluster a second at a time, and watches the room from outside.
import random
import ./cluster { Cluster, cools_after }
import ./controller { Change }
import ./meter { Meter }
import ./network { Faults, Network }
import ./orders { Order, Schedule }
import ./outages { Outages, Plan }
import ./protocol { Policy, Seconds, Unit }

// The same scenario always gives the same run.
pub data Scenario {
  policy: Policy,
  faults: Faults = Faults {},
  plan: Plan = Plan {},
  orders: List<Order> = [],
  seed: Int = 1,
}

// `early_after` marks an early start, with how long the unit had been off.
pub type Event =
  | changed(Unit, Change, early_after: Seconds?)
  | crashed(Unit)
  | returned(Unit, is_unsteady: Bool, early_after: Seconds?)
  | cut_off(List<Unit>)
  | reconnected(List<Unit>)
  | ordered(Unit, had_turn: Bool)
  | short(cooling: Int)  // The room has become short, or the size of its shortage has changed.
  | restored(after: Seconds)

pub data Totals {
  handovers: Int = 0,
  shortages: Int = 0,
  time_short: Seconds = 0,
  longest_shortage: Seconds = 0,
}

type Shortage { began_at: Seconds, cooling: Int }

pub type Simulation {
  pub readonly cluster: Cluster,
  pub readonly network: Network,
  pub readonly outages: Outages,
  pub readonly schedule: Schedule,
  pub readonly meters: List<Meter>,
  pub readonly now: Seconds = 0,
  pub readonly totals: Totals = Totals {},
  shortage: Shortage? = none,
}
  claim @meters.size == @cluster.policy.units

  // No start or stop gets past a unit's meter.
  claim every unit, meter in @meters { (meter.off_since is none) == @cluster.is_cooling(unit) }

pub fn Simulation.new(scenario: Scenario) -> Simulation {
  Simulation {
    cluster: Cluster(scenario.policy),
    network: Network(scenario.faults, random.stream(scenario.seed, 0)),
    outages: Outages(scenario.plan, scenario.policy.units, random.stream(scenario.seed, 1)),
    schedule: Schedule(scenario.orders),
    meters: List.filled(scenario.policy.units, Meter()),
  }
}

// Simulates the second that begins at `now`, and returns what happened in it.
pub fn Simulation.step(edit self) -> List<Event> {
  // The totals count every second that the room is really short, and every handover that's
  // returned.
  claim @totals.time_short
    == old @totals.time_short + Int(@cluster.count_cooling() < @cluster.policy.need)
  claim @totals.handovers == old @totals.handovers + result.count(event => is_handover(event))

  // Every start that's returned is counted, and as early if it's marked.
  claim every unit, meter in @meters { counts(old @meters[unit], meter, unit, result) }

  // Each unit that's named for this second has one order reported, and no other unit has any. It's
  // said to have had a turn if it began the second with a duty, and isn't down in it.
  claim every unit in 0..@cluster.policy.units {
    count_orders(result, unit) == Int(old @schedule.names(unit, old @now))
  }

  claim every event in result {
    if event is :ordered(unit, had_turn) {
      unit < @cluster.policy.units
        and had_turn
          == (old @cluster.controllers[unit].duty() is not none and not @cluster.is_down[unit])
    }
  }

  claim @now == old @now + 1 and identical(@schedule, old @schedule)

  min_rest = @cluster.policy.min_rest
  var events = @apply_outages()
  if @schedule.has_any(@now) { events.append(@give_orders()) }

  spec before = @cluster
  changes = @cluster.advance(@now)
  for at, (unit, change) in changes {
    invariant every other, meter in @meters {
      (meter.off_since is none) == cools_after(changes[..at], other, before.is_cooling(other))
    }

    invariant every other, meter in @meters { counts(old @meters[other], meter, other, events) }
    invariant @totals.handovers == old @totals.handovers + events.count(event => is_handover(event))

    if change.replacement() is not none { @totals.handovers += 1 }
    if change.is_stop() { @meters[unit].stop(@now) }
    early_after = if change.is_start() { @meters[unit].start(@now, min_rest) } else { none }
    events.push(:changed(unit, change, early_after: early_after))
  }

  if @watch_room(@cluster.count_cooling()) is some(event) { events.push(event) }
  @send_messages()
  @now += 1
  events
}

spec fn is_handover(event: Event) -> Bool {
  event is :changed(_, change, _) and change.replacement() is not none
}

spec fn count_orders(events: [Event], unit: Int) -> Int {
  events.count(event => event is :ordered(who, _) and who == unit)
}

spec fn counts(before: Meter, after: Meter, unit: Int, events: [Event]) -> Bool {
  after.starts == before.starts + events.count(event => is_start_of(event, unit))
    and after.early_starts == before.early_starts + events.count(event => is_early_for(event, unit))
}

spec fn is_start_of(event: Event, unit: Int) -> Bool {
  match event {
    :changed(who, change, _) => who == unit and change.is_start()
    :returned(who, _, _) => who == unit
    else => false
  }
}

spec fn is_early_for(event: Event, unit: Int) -> Bool {
  (event is :changed(who, _, some(_)) | :returned(who, _, some(_))) and who == unit
}

fn Simulation.apply_outages(edit self) -> List<Event> {
  claim every unit, meter in @meters { counts(old @meters[unit], meter, unit, result) }
  claim result.count(event => is_handover(event)) == 0
  claim every event in result { event is not :ordered(_, _) }
  claim every unit, controller in @cluster.controllers {
    controller.duty() == old @cluster.controllers[unit].duty()
  }

  var events = List<Event>()
  turnover = @outages.advance(@now)
  if not turnover.reconnected.is_empty() { events.push(:reconnected(turnover.reconnected)) }
  for outage in turnover.begun {
    if outage.kind is :cut { events.push(:cut_off(outage.span.units)) }
  }

  for unit in 0..@cluster.policy.units {
    invariant every other, meter in @meters { counts(old @meters[other], meter, other, events) }

    is_down = @outages.is_down(unit)
    if is_down == @cluster.is_down[unit] { continue }

    if is_down {
      @cluster.crash(unit)
      @meters[unit].stop(@now)
      events.push(:crashed(unit))
    } else {
      @cluster.restart(unit, @now)
      early_after = @meters[unit].start(@now, @cluster.policy.min_rest)
      is_unsteady = @cluster.controllers[unit].is_unsteady(@now)
      events.push(:returned(unit, is_unsteady: is_unsteady, early_after: early_after))
    }
  }

  events
}

fn Simulation.give_orders(edit self) -> List<Event> {
  claim every unit in 0..@cluster.policy.units {
    count_orders(result, unit) == Int(@schedule.names(unit, @now))
  }

  claim every event in result {
    event is :ordered(unit, had_turn)
      and unit < @cluster.policy.units
      and had_turn == (old @cluster).is_on_duty(unit)
  }

  // Just the turns of the units that are named end, and none is lengthened.
  claim every unit, controller in @cluster.controllers {
    end = old @cluster.controllers[unit].turn_ends_at()
    is_ended = @schedule.names(unit, @now) and (old @cluster).is_on_duty(unit)
    controller.turn_ends_at() == if is_ended and end is some(at) { min(at, @now) } else { end }
  }

  var events = List<Event>()
  for unit in 0..@cluster.policy.units {
    invariant every other, controller in @cluster.controllers {
      end = old @cluster.controllers[other].turn_ends_at()
      is_ended = other < unit and @schedule.names(other, @now) and (old @cluster).is_on_duty(other)
      controller.turn_ends_at() == if is_ended and end is some(at) { min(at, @now) } else { end }
    }

    if not @schedule.names(unit, @now) { continue }

    had_turn = @cluster.end_turn(unit, @now)
    events.push(:ordered(unit, had_turn: had_turn))
  }

  events
}

fn Simulation.watch_room(edit self, cooling: Int) -> Event? {
  // Every second that's short is counted, and no other.
  claim @totals.time_short == old @totals.time_short + Int(cooling < @cluster.policy.need)

  if cooling >= @cluster.policy.need {
    ended = try @shortage.take()
    return :restored(after: @now - ended.began_at)
  }

  is_news = @shortage?.cooling != cooling
  began_at = @shortage?.began_at else @now
  if @shortage is none { @totals.shortages += 1 }
  @shortage = Shortage { began_at, cooling }
  @totals.time_short += 1
  @totals.longest_shortage = max(@totals.longest_shortage, @now + 1 - began_at)
  if is_news { :short(cooling: cooling) } else { none }
}

fn Simulation.send_messages(edit self) {
  units = @cluster.policy.units
  for from in 0..units {
    if not @cluster.can_send(from, @now) { continue }
    for to in 0..units {
      if from == to { continue }
      if @outages.separates(from, to) {
        @network.block()
        continue
      }

      @network.carry(travel_time => @cluster.send(from, to, @now, arrives_at: @now + travel_time))
    }
  }
}
