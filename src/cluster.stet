// The controllers, and the messages that are on their way between them. Whoever drives a cluster
// decides which messages are sent, how often and how slowly, and when controllers crash. Its claims
// hold whatever it decides, as long as time doesn't run backward.
part proofs/handovers, proofs/silence

import ./controller { Change, Controller, keeps_promises }
import ./protocol { Duty, Handover, Message, Policy, Seconds, Unit, is_past }

pub type Cluster {
  pub readonly policy: Policy,
  pub readonly controllers: List<Controller>,
  pub readonly is_down: List<Bool>,
  in_flight: Map<Seconds, List<Message>> = Map(),  // by time of arrival
  clock: Seconds = 0,                              // the latest time that the driver has given

  // A list to use again, since growing a new one every second takes a good part of a run's time.
  empty_message_list: List<Message> = [],

  spoken_for_at: ProofOnly<List<Seconds>>,  // when a unit running in each slot last sent a message
  up_since: ProofOnly<List<Seconds>>,       // when each controller last started
}
  claim @is_down.size == @controllers.size == @policy.units
  claim @empty_message_list.is_empty()

  // A unit gives up a duty only for a newer one in its slot, so the newest is always held.
  claim every slot in 0..@policy.need { is_held(@controllers, Duty { slot, term: 0, holder: 0 }) }
  claim every _, messages in @in_flight { are_backed(@controllers, messages) }

  claim every unit, controller in @controllers { is_member(controller, unit, @policy, @clock) }

  // An unsteady unit cools whenever its controller is up.
  claim every controller in @controllers {
    controller.is_cooling() or not controller.is_unsteady(@clock)
  }

  // Every confirmation that could still count is true, wherever it is in the network.
  claim every controller in @controllers {
    is_kept(controller.confirms(), controller, @controllers, @clock)
  }

  claim every _, messages in @in_flight {
    every message in messages { is_truthful(message, @controllers, @clock) }
  }

  // No controller thinks that a slot was filled later than it really was.
  claim @spoken_for_at.size == @policy.need and @up_since.size == @policy.units
  claim every time in @spoken_for_at { time <= @clock }
  claim every unit, controller in @controllers {
    knows_only_the_past(controller, @spoken_for_at, @up_since[unit], @clock)
  }

  claim every _, messages in @in_flight {
    every message in messages { was_sent(message, @spoken_for_at, @clock) }
  }

// Whether some controller has this duty, or a newer one in the same slot.
spec fn is_held(controllers: [Controller], duty: Duty) -> Bool {
  any controller in controllers { holds(controller, duty) }
}

spec fn holds(controller: Controller, duty: Duty) -> Bool {
  controller.duty() is some(held) and held.slot == duty.slot and not duty.supersedes(held)
}

spec fn are_backed(controllers: [Controller], messages: [Message]) -> Bool {
  every message in messages {
    if message.status is :on_duty(duty) { is_held(controllers, duty) }
  }
}

// Whether this replacement is running, unless it has crashed, and last started to relieve this
// unit. It starts for one unit at a time, so it has to rest and start again before it relieves
// another.
spec fn is_running_for(replacement: Controller, unit: Unit) -> Bool {
  replacement.is_cooling() and replacement.started_for() is some(request) and request.from == unit
}

// Whether a unit has a peer in contact, and one that's ahead of it in line for each silent slot. A
// controller that has just restarted can't know yet which slots are silent.
spec fn may_rest(
  controller: Controller,
  silent_slots: Int,
  up_since: Seconds,
  now: Seconds,
) -> Bool {
  is_rested = controller.is_rested(now)
  not controller.peers.is_alone(now)
    and (now - up_since <= controller.policy.timeout
      or controller.peers.count_ahead_of(controller.unit, controller.run_time, is_rested, now)
        >= silent_slots)
}

// Whether a change keeps to the least rest and the least run, given the controllers as this second
// began.
spec fn spares_compressor(before: [Controller], unit: Unit, change: Change, now: Seconds) -> Bool {
  unit < before.size
    and (change is not :relieving(_)
      or before[unit].is_rested(now)
      or before[unit].policy.min_rest == 0)
    and (not change.is_stop()
      or before[unit].has_had_least_run(now)
      or before[unit].policy.min_run == 0)
}

// No unit is more rested, or further into its least run, than it was as this second began.
spec fn gain_no_time(before: [Controller], after: [Controller], now: Seconds) -> Bool {
  before.size == after.size and every unit, controller in after {
    (not controller.is_rested(now)
        or before[unit].is_rested(now)
        or controller.policy.min_rest == 0)
      and (controller.started_at == before[unit].started_at or controller.started_at == now)
  }
}

// Whether a unit is cooling, going by these changes alone.
pub spec fn cools_after(changes: [(Unit, Change)], unit: Int, was_cooling: Bool) -> Bool {
  (who, change) = changes.last() else return was_cooling
  if who == unit and (change.is_start() or change.is_stop()) { return change.is_start() }

  cools_after(changes[..changes.size - 1], unit, was_cooling)
}

spec fn has_handover(changes: [(Unit, Change)], unit: Int) -> Bool {
  any (who, change) in changes { who == unit and change is :relieved_by(_) }
}

pub fn Cluster.new(policy: Policy) -> Cluster {
  controllers = List.filled_by(policy.units, unit => Controller(unit, policy, 0))
  Cluster {
    policy,
    controllers,
    is_down: List.filled(policy.units, false),
    spoken_for_at: proof_only(range_list(0, policy.need).map(_ => 0)),
    up_since: proof_only(range_list(0, policy.units).map(_ => 0)),
  }
}

// A unit stops while its controller is down.
pub fn Cluster.is_cooling(self, unit: Unit) -> Bool {
  @controllers[unit].is_cooling() and not @is_down[unit]
}

// A unit that's down isn't on duty, though it keeps its duty for when it returns.
pub spec fn Cluster.is_on_duty(self, unit: Int) -> Bool {
  0 <= unit < @policy.units and not @is_down[unit] and @controllers[unit].duty() is not none
}

pub fn Cluster.count_cooling(self) -> Int {
  claim result == range_list(0, @controllers.size).count(unit => @is_cooling(unit))

  // The room is never short by more units than are down.
  claim result >= @policy.need - @is_down.count(is_down => is_down)

  proof every_slot_is_filled(@controllers, @policy.need)

  var count = 0
  for unit in 0..@controllers.size {
    invariant count + @is_down[..unit].count(is_down => is_down)
      >= @controllers[..unit].count(controller => controller.duty() is not none)

    if @is_cooling(unit) { count += 1 }
  }

  count
}

pub fn Cluster.crash(edit self, unit: Unit) { @is_down[unit] = true }

pub fn Cluster.restart(edit self, unit: Unit, now: Seconds) {
  require now >= @clock

  @clock = now
  @controllers[unit].restart(now)
  @is_down[unit] = false
  @up_since = proof_only(@up_since.with_item_at(unit, now))
}

// Gives the operator's order at a unit's panel, so no cut can stop it. Returns whether the unit had
// a turn to end.
pub fn Cluster.end_turn(edit self, unit: Unit, now: Seconds) -> Bool {
  require now >= @clock
  claim result == (old self).is_on_duty(unit)

  // An order starts and stops nobody, lengthens no turn, and changes no other unit at all.
  claim @is_down == old @is_down and every other, controller in @controllers {
    was = old @controllers[other]
    if other == unit and result {
      controller.duty() == was.duty()
        and was.turn_ends_at() is some(end)
        and controller.turn_ends_at() == min(end, now)
    } else {
      controller == was
    }
  }

  @clock = now
  not @is_down[unit] and @controllers[unit].end_turn(now)
}

pub fn Cluster.can_send(self, unit: Unit, now: Seconds) -> Bool {
  not @is_down[unit] and not @controllers[unit].is_unsteady(now)
}

// Sends one copy of what a controller has to tell a peer.
pub fn Cluster.send(edit self, from: Unit, to: Unit, now: Seconds, arrives_at: Seconds) {
  require @can_send(from, now) and from != to and now == @clock

  message = @controllers[from].message_to(to, now)
  prove if message.status is :on_duty(duty) { holds(@controllers[from], duty) }
  @in_flight.get_or_insert_by(arrives_at, () => replace(edit @empty_message_list, [])).push(message)
  @spoken_for_at = proof_only(
    if @controllers[from].duty() is some(duty) {
      @spoken_for_at.with_item_at(duty.slot, now)
    } else {
      @spoken_for_at
    }
  )
}

// Delivers the messages that arrive in this second, and ticks each controller that's up. Returns
// what changed, in order.
pub fn Cluster.advance(edit self, now: Seconds) -> List<(Unit, Change)> {
  require now >= @clock

  // In a handover, the replacement is really running, and for this unit alone.
  claim every (unit, change) in result {
    if change.replacement() is some(other) {
      other != unit and is_running_for(@controllers[other], unit)
    }
  }

  // No unit goes from a duty straight to rest without such a handover.
  claim every unit, controller in @controllers {
    if old @controllers[unit].duty() is not none and not controller.is_cooling() {
      has_handover(result, unit)
    }
  }

  // No unit starts to relieve another before it's rested, or rests before its least run is
  // complete.
  claim every (unit, change) in result { spares_compressor(old @controllers, unit, change, now) }

  // The changes tell which units are cooling, so no start or stop is left out.
  claim every unit in 0..@policy.units {
    @is_cooling(unit) == cools_after(result, unit, (old self).is_cooling(unit))
  }

  // Lost contact is always noticed, and so is a slot that no running unit has sent a message from
  // for a timeout, as after a crash.
  spec silent_slots = (old @spoken_for_at).count(time => now - time > (old @policy).timeout)
  claim every unit in 0..@policy.units {
    @is_down[unit]
      or @is_cooling(unit)
      or may_rest(@controllers[unit], silent_slots, @up_since[unit], now)
  }

  @clock = now
  var changes = List<(Unit, Change)>()
  var arrivals = @in_flight.swap_remove(now) else []
  for message in arrivals {
    invariant are_backed(@controllers, arrivals)
    invariant every other in arrivals { is_truthful(other, @controllers, now) }
    invariant are_reported(changes, old @controllers, @controllers, now)
    invariant are_honored(changes, @controllers, @policy, now)
    invariant gain_no_time(old @controllers, @controllers, now)
    invariant every other in 0..@policy.units {
      @is_cooling(other) == cools_after(changes, other, (old self).is_cooling(other))
    }

    if @is_down[message.to] { continue }
    if @deliver(message, now) is some(change) { changes.push((message.to, change)) }
  }

  arrivals.clear()
  @empty_message_list = arrivals

  for unit in 0..@controllers.size {
    invariant every done in 0..unit {
      @is_down[done]
        or @is_cooling(done)
        or may_rest(@controllers[done], silent_slots, @up_since[done], now)
    }

    invariant are_reported(changes, old @controllers, @controllers, now)
    invariant are_honored(changes, @controllers, @policy, now)
    invariant gain_no_time(old @controllers, @controllers, now)
    invariant every other in 0..@policy.units {
      @is_cooling(other) == cools_after(changes, other, (old self).is_cooling(other))
    }

    if @is_down[unit] { continue }
    proof silent_slots_are_vacant(@controllers[unit], @spoken_for_at, @up_since[unit], now)
    if @controllers[unit].tick(now) is some(change) { changes.push((unit, change)) }
  }

  changes
}

fn Cluster.deliver(edit self, message: Message, now: Seconds) -> Change? {
  proved require if message.status is :on_duty(duty) { is_held(@controllers, duty) }
  proved require now == @clock and is_truthful(message, @controllers, now)
  proved require was_sent(message, @spoken_for_at, now)
  claim every unit, controller in @controllers {
    keeps_promises(old @controllers[unit], controller, now, message)
  }

  claim if result is some(change) { is_honored(message.to, change, @controllers, @policy, now) }
  claim every duty: Duty {
    if is_held(old @controllers, duty) { is_held(@controllers, duty) }
  }

  // If the receiver gives up its duty, the newer one in this message is held by someone else.
  @controllers[message.to].receive(message, now)
}

proof fn every_slot_is_filled(controllers: [Controller], need: Int) {
  require every slot in 0..need { is_held(controllers, Duty { slot, term: 0, holder: 0 }) }
  claim controllers.count(controller => controller.duty() is not none) >= need

  protocol.one_unit_for_each_slot(controllers.map(controller => controller.duty()?.slot), need)
}
