// What one controller knows about the others, and how it detects silence.
//
// A message's own timestamp can't show how long it was on its way, since the clocks differ. But it
// echoes one of the receiver's timestamps, and can't be older than that. So a peer is in contact
// while it has echoed a recent one, which also shows that the link works in both directions.
part queue

import ./protocol { Duty, ExtraKind, Message, Policy, Seconds, Status, Unit, Wait, quickest_answer }

// What a peer said about itself, at some time between `echo` and `heard_at` by our clock.
pub data Report { status: Status, run_time: Seconds, wait: Wait, echo: Seconds, heard_at: Seconds }

type Peer { last_sent_at: Seconds? = none, report: Report? = none }

// Silence is timed for each slot too, so that a slot doesn't look vacant in mid-handover, when the
// old unit's message has come and the new one's hasn't.
pub data Slot { latest_term: Int = 0, filled_at: Seconds }

pub type Peers { timeout: Seconds, peers: List<Peer>, pub readonly slots: List<Slot> }

pub fn Peers.new(policy: Policy, now: Seconds) -> Peers {
  claim result.fits(policy) and result.is_alone(now)
  claim every slot in result.slots { slot.filled_at == now }

  Peers {
    timeout: policy.timeout,
    peers: List.filled(policy.units, Peer {}),
    slots: List.filled(policy.need, Slot { filled_at: now }),
  }
}

// Whether this covers the whole cluster, and times silence as the operator asked.
pub spec fn Peers.fits(self, policy: Policy) -> Bool {
  @timeout == policy.timeout and @peers.size == policy.units and @slots.size == policy.need
}

fn Peers.is_recent(self, time: Seconds, now: Seconds) -> Bool { now - @timeout <= time <= now }

// A repeated, overtaken or late message isn't fresh.
pub spec fn Peers.is_fresh(self, message: Message, now: Seconds) -> Bool {
  (message.echo is some(echo) and now - @timeout <= echo <= now)
    and not (@echo_for(message.from) is some(last) and message.sent_at <= last)
}

// Takes note of a message, and returns whether it's fresh.
pub fn Peers.hear(edit self, message: Message, now: Seconds) -> Bool {
  claim result == (old self).is_fresh(message, now)

  claim if result {
    @report(message.from, now) is some(report)
      and report.status == message.status
      and report.run_time == message.run_time
      and report.wait == message.wait
      and message.echo == report.echo
      and report.heard_at == now
  }

  // A stale message makes nobody reachable, and keeps nobody so. A fresh one speaks only for its
  // sender.
  claim every unit in 0..@peers.size {
    (result and unit == message.from) or @peers[unit].report == old @peers[unit].report
  }

  // The latest message from a peer is remembered, so that it and all before it are stale.
  claim every unit in 0..@peers.size {
    last = (old self).echo_for(unit)
    @echo_for(unit)
      == if unit == message.from { max(last else message.sent_at, message.sent_at) } else { last }
  }

  // Only fresh word from a unit that's running in a slot counts for that slot, and word from an
  // older holder never sets it back.
  claim every at, slot in @slots {
    had = old @slots[at]
    if result
        and message.status is :on_duty(duty)
        and duty.slot == at
        and message.echo is some(echo) {
      slot.latest_term == max(had.latest_term, duty.term)
        and slot.filled_at == max(had.filled_at, echo)
    } else {
      slot == had
    }
  }

  if @echo_for(message.from) is some(last) and message.sent_at <= last { return false }

  // Even a late message is echoed, or two peers that had lost contact could never regain it.
  @peers[message.from].last_sent_at = message.sent_at
  echo = message.echo else return false
  if not @is_recent(echo, now) { return false }

  @peers[message.from].report = Report {
    status: message.status,
    run_time: message.run_time,
    wait: message.wait,
    echo,
    heard_at: now,
  }

  if message.status is :on_duty(duty) {
    edit slot = @slots[duty.slot]
    slot.latest_term = max(slot.latest_term, duty.term)
    slot.filled_at = max(slot.filled_at, echo)
  }

  true
}

// What is known once a message has been heard. Claims use it, since they can't call `hear`.
pub spec fn Peers.after_hearing(self, message: Message, now: Seconds) -> Peers {
  var peers = self
  _ = peers.hear(message, now)
  peers
}

pub fn Peers.echo_for(self, unit: Unit) -> Seconds? { @peers[unit].last_sent_at }

// Returns a peer's latest report, or none if it's out of contact.
pub fn Peers.report(self, unit: Unit, now: Seconds) -> Report? {
  claim if @peers[unit].report is some(report) and 0 <= now - report.echo <= @timeout {
    result == report
  } else {
    result is none
  }

  report = try @peers[unit].report
  if @is_recent(report.echo, now) { report } else { none }
}

pub fn Peers.is_alone(self, now: Seconds) -> Bool {
  claim result == every unit in 0..@peers.size { @report(unit, now) is none }

  for unit in 0..@peers.size {
    if @report(unit, now) is not none { return false }
  }

  true
}

// Returns the slot that a reachable peer says it's running in.
pub fn Peers.slot_of(self, unit: Unit, now: Seconds) -> Size? {
  claim if @report(unit, now) is some(said) and said.status is :on_duty(duty) {
    result == duty.slot
  } else {
    result is none
  }

  report = try @report(unit, now)
  if report.status is :on_duty(duty) { duty.slot } else { none }
}

// Whether each of the room's slots has a reachable peer that says it's running there.
pub fn Peers.is_every_slot_filled(self, now: Seconds) -> Bool {
  claim if result { @count_on_duty(now) >= @slots.size }
  claim result == every slot in 0..@slots.size {
    any unit in 0..@peers.size { @slot_of(unit, now) is some(held) and held == slot }
  }

  held_slots = List.filled_by(@peers.size, unit => @slot_of(unit, now))
  for slot in 0..@slots.size {
    invariant every filled in 0..slot { held_slots.any(held => held is some(s) and s == filled) }

    if not held_slots.any(held => held is some(s) and s == slot) { return false }
  }

  proof protocol.one_unit_for_each_slot(held_slots, @slots.size)
  true
}

pub spec fn Peers.count_on_duty(self, now: Seconds) -> Int {
  range_list(0, @peers.size).count(unit => @slot_of(unit, now) is not none)
}

// Returns the running time of a peer that's reachable and on standby.
pub fn Peers.standby_run_time(self, unit: Unit, now: Seconds) -> Seconds? {
  claim if @report(unit, now) is some(said) and said.status is :standby(_) {
    result == said.run_time
  } else {
    result is none
  }

  report = try @report(unit, now)
  if report.status is :standby(_) { report.run_time } else { none }
}

// Whether a reachable peer has said that it's on standby and rested.
pub fn Peers.says_rested(self, unit: Unit, now: Seconds) -> Bool {
  claim result == (@report(unit, now) is some(said) and said.status is :standby(0))

  @report(unit, now)?.status == :standby(rest_left: 0)
}

// Returns the reachable standby unit that has run the least. The lowest number wins a tie.
pub fn Peers.least_worn_standby(self, now: Seconds) -> Unit? {
  claim (result is none) == every unit in 0..@peers.size { @standby_run_time(unit, now) is none }
  claim if result is some(chosen) {
    @standby_run_time(chosen, now) is some(least) and every unit in 0..@peers.size {
      if @standby_run_time(unit, now) is some(run_time) {
        least < run_time or (least == run_time and chosen <= unit)
      }
    }
  }

  var best: Unit? = none, least = 0
  for unit in 0..@peers.size {
    invariant if best is some(chosen) { chosen < unit and @standby_run_time(chosen, now) == least }
    invariant every other in 0..unit {
      if @standby_run_time(other, now) is some(time) {
        best is some(chosen) and (least < time or (least == time and chosen <= other))
      }
    }

    run_time = @standby_run_time(unit, now) else continue
    if best is none or run_time < least {
      best = unit
      least = run_time
    }
  }

  best
}

// Counts the slots that no peer has reported from for a timeout.
pub fn Peers.count_vacancies(self, now: Seconds) -> Int {
  claim result == @vacancies(now)

  @slots.count(slot => not @is_recent(slot.filled_at, now))
}

pub spec fn Peers.vacancies(self, now: Seconds) -> Int {
  @slots.count(slot => not (0 <= now - slot.filled_at <= @timeout))
}

// Returns a slot that has been vacant for a further timeout, and the latest term seen in it.
pub fn Peers.abandoned_slot(self, now: Seconds) -> (Size, Int)? {
  claim (result is none) == every slot in @slots { now - slot.filled_at <= 2 * @timeout }
  claim if result is some((at, term)) {
    at < @slots.size
      and now - @slots[at].filled_at > 2 * @timeout
      and term == @slots[at].latest_term
  }

  at = try @slots.find_where(slot => now - slot.filled_at > 2 * @timeout)
  (at, @slots[at].latest_term)
}

// Counts the reachable units that would fill a vacancy before this standby unit does: the extras,
// which are cooling already, then the rested standbys and then the others, less worn first.
//
// A message is a second old when it's read, so a peer that had a second to go is rested by now.
// Otherwise a unit whose rest has just ended would start, and so would the one that it overtook.
pub fn Peers.count_ahead_of(
  self,
  unit: Unit,
  run_time: Seconds,
  is_rested: Bool,
  now: Seconds,
) -> Int {
  claim result
    == range_list(0, @peers.size).count(other => @is_ahead(other, unit, run_time, is_rested, now))

  var count = 0
  for other in 0..@peers.size {
    report = @report(other, now) else continue
    count += Int(match report.status {
      :extra(_) => true
      :standby(rest_left) =>
        (rest_left > 1, report.run_time, other) < (not is_rested, run_time, unit)
      :on_duty(_) => false
    })
  }

  count
}

pub spec fn Peers.is_ahead(
  self,
  other: Unit,
  unit: Unit,
  run_time: Seconds,
  is_rested: Bool,
  now: Seconds,
) -> Bool {
  if @report(other, now) is some(said) and said.status is :standby(rest_left) {
    is_less_worn = said.run_time < run_time or (said.run_time == run_time and other < unit)
    if rest_left <= 1 { not is_rested or is_less_worn } else { not is_rested and is_less_worn }
  } else {
    @report(other, now)?.status is :extra(_)
  }
}

pub spec fn Peers.says_extra(self, unit: Unit, kind: ExtraKind, now: Seconds) -> Bool {
  @report(unit, now) is some(said) and said.status is :extra(theirs) and theirs == kind
}

// Whether a reachable extra comes before this one in taking a silent unit's place. One that has
// handed over has just had its turn, so the ordinary ones come first, and then the lowest number.
pub fn Peers.has_extra_before(self, unit: Unit, kind: ExtraKind, now: Seconds) -> Bool {
  claim result == any other in 0..@peers.size {
    (@says_extra(other, :ordinary, now) and (kind is :after_handover or other < unit))
      or (@says_extra(other, :after_handover, now) and kind is :after_handover and other < unit)
  }

  for other in 0..@peers.size {
    report = @report(other, now) else continue
    :extra(theirs) = report.status else continue
    if (theirs is :after_handover, other) < (kind is :after_handover, unit) { return true }
  }

  false
}
