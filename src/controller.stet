// The rules that each controller follows. They use no ports: the caller passes in the time and the
// messages that arrive, calls `tick` once a second, and then sends `message_to` to each peer,
// unless the unit is unsteady.
part claims/receive, claims/terms, claims/tick

import ./peers { Peers }
import ./protocol {
  Duty, ExtraKind, Handover, Message, Policy, Seconds, Status, Unit, Wait, is_past,
}

// A unit's turn at a duty.
data Turn {
  duty: Duty,
  ends_at: Seconds,
  confirms: Handover? = none,  // the request that this turn began with
  requests: Handover? = none,  // the open request to be relieved of it
}

// A unit that's cooling without a duty.
data Extra {
  needed_at: Seconds,  // the last time that it had a reason to run
  alone_at: Seconds,   // the last time that it had no peer in contact, or else when it became extra
  kind: ExtraKind,
}

// A unit that starts for a request promises to cool for as long as its confirmation could count. A
// full turn outlasts that, but one that the operator ends may not.
data Promise {
  request: Handover,
  until: Seconds,  // the last second in which the unit may not rest
}

type Role = standby(since: Seconds) | extra(Extra) | on_duty(Turn)

// A change in what a unit is doing.
pub type Change =
  | relieving(Unit)              // It started cooling, at this unit's request.
  | relieved_by(Unit)            // It rests, since this unit has confirmed.
  | relieved_but_needed(Unit)    // This unit has confirmed, but it cools on for a silent one.
  | relieved_but_promised(Unit)  // This unit has confirmed, but it cools on for its promise.
  | lost_contact                 // It started cooling, since every peer is silent.
  | covering                     // It started cooling, since a running unit is silent.
  | took_duty                    // It was extra, and has begun a turn in a silent unit's place.
  | superseded_by(Unit)          // It cools on as an extra, since this unit now has its duty.
  | stood_down                   // It was extra, and rests.

// Returns the unit that took the job, if this change is a handover.
pub fn Change.replacement(self) -> Unit? {
  match self {
    :relieved_by(other) | :relieved_but_needed(other) | :relieved_but_promised(other) => other
    :relieving(_) | :lost_contact | :covering | :took_duty | :superseded_by(_) | :stood_down => none
  }
}

pub fn Change.is_start(self) -> Bool { self is :relieving(_) | :lost_contact | :covering }

pub fn Change.is_stop(self) -> Bool { self is :relieved_by(_) | :stood_down }

pub type Controller {
  pub readonly unit: Unit,
  pub readonly policy: Policy,
  pub readonly run_time: Seconds = 0,
  pub readonly started_at: Seconds,  // when it last went from off to cooling
  role: Role,
  pub readonly peers: Peers,

  // For the request that it last started for, even if it has since crashed or lost that duty.
  promise: Promise? = none,

  returned_at: Seconds? = none,  // when it last came back from a crash
  steady_at: Seconds? = none,    // when its latest time of being unsteady ends
}
  claim @unit < @policy.units and @peers.fits(@policy)
  claim if @role is :on_duty(turn) { turn.duty.holder == @unit }
  claim if @role is :on_duty(turn) and turn.requests is some(request) {
    request.from == @unit
      and request.asked_at >= turn.ends_at
      and @has_had_least_run(request.asked_at)
      and not @is_unsteady(request.asked_at)
  }

  // A unit has to rest before it can start for another request.
  claim every method {
    @started_for() == (old self).started_for() or not (old self).is_cooling()
  }

pub spec fn Controller.started_for(self) -> Handover? { @promise?.request }

// Nobody has run yet, so the lowest numbers take the first turns. Those are staggered, or the units
// would all ask for the same replacement at once, turn after turn. The others cool until they hear
// that they aren't needed.
pub fn Controller.new(unit: Unit, policy: Policy, now: Seconds) -> Controller {
  require unit < policy.units
  claim result.is_needed(now) and result.run_time == 0 and result.started_at == now
  claim result.returned_at is none and not result.is_unsteady(now)

  role: Role = if unit < policy.need {
    ends_at = now + policy.turn - policy.turn / policy.need * (policy.need - 1 - unit)
    :on_duty(Turn { duty: Duty { slot: unit, term: 0, holder: unit }, ends_at })
  } else {
    extra_from(now)
  }

  Controller { unit, policy, started_at: now, role, peers: Peers(policy, now) }
}

fn extra_from(now: Seconds, kind: ExtraKind = :ordinary) -> Role {
  :extra(Extra { needed_at: now, alone_at: now, kind })
}

// Starts again after a crash. Only the running time, the duty, the end of its turn, its promise and
// the time of its last return survive one, so a real controller has to save a new duty before it
// sends another message.
pub fn Controller.restart(edit self, now: Seconds) {
  claim @is_cooling() and @is_needed(now) and @duty() == (old self).duty()
  claim @turn_ends_at() == (old self).turn_ends_at() and @run_time == old @run_time
  claim @started_at == now and @promise == old @promise and not @cools_on_after_handover()

  // All that was asked or heard before the crash is forgotten.
  claim @requests() is none and @confirms() is none
  claim @peers == Peers(@policy, now)
  claim keeps_promises(old self, self, now, heard: none)

  // A return within ten timeouts of the last makes the unit unsteady for ten, and no other does.
  spec ten_timeouts = 10 * (old @policy).timeout
  spec keeps_crashing = (old @returned_at) is some(last) and now - last <= ten_timeouts
  claim @returned_at == now
  claim every time: Seconds {
    @is_unsteady(time) == (keeps_crashing and time < now + ten_timeouts)
  }

  is_repeat = @returned_at is some(last) and now - last <= @policy.unsteady_time()
  @steady_at = if is_repeat { now + @policy.unsteady_time() } else { none }
  @returned_at = now
  @started_at = now
  @peers = Peers(@policy, now)
  @role = match @role {
    :on_duty(turn) => :on_duty(Turn { duty: turn.duty, ends_at: turn.ends_at })
    :standby(_) | :extra(_) => extra_from(now)
  }
}

// Ends the turn on the operator's order, and returns whether there was one. A real controller has
// to save the new end, as it does a new duty.
pub fn Controller.end_turn(edit self, now: Seconds) -> Bool {
  claim result == ((old self).duty() is not none)

  // A turn that's already over keeps its end, so none is lengthened. Nothing else changes.
  claim if (old @role) is :on_duty(turn) and now < turn.ends_at {
    self == Controller { ..old self, role: :on_duty(Turn { ..turn, ends_at: now }) }
  } else {
    self == old self
  }

  :on_duty(turn) = @role else return false
  @role = :on_duty(Turn { ..turn, ends_at: min(turn.ends_at, now) })
  true
}

pub fn Controller.is_cooling(self) -> Bool { @role is not :standby(_) }

// A unit that keeps crashing might never be silent for a timeout, so nobody would cover for it.
// While it's unsteady, it cools and listens, but sends nothing.
pub fn Controller.is_unsteady(self, now: Seconds) -> Bool { @steady_at is some(at) and now < at }

// Whether the unit is on standby, and has been off for long enough to relieve another.
pub spec fn Controller.is_rested(self, now: Seconds) -> Bool {
  @role is :standby(since) and now - since >= @policy.min_rest
}

fn rest_left(since: Seconds, policy: Policy, now: Seconds) -> Seconds {
  max(policy.min_rest - (now - since), 0)
}

pub spec fn Controller.has_had_least_run(self, now: Seconds) -> Bool {
  now >= @started_at + @policy.min_run
}

fn Controller.is_too_soon_to_rest(self, now: Seconds) -> Bool {
  now - @started_at < @policy.min_run or @is_unsteady(now)
}

// While it's too soon to rest, a unit isn't waiting for relief, even if its turn is over.
fn Controller.is_waiting(self, turn: Turn, now: Seconds) -> Bool {
  now >= turn.ends_at and not @is_too_soon_to_rest(now)
}

spec fn Controller.true_wait(self, now: Seconds) -> Seconds {
  if @has_had_least_run(now) and @turn_ends_at() is some(end) { max(now - end, 0) } else { 0 }
}

fn Controller.wait_at(self, now: Seconds) -> Seconds {
  if @role is :on_duty(turn) and @is_waiting(turn, now) { now - turn.ends_at } else { 0 }
}

pub fn Controller.duty(self) -> Duty? {
  if @role is :on_duty(turn) { turn.duty } else { none }
}

pub spec fn Controller.turn_ends_at(self) -> Seconds? {
  if @role is :on_duty(turn) { turn.ends_at } else { none }
}

pub fn Controller.requests(self) -> Handover? {
  if @role is :on_duty(turn) { turn.requests } else { none }
}

pub fn Controller.confirms(self) -> Handover? {
  if @role is :on_duty(turn) { turn.confirms } else { none }
}

pub fn Controller.message_to(self, to: Unit, now: Seconds) -> Message {
  require not @is_unsteady(now)

  // Only a running unit confirms.
  claim result.confirms == @confirms() and (result.confirms is none or @is_cooling())

  // A unit gives its true status, rest, hours and wait for relief.
  claim match result.status {
    :standby(left) => @role is :standby(since) and left == max(since + @policy.min_rest - now, 0)
    :extra(kind) => @role is :extra(extra) and kind == extra.kind
    :on_duty(duty) => @is_cooling() and @duty() == duty
  }

  claim result.run_time == @run_time and result.requests == @requests()
  claim result.wait.when_sent == @true_wait(now)
  claim result.wait.a_second_later == @true_wait(now + 1)

  claim result.from == @unit and result.to == to
  claim result.sent_at == now and result.echo == @peers.echo_for(to)

  status: Status = match @role {
    :standby(since) => :standby(rest_left: rest_left(since, @policy, now))
    :extra(extra) => :extra(extra.kind)
    :on_duty(turn) => :on_duty(turn.duty)
  }

  Message {
    from: @unit,
    to,
    sent_at: now,
    echo: @peers.echo_for(to),
    status,
    run_time: @run_time,
    wait: Wait { when_sent: @wait_at(now), a_second_later: @wait_at(now + 1) },
    requests: @requests(),
    confirms: @confirms(),
  }
}

// A request expires after a timeout, so that's the longest that a replacement has to promise.
fn is_open(request: Handover, policy: Policy, now: Seconds) -> Bool {
  now - request.asked_at <= policy.timeout
}

pub fn Controller.receive(edit self, message: Message, now: Seconds) -> Change? {
  // These say exactly what a message does. Every one is noted, but only a fresh one does more.
  claim @peers == (old @peers).after_hearing(message, now)
  claim @run_time == old @run_time and keeps_time(old self, self, now)
  claim if (old @peers).is_fresh(message, now) {
    times_promise(old self, self, result, message, now) and match old @role {
      :standby(_) => answers_request(old self, self, result, message, now)
      :extra(_) => carries_on(old self, self, result)
      :on_duty(_) => yields_to_newer_duty(old self, self, result, message, now)
    }
  } else {
    carries_on(old self, self, result) and @promise == old @promise
  }

  // The rest follow from those, and have to hold however the rules may change. A unit rests only on
  // a good confirmation, with no slot vacant, and once it has had its least run.
  claim if (old self).is_cooling() and not @is_cooling() {
    (old self).is_confirmed_by(message, now)
      and @peers.vacancies(now) == 0
      and if is_past((old self).requests(), now) { @has_had_least_run(now) }
  }

  // It confirms one request for each time that it starts, and starts for none before it's rested.
  claim if @confirms() is some(request) and (old self).confirms() != request {
    (old self).is_rested(now) and message.requests == request and request.to == @unit
  }

  claim if is_past((old self).requests(), now) { keeps_promises(old self, self, now, message) }
  claim reports_switch(result, (old self).is_cooling(), @is_cooling())

  if not @peers.hear(message, now) { return none }

  @shorten_promise(message, now)
  :on_duty(theirs) = message.status else return none

  match @role {
    :standby(since) => @consider_request(since, theirs, message, now)
    :extra(_) => none
    :on_duty(turn) => if theirs.supersedes(turn.duty) { @give_up_duty(message, now) } else { none }
  }
}

// A promise ends on word that its request is closed. It still holds for this second, so the order
// of the second's messages makes no difference.
fn Controller.shorten_promise(edit self, message: Message, now: Seconds) {
  if edit @promise is some(promise) and now < promise.until and message.closes(promise.request) {
    promise.until = now
  }
}

// Starts this standby unit in the sender's slot, if the message has a request that it can accept.
fn Controller.consider_request(
  edit self,
  since: Seconds,
  theirs: Duty,
  message: Message,
  now: Seconds,
) -> Change? {
  proved require not @is_cooling()

  request = try message.requests
  if request.to != @unit { return none }

  // The asker may have missed that this unit has run again since it said that it was rested.
  if rest_left(since, @policy, now) > 0 { return none }
  if @peers.has_longer_wait(message, now) { return none }

  duty = Duty { slot: theirs.slot, term: theirs.term + 1, holder: @unit }
  @role = :on_duty(Turn { duty, ends_at: now + @policy.turn, confirms: request })
  @started_at = now
  @promise = Promise { request, until: now + @policy.timeout }
  :relieving(message.from)
}

// Leaves the slot to the sender, which has a newer duty there.
fn Controller.give_up_duty(edit self, message: Message, now: Seconds) -> Change {
  if not @is_confirmation(message, now) {
    @role = extra_from(now)
    return :superseded_by(message.from)
  }

  // While another slot is vacant, the room needs this unit even though it has been relieved.
  if @peers.count_vacancies(now) > 0 {
    @role = extra_from(now, :after_handover)
    return :relieved_but_needed(message.from)
  }

  // The unit that this one relieved may yet rest on its word, so that has to stay true.
  if @promise is some(promise) and now <= promise.until {
    @role = extra_from(now, :after_handover)
    return :relieved_but_promised(message.from)
  }

  @role = :standby(since: now)
  :relieved_by(message.from)
}

fn Controller.is_confirmation(self, message: Message, now: Seconds) -> Bool {
  request = @requests() else return false
  message.confirms == request and message.from == request.to and is_open(request, @policy, now)
}

pub fn Controller.tick(edit self, now: Seconds) -> Change? {
  // These say exactly what a second does. Each second of cooling counts toward the unit's hours.
  claim @run_time == old @run_time + Int(@is_cooling()) and keeps_time(old self, self, now)
  claim @peers == old @peers and @promise == old @promise
  claim match old @role {
    :standby(_) => covers_in_line(old self, self, result, now)
    :extra(extra) => takes_over_or_stands_down(old self, self, result, extra, now)
    :on_duty(turn) => asks_for_relief(old self, self, result, turn, now)
  }

  // The rest follow from those, and have to hold however the rules may change. A unit with no peer
  // in contact is cooling.
  claim if @peers.is_alone(now) { @is_cooling() }

  // Only an extra rests without a handover, and only if enough others say that they're running.
  claim if (old self).is_cooling() and not @is_cooling() {
    (old self).duty() is none
      and @peers.vacancies(now) == 0
      and @peers.count_on_duty(now) >= @policy.need
  }

  // After a handover, an extra leaves a silent unit's place to an ordinary one.
  claim if (old self).cools_on_after_handover() and @duty() is not none {
    every other in 0..@policy.units { not @peers.says_extra(other, :ordinary, now) }
  }

  claim keeps_promises(old self, self, now, heard: none)
  claim reports_switch(result, (old self).is_cooling(), @is_cooling())

  change = match @role {
    :standby(since) => @tick_on_standby(since, now)
    :extra(extra) => @tick_as_extra(extra, now)
    :on_duty(turn) => {
      @tick_on_duty(turn, now)
      none
    }
  }

  if @is_cooling() { @run_time += 1 }
  change
}

// Cooling comes first, so being rested only decides a unit's place in line.
fn Controller.tick_on_standby(edit self, since: Seconds, now: Seconds) -> Change? {
  if @peers.is_alone(now) {
    @role = extra_from(now)
    @started_at = now
    return :lost_contact
  }

  vacancies = @peers.count_vacancies(now)
  is_rested = rest_left(since, @policy, now) == 0
  if vacancies == 0 or @peers.count_ahead_of(@unit, @run_time, is_rested, now) >= vacancies {
    return none
  }

  @role = extra_from(now)
  @started_at = now
  :covering
}

// An extra waits out a quiet timeout before it stands down. By then every report that it holds was
// sent after it was last needed, and a flickering link can't switch it on and off each second.
fn Controller.tick_as_extra(edit self, extra: Extra, now: Seconds) -> Change? {
  if @peers.is_alone(now) {
    @role = extra_from(now, extra.kind)
    return none
  }

  if @peers.count_vacancies(now) > 0 {
    if @duty_to_take(extra, now) is some(duty) {
      @role = :on_duty(Turn { duty, ends_at: now + @policy.turn })
      return :took_duty
    }

    @role = :extra(Extra { ..extra, needed_at: now })
    return none
  }

  if now - extra.needed_at <= @policy.timeout or @is_too_soon_to_rest(now) { return none }
  if not @peers.is_every_slot_filled(now) { return none }

  @role = :standby(since: now)
  :stood_down
}

// An extra is cooling anyway, so it's slow to take a duty. That keeps a unit that was cut off from
// ousting a healthy one as it comes back. Extras go one at a time.
fn Controller.duty_to_take(self, extra: Extra, now: Seconds) -> Duty? {
  if now - extra.alone_at <= @policy.timeout or @peers.has_extra_before(@unit, extra.kind, now) {
    return none
  }

  (slot, latest_term) = try @peers.abandoned_slot(now)
  Duty { slot, term: latest_term + 1, holder: @unit }
}

fn Controller.tick_on_duty(edit self, turn: Turn, now: Seconds) {
  proved require @role == :on_duty(turn)

  if @is_waiting(turn, now) {
    @role = :on_duty(Turn { ..turn, requests: @request_for_relief(now) })
  }
}

// Keeps to the open request while its unit could still accept it, and otherwise chooses afresh. If
// the least worn standby isn't rested, this unit waits for it and asks nobody.
fn Controller.request_for_relief(self, now: Seconds) -> Handover? {
  if @requests() is some(request)
      and is_open(request, @policy, now)
      and @peers.says_rested(request.to, now) {
    return request
  }

  to = try @peers.least_worn_standby(now)
  if @peers.says_rested(to, now) { Handover { from: @unit, to, asked_at: now } } else { none }
}
