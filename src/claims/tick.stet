// Exactly what a second does to a controller, for the claims of `Controller.tick`. Each rule
// compares the controller before and after, and is written apart from the code that it checks.
part of controller

// A standby starts if it's alone, or if more slots are vacant than it has units ahead of it.
spec fn covers_in_line(
  before: Controller,
  after: Controller,
  change: Change?,
  now: Seconds,
) -> Bool {
  ahead = before.peers.count_ahead_of(before.unit, before.run_time, before.is_rested(now), now)
  if before.peers.is_alone(now) {
    change == :lost_contact and after.is_new_extra(:ordinary, now)
  } else if ahead < before.peers.vacancies(now) {
    change == :covering and after.is_new_extra(:ordinary, now)
  } else {
    carries_on(before, after, change)
  }
}

// An extra is needed while it's alone or a slot is vacant. The first extra takes over an abandoned
// slot once it has been in contact for a timeout, with a duty newer than any it has heard of there.
spec fn takes_over_or_stands_down(
  before: Controller,
  after: Controller,
  change: Change?,
  extra: Extra,
  now: Seconds,
) -> Bool {
  if before.peers.is_alone(now) {
    change is none and after.is_new_extra(extra.kind, now)
  } else if now - extra.alone_at > before.policy.timeout
      and not before.peers.has_extra_before(before.unit, extra.kind, now)
      and before.peers.abandoned_slot(now) is some((slot, latest_term)) {
    change == :took_duty
      and after.has_new_turn(slot, latest_term + 1, now)
      and after.confirms() is none
  } else if before.peers.vacancies(now) > 0 {
    change is none and after.role == :extra(Extra { ..extra, needed_at: now })
  } else if before.may_stand_down(extra, now) {
    change == :stood_down and not after.is_cooling()
  } else {
    carries_on(before, after, change)
  }
}

spec fn Controller.may_stand_down(self, extra: Extra, now: Seconds) -> Bool {
  @has_had_least_run(now)
    and not @is_unsteady(now)
    and now - extra.needed_at > @policy.timeout
    and @peers.is_every_slot_filled(now)
}

// Time alone never ends a duty. A steady unit asks for relief once its turn and its least run are
// over, and nothing else changes.
spec fn asks_for_relief(
  before: Controller,
  after: Controller,
  change: Change?,
  turn: Turn,
  now: Seconds,
) -> Bool {
  if now >= turn.ends_at and before.has_had_least_run(now) and not before.is_unsteady(now) {
    change is none and after.role == :on_duty(Turn { ..turn, requests: before.due_request(now) })
  } else {
    carries_on(before, after, change)
  }
}

// A request stands only while it's in time and its unit is a reachable, rested standby. A new one
// goes to the least worn reachable standby, as soon as that one says that it's rested.
spec fn Controller.due_request(self, now: Seconds) -> Handover? {
  if @requests() is some(open)
      and now - open.asked_at <= @policy.timeout
      and @peers.says_rested(open.to, now) {
    open
  } else if @peers.least_worn_standby(now) is some(to) and @peers.says_rested(to, now) {
    Handover { from: @unit, to, asked_at: now }
  } else {
    none
  }
}
