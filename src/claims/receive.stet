// Exactly what a fresh message does to a controller, for the claims of `Controller.receive`. Each
// rule compares the controller before and after, and is written apart from the code that it checks.
part of controller

// A rested standby that's asked starts, for a full turn, unless another unit has waited longer.
spec fn answers_request(
  before: Controller,
  after: Controller,
  change: Change?,
  message: Message,
  now: Seconds,
) -> Bool {
  if before.is_rested(now)
      and message.status is :on_duty(theirs)
      and message.requests is some(request)
      and request.to == before.unit
      and not after.peers.has_longer_wait(message, now) {
    change == :relieving(message.from)
      and after.has_new_turn(theirs.slot, theirs.term + 1, now)
      and after.confirms() == request
  } else {
    carries_on(before, after, change)
  }
}

// Whether the message is from the replacement that the unit asked, says that it's running, and
// answers the latest request in time.
spec fn Controller.is_confirmed_by(self, message: Message, now: Seconds) -> Bool {
  @requests() is some(request)
    and message.from == request.to
    and message.status is :on_duty(_)
    and message.confirms == request
    and now - request.asked_at <= @policy.timeout
}

// A duty ends exactly on word of a newer one in its slot, so two units don't keep one slot. That's
// a handover if it's confirmed, and otherwise the unit becomes an ordinary extra.
spec fn yields_to_newer_duty(
  before: Controller,
  after: Controller,
  change: Change?,
  message: Message,
  now: Seconds,
) -> Bool {
  is_superseded =
    before.duty() is some(had) and message.status is :on_duty(theirs) and theirs.supersedes(had)

  if not is_superseded {
    carries_on(before, after, change)
  } else if before.is_confirmed_by(message, now) {
    has_handed_over(after, change, message.from, now)
  } else {
    change == :superseded_by(message.from) and after.is_new_extra(:ordinary, now)
  }
}

// A handover is always reported. The unit rests, unless a slot is vacant or its promise still runs.
spec fn has_handed_over(after: Controller, change: Change?, to: Unit, now: Seconds) -> Bool {
  if after.peers.vacancies(now) > 0 {
    change == :relieved_but_needed(to) and after.is_new_extra(:after_handover, now)
  } else if after.promise is some(made) and now <= made.until {
    change == :relieved_but_promised(to) and after.is_new_extra(:after_handover, now)
  } else {
    change == :relieved_by(to) and not after.is_cooling()
  }
}

// A promise is for a timeout. It's cut short only on word that its request is closed.
spec fn times_promise(
  before: Controller,
  after: Controller,
  change: Change?,
  message: Message,
  now: Seconds,
) -> Bool {
  if change is :relieving(_) {
    after.promise is some(made)
      and message.requests == made.request
      and made.until == now + before.policy.timeout
  } else if before.promise is some(made) and message.closes(made.request) {
    after.promise == Promise { ..made, until: min(made.until, now) }
  } else {
    after.promise == before.promise
  }
}
