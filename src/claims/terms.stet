// The terms that the claims of several of a controller's methods share.
part of controller

spec fn carries_on(before: Controller, after: Controller, change: Change?) -> Bool {
  after.role == before.role and change is none
}

// Whether a start or a stop is reported exactly when there was one.
spec fn reports_switch(change: Change?, was_cooling: Bool, is_cooling: Bool) -> Bool {
  (change?.is_start() == true) == (is_cooling and not was_cooling)
    and (change?.is_stop() == true) == (was_cooling and not is_cooling)
}

// A least run is timed from the second that the unit starts, and a rest from when it stops. Only a
// restart makes a unit unsteady, or changes for how long.
spec fn keeps_time(before: Controller, after: Controller, now: Seconds) -> Bool {
  has_started = after.is_cooling() and not before.is_cooling()
  after.started_at == (if has_started { now } else { before.started_at })
    and after.returned_at == before.returned_at
    and after.steady_at == before.steady_at
    and if after.role is :standby(since) {
      after.role == before.role or (before.is_cooling() and since == now)
    }
}

// Whether the unit started for this request, and can't rest until after the given second.
pub spec fn Controller.honors(self, request: Handover, until: Seconds) -> Bool {
  request.to == @unit
    and @promise is some(promise)
    and promise.request == request
    and promise.until >= until
    and match @role {
      :standby(_) => false
      :extra(extra) => extra.needed_at + @policy.timeout >= until
      :on_duty(_) => true
    }
}

// Whatever a unit has confirmed stays true for the rest of this second. It also stays true for as
// long as the confirmation could count, unless the message just heard closes the request. This
// compares the times of two controllers, so it's only of use in a cluster that has one clock.
pub spec fn keeps_promises(
  before: Controller,
  after: Controller,
  now: Seconds,
  heard: Message?,
) -> Bool {
  if before.started_for() is some(request)
      and 0 <= now - request.asked_at <= before.policy.timeout {
    expires_at = request.asked_at + before.policy.timeout
    (not before.honors(request, now) or after.honors(request, now))
      and (not before.honors(request, expires_at)
        or after.honors(request, expires_at)
        or (heard is some(message) and message.closes(request)))
  } else {
    true
  }
}

// Whether the unit has a duty, or has had a reason to run in this very second.
pub spec fn Controller.is_needed(self, now: Seconds) -> Bool {
  @role is :on_duty(_) or (@role is :extra(extra) and extra.needed_at == now)
}

pub spec fn Controller.cools_on_after_handover(self) -> Bool {
  @role is :extra(extra) and extra.kind is :after_handover
}

// Whether the unit is an extra whose time to stand down, or to take over, counts from this second.
spec fn Controller.is_new_extra(self, kind: ExtraKind, now: Seconds) -> Bool {
  @role is :extra(extra) and extra.kind == kind and extra.needed_at == now and extra.alone_at == now
}

// Whether the unit has a full turn ahead of it in this duty, and hasn't asked for relief.
spec fn Controller.has_new_turn(self, slot: Int, term: Int, now: Seconds) -> Bool {
  @role is :on_duty(turn)
    and turn.duty.slot == slot
    and turn.duty.term == term
    and turn.ends_at == now + @policy.turn
    and turn.requests is none
}
