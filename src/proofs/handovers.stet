// Why a replacement is really running when the old unit rests. It honors a request until that
// expires or is closed, and its confirmation doesn't count after that.
part of cluster

spec fn is_member(controller: Controller, unit: Int, policy: Policy, now: Seconds) -> Bool {
  controller.unit == unit
    and controller.policy == policy
    and (controller.duty()?.slot else 0) < policy.need
    and is_past(controller.requests(), now)
    and is_past(controller.confirms(), now)
}

// Whether the asker no longer has this request open, and it's too late to make it again.
spec fn is_closed(request: Handover, controllers: [Controller], now: Seconds) -> Bool {
  request.from < controllers.size
    and request.asked_at < now
    and controllers[request.from].requests() != request
}

// A confirmation that could still count is from a unit that honors it until it expires.
spec fn is_kept(
  confirms: Handover?,
  replacement: Controller,
  controllers: [Controller],
  now: Seconds,
) -> Bool {
  if confirms is some(request) and now - request.asked_at <= replacement.policy.timeout {
    replacement.honors(request, request.asked_at + replacement.policy.timeout)
      or is_closed(request, controllers, now)
  }
}

// A message's confirmation is kept, and it doesn't close a request that's still open.
spec fn is_truthful(message: Message, controllers: [Controller], now: Seconds) -> Bool {
  message.from < controllers.size
    and message.sent_at <= now
    and message.from != message.to
    and is_past(message.requests, now)
    and is_past(message.confirms, now)
    and is_kept(message.confirms, controllers[message.from], controllers, now)
    and if controllers[message.from].requests() is some(open) { not message.closes(open) }
}

spec fn are_honored(
  changes: [(Unit, Change)],
  controllers: [Controller],
  policy: Policy,
  now: Seconds,
) -> Bool {
  every (unit, change) in changes { is_honored(unit, change, controllers, policy, now) }
}

// A handover in this second rests on a request that the replacement honors to the end of it.
spec fn is_honored(
  unit: Unit,
  change: Change,
  controllers: [Controller],
  policy: Policy,
  now: Seconds,
) -> Bool {
  if change.replacement() is some(other) {
    other != unit
      and other < controllers.size
      and controllers[other].started_for() is some(request)
      and request.from == unit
      and 0 <= now - request.asked_at <= policy.timeout
      and controllers[other].honors(request, now)
  }
}

// A unit that began this second with a duty has handed it over, or else cools to the end of it.
spec fn are_reported(
  changes: [(Unit, Change)],
  before: [Controller],
  after: [Controller],
  now: Seconds,
) -> Bool {
  before.size == after.size and every unit, controller in after {
    before[unit].duty() is none or has_handover(changes, unit) or controller.is_needed(now)
  }
}
