// Why a replacement is really running when the old unit rests. It honors a request until that
// expires, and its confirmation doesn't count after that.
part of cluster

spec fn is_member(controller: Controller, unit: Int, policy: Policy, now: Seconds) -> Bool {
  controller.unit == unit
    and controller.policy == policy
    and (controller.duty()?.slot else 0) < policy.need
    and is_past(controller.requests(), now)
    and if controller.confirms() is some(request) {
      request.asked_at <= now and controller.honors(request)
    }
}

// A confirmation that's still in time is from a unit that still honors it.
spec fn is_truthful(
  message: Message,
  controllers: [Controller],
  policy: Policy,
  now: Seconds,
) -> Bool {
  message.from < controllers.size
    and message.from != message.to
    and is_past(message.requests, now)
    and is_past(message.confirms, now)
    and if message.confirms is some(request) and now - request.asked_at <= policy.timeout {
      controllers[message.from].honors(request)
    }
}

spec fn are_honored(
  changes: [(Unit, Change)],
  controllers: [Controller],
  policy: Policy,
  now: Seconds,
) -> Bool {
  every (unit, change) in changes { is_honored(unit, change, controllers, policy, now) }
}

// A handover in this second rests on a request that the replacement still honors.
spec fn is_honored(
  unit: Unit,
  change: Change,
  controllers: [Controller],
  policy: Policy,
  now: Seconds,
) -> Bool {
  if change.replacement() is some(other) {
    other != unit
      and other < controllers.size
      and controllers[other].started_for is some(request)
      and request.from == unit
      and 0 <= now - request.asked_at <= policy.timeout
      and controllers[other].honors(request)
  }
}

// A unit that began this second with a duty has handed it over, or else cools to the end of it.
spec fn are_reported(
  changes: [(Unit, Change)],
  before: [Controller],
  after: [Controller],
  now: Seconds,
) -> Bool {
  before.size == after.size and every unit, controller in after {
    before[unit].duty() is none or has_handover(changes, unit) or controller.is_needed(now)
  }
}
