// The rules that each controller follows. They use no ports: the caller passes in the time and the
// messages that arrive, calls `tick` once a second, and then sends `message_to` to each peer.
import ./peers { Peers }
import ./protocol { Duty, Handover, Message, Policy, Seconds, Status, Unit }

// A unit's turn at a duty.
data Turn {
  duty: Duty,
  ends_at: Seconds,
  confirms: Handover? = none,  // the request that this turn began with
  requests: Handover? = none,  // the open request to be relieved of it
}

type Role = standby | on_duty(Turn)

// A change in what a unit is doing.
pub type Change =
  | relieving(Unit)    // It started cooling, at this unit's request.
  | relieved_by(Unit)  // It rests, since this unit has confirmed.

pub type Controller {
  pub readonly unit: Unit,
  pub readonly policy: Policy,
  pub readonly run_time: Seconds = 0,
  role: Role,
  peers: Peers,
}

// Nobody has run yet, so the lowest numbers take the first turns. Those are staggered, or the units
// would all ask for the same replacement at once, turn after turn.
pub fn Controller.new(unit: Unit, policy: Policy, now: Seconds) -> Controller {
  role: Role = if unit < policy.need {
    ends_at = now + policy.turn - policy.turn / policy.need * (policy.need - 1 - unit)
    :on_duty(Turn { duty: Duty { slot: unit, term: 0, holder: unit }, ends_at })
  } else {
    :standby
  }

  Controller { unit, policy, role, peers: Peers(policy) }
}

pub fn Controller.is_cooling(self) -> Bool { @role is not :standby }

pub fn Controller.duty(self) -> Duty? {
  if @role is :on_duty(turn) { turn.duty } else { none }
}

pub fn Controller.requests(self) -> Handover? {
  if @role is :on_duty(turn) { turn.requests } else { none }
}

pub fn Controller.confirms(self) -> Handover? {
  if @role is :on_duty(turn) { turn.confirms } else { none }
}

pub fn Controller.message_to(self, to: Unit, now: Seconds) -> Message {
  // Only a running unit confirms.
  claim result.confirms == @confirms() and (result.confirms is none or @is_cooling())

  status: Status = match @role {
    :standby => :standby
    :on_duty(turn) => :on_duty(turn.duty)
  }

  Message {
    from: @unit,
    to,
    sent_at: now,
    echo: @peers.echo_for(to),
    status,
    run_time: @run_time,
    requests: @requests(),
    confirms: @confirms(),
  }
}

// A request expires after a timeout. A turn is longer than that, so a replacement can't have
// finished its turn and stopped while its confirmation still counts.
fn is_open(request: Handover, policy: Policy, now: Seconds) -> Bool {
  now - request.asked_at <= policy.timeout
}

pub fn Controller.receive(edit self, message: Message, now: Seconds) -> Change? {
  // A message puts a unit to rest only if it's from the replacement that the unit asked, says that
  // the replacement is running, and answers the latest request in time.
  claim if (old self).is_cooling() and not @is_cooling() {
    (old self).requests() is some(request)
      and message.confirms == request
      and message.from == request.to
      and message.status is :on_duty(_)
      and now - request.asked_at <= @policy.timeout
      and result == :relieved_by(message.from)
  }

  // A unit confirms one request for each time that it starts, and takes on none while it runs.
  claim if @confirms() is some(request) and (old self).confirms() != request {
    not (old self).is_cooling() and message.requests == request and request.to == @unit
  }

  if not @peers.hear(message, now) { return none }
  :on_duty(theirs) = message.status else return none

  match @role {
    :standby => {
      request = try message.requests
      if request.to != @unit { return none }

      duty = Duty { slot: theirs.slot, term: theirs.term + 1, holder: @unit }
      @role = :on_duty(Turn { duty, ends_at: now + @policy.turn, confirms: request })
      :relieving(message.from)
    }
    :on_duty(turn) => {
      if not theirs.supersedes(turn.duty) or not @is_confirmation(message, now) { return none }

      @role = :standby
      :relieved_by(message.from)
    }
  }
}

fn Controller.is_confirmation(self, message: Message, now: Seconds) -> Bool {
  request = @requests() else return false
  message.confirms == request and message.from == request.to and is_open(request, @policy, now)
}

pub fn Controller.tick(edit self, now: Seconds) {
  // A new request goes out only once the turn is over, and to the least worn reachable standby.
  claim if @requests() is some(request) and (old self).requests() != request {
    (old @role) is :on_duty(turn)
      and now >= turn.ends_at
      and request.from == @unit
      and request.asked_at == now
      and @peers.least_worn_standby(now) == request.to
  }

  if @role is :on_duty(turn) and now >= turn.ends_at {
    @role = :on_duty(Turn { ..turn, requests: @request_for_relief(now) })
  }

  if @is_cooling() { @run_time += 1 }
}

// Keeps to the open request while its unit could still accept it, and otherwise chooses afresh.
fn Controller.request_for_relief(self, now: Seconds) -> Handover? {
  if @requests() is some(request)
      and is_open(request, @policy, now)
      and @peers.standby_run_time(request.to, now) is not none {
    return request
  }

  Handover { from: @unit, to: try @peers.least_worn_standby(now), asked_at: now }
}
