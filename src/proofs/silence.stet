// Why a silent slot is noticed. A slot counts as filled at the time that a message echoes, and that
// is never later than the message was sent.
part of cluster

spec fn was_sent(message: Message, spoken_for_at: [Seconds], now: Seconds) -> Bool {
  message.sent_at <= now
    and (message.echo else message.sent_at) <= message.sent_at
    and if message.status is :on_duty(duty) {
      duty.slot < spoken_for_at.size and message.sent_at <= spoken_for_at[duty.slot]
    }
}

spec fn knows_only_the_past(
  controller: Controller,
  spoken_for_at: [Seconds],
  up_since: Seconds,
  now: Seconds,
) -> Bool {
  peers = controller.peers
  peers.slots.size == spoken_for_at.size
    and (every at, slot in peers.slots { slot.filled_at <= max(spoken_for_at[at], up_since) })
    and every unit in 0..controller.policy.units { (peers.echo_for(unit) else now) <= now }
}

proof fn silent_slots_are_vacant(
  controller: Controller,
  spoken_for_at: [Seconds],
  up_since: Seconds,
  now: Seconds,
) {
  require knows_only_the_past(controller, spoken_for_at, up_since, now)
  claim now - up_since <= controller.policy.timeout
    or controller.peers.vacancies(now)
      >= spoken_for_at.count(time => now - time > controller.policy.timeout)
}
