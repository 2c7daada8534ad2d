// What the controllers agree on beforehand, and what they tell each other.

// A controller's place in the cluster, counted from 0.
pub type Unit = Size

// A length of time, or a reading of one controller's clock. The clocks run at the same rate and
// keep going through a crash, but a reading is only ever compared with others from the same clock.
pub type Seconds = Int

// A question and its answer take two seconds at best.
pub const quickest_answer = 2
pub const shortest_timeout = quickest_answer + 1

// The operator's settings, which are the same on every controller.
pub data Policy {
  units: Int,
  need: Int,
  turn: Seconds,
  timeout: Seconds,
  min_rest: Seconds = 0,  // how long a unit has to be off before it's rested
  min_run: Seconds = 0,   // how long it has to cool after a start before it may rest
}
  where 1 <= need <= units
    and shortest_timeout <= timeout < turn
    and min_rest >= 0
    and 0 <= min_run <= turn

// Two returns from a crash that are at most this far apart make a unit unsteady, for as long again.
pub fn Policy.unsteady_time(self) -> Seconds { 10 * @timeout }

// The room has one slot for each unit that must run. A duty is a unit's hold on one of them. Lost
// messages can leave two units in the same slot, and then the term says which is the newer.
pub data Duty { slot: Size, term: Int, holder: Unit }

pub fn Duty.supersedes(self, other: Duty) -> Bool {
  @slot == other.slot and (@term > other.term or (@term == other.term and @holder > other.holder))
}

// A standby unit is rested once it has no rest left. An extra unit is cooling as a precaution,
// without a duty.
pub type Status = standby(rest_left: Seconds) | extra(ExtraKind) | on_duty(Duty)

// Whether an extra is cooling on after a handover, or became extra in any other way.
pub type ExtraKind = ordinary | after_handover

// One request for relief. `asked_at` is by the clock of `from`, and tells its requests apart.
pub data Handover { from: Unit, to: Unit, asked_at: Seconds }

// Whether the request, if there is one, has been made by now.
pub spec fn is_past(handover: Handover?, now: Seconds) -> Bool {
  if handover is some(request) { request.asked_at <= now }
}

// How long a message's sender has waited for relief since its turn ended, or 0 if it isn't waiting.
// A wait can jump from 0 when a least run ends, so the receiver couldn't work out the later one.
pub data Wait { when_sent: Seconds = 0, a_second_later: Seconds = 0 }

// The only message. Each steady controller sends one to each peer every second, and it says
// everything, so the next one makes up for any that's lost.
pub data Message {
  from: Unit,
  to: Unit,
  sent_at: Seconds,
  echo: Seconds?,  // the latest `sent_at` that the sender has had from the receiver
  status: Status,
  run_time: Seconds = 0,
  wait: Wait = Wait {},
  requests: Handover? = none,
  confirms: Handover? = none,
}

// Whether the message shows that the asker no longer has this request open. It never opens one
// again, so no confirmation of it can count after that.
pub fn Message.closes(self, request: Handover) -> Bool {
  @from == request.from and @sent_at > request.asked_at and @requests != request
}

// A unit is in one slot at most, so it takes as many units as there are slots to fill them all.
pub proof fn one_unit_for_each_slot(slots: [Size?], need: Int) {
  require every slot in 0..need { slots.any(held => held is some(s) and s == slot) }
  claim slots.count(held => held is some(s) and s < need) >= need
  decreases need

  if need > 0 { one_unit_for_each_slot(slots, need - 1) }
}

test "of two duties in one slot, exactly one supersedes the other" (
  terms: (u8, u8),
  holders: (Unit, Unit),
) {
  a = Duty { slot: 0, term: terms.0, holder: holders.0 }
  b = Duty { slot: 0, term: terms.1, holder: holders.1 }
  expect Int(a.supersedes(b)) + Int(b.supersedes(a)) == Int(a != b)
  expect not a.supersedes(Duty { ..b, slot: 1 })
}
