// The queue for relief. Nobody keeps a list: every message gives its sender's wait, and a standby
// turns a request down while it knows of a longer one. Otherwise the units whose messages come
// first could take every rest.
part of peers

// The reported wait to compare with that in a request. A second's messages are read one by one, so
// the peer's report may still be last second's.
//
// A message takes at least a second. So if the request echoes what we sent two seconds ago, neither
// was delayed: the request was sent last second, and a report that we had by then is older. With an
// earlier echo, the request may be as old as the report, and an equal wait mustn't look longer.
fn Report.wait_beside(self, request: Message, now: Seconds) -> Seconds {
  is_behind = @heard_at == now - 1 and request.echo == now - quickest_answer
  if is_behind { @wait.a_second_later } else { @wait.when_sent }
}

// Whether a reachable peer has waited longer for relief than the sender of this request. One whose
// replacement is in contact is no longer waiting, though it hasn't said so yet.
pub fn Peers.has_longer_wait(self, request: Message, now: Seconds) -> Bool {
  claim result == any unit in 0..@peers.size {
    @report(unit, now) is some(said)
      and said.wait_beside(request, now) > request.wait.when_sent
      and said.status is :on_duty(duty)
      and not @is_replaced(duty, now)
  }

  // Whatever was heard in the past, the only unit in contact in its slot is never passed over.
  claim every unit in 0..@peers.size {
    if @report(unit, now) is some(said)
        and said.wait_beside(request, now) > request.wait.when_sent
        and said.status is :on_duty(duty) {
      result or any other in 0..@peers.size { other != unit and @slot_of(other, now) == duty.slot }
    }
  }

  for unit in 0..@peers.size {
    report = @report(unit, now) else continue
    :on_duty(duty) = report.status else continue
    if report.wait_beside(request, now) > request.wait.when_sent and not @is_replaced(duty, now) {
      return true
    }
  }

  false
}

// Whether a reachable peer has a later term in this duty's slot. The slot's `latest_term` can't
// tell, since the unit that had that term may be down for days.
fn Peers.is_replaced(self, duty: Duty, now: Seconds) -> Bool {
  claim result == any unit in 0..@peers.size {
    @report(unit, now) is some(said)
      and said.status is :on_duty(theirs)
      and theirs.slot == duty.slot
      and theirs.term > duty.term
  }

  for unit in 0..@peers.size {
    report = @report(unit, now) else continue
    :on_duty(theirs) = report.status else continue
    if theirs.slot == duty.slot and theirs.term > duty.term { return true }
  }

  false
}
