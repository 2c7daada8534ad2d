const policy = Policy { units: 4, need: 1, turn: 100, timeout: 10 }

// A message to unit 0, from a peer whose clock is far ahead.
fn message(
  from: Unit,
  echo: Seconds,
  status: Status = :standby(rest_left: 0),
  run_time: Seconds = 0,
) -> Message {
  Message { from, to: 0, sent_at: 5000 + echo, echo, status, run_time }
}

test "a peer is in contact until the timestamp that it echoed is a timeout old" {
  var peers = Peers(policy, 0)
  expect peers.is_alone(0)
  expect peers.hear(message(1, echo: 20), 28)
  expect not peers.is_alone(30)
  expect peers.is_alone(31)
}

test "a late message, or one from a peer that can't hear us, is echoed but isn't contact" {
  var peers = Peers(policy, 0)
  expect not peers.hear(Message { ..message(1, echo: 20), echo: each(none, 19, 31) }, 30)
  expect peers.is_alone(30)
  expect peers.echo_for(1) == 5020
}

test "a repeated or overtaken message is ignored" {
  var peers = Peers(policy, 0)
  expect peers.hear(message(1, echo: 20, status: :extra(:ordinary)), 22)
  expect not peers.hear(message(1, echo: each(19, 20)), 23)
  expect peers.report(1, 23)?.status == :extra(:ordinary)
}

test "the least worn standby is chosen from those in contact" {
  var peers = Peers(policy, 0)
  expect peers.least_worn_standby(0) is none

  _ = peers.hear(message(1, echo: 22, status: :extra(:ordinary), run_time: 1), 24)
  _ = peers.hear(message(2, echo: 22, run_time: 70), 24)
  _ = peers.hear(message(3, echo: 20, run_time: 60), 24)
  expect peers.least_worn_standby(30) == 3
  expect peers.least_worn_standby(31) == 2
}

test "the lowest number wins a tie" {
  var peers = Peers(policy, 0)
  for unit in [3, 2] { _ = peers.hear(message(Unit(unit), echo: 20), 22) }
  expect peers.least_worn_standby(22) == 2
}

test "a slot's latest term is the highest that was heard, in whatever order" {
  var peers = Peers(policy, 0)
  terms = each([5, 4], [4, 5])
  for at, term in terms {
    holder = Unit(at + 1)
    status: Status = :on_duty(protocol.Duty { slot: 0, term, holder })
    expect peers.hear(message(holder, echo: 20, status), 22)
  }

  expect peers.abandoned_slot(40) is none
  expect peers.abandoned_slot(41) == (0, 5)
}

// A message from a unit on duty in a slot of its own, which is waiting for relief.
fn waiting(from: Unit, echo: Seconds, waited: Seconds) -> Message {
  status: Status = :on_duty(Duty { slot: from, term: 0, holder: from })
  wait = Wait { when_sent: waited, a_second_later: waited + 1 }
  Message { ..message(from, echo, status), wait }
}

test "last second's wait has grown beside a prompt request, but not one that may be as old" {
  var peers = Peers(Policy { ..policy, need: 3 }, 0)
  expect peers.hear(waiting(2, echo: 20, waited: 7), 22)
  expect peers.has_longer_wait(waiting(1, echo: 21, waited: 7), 23)
  expect not peers.has_longer_wait(waiting(1, echo: 21, waited: 8), 23)
  expect not peers.has_longer_wait(waiting(1, echo: 20, waited: 7), each(22, 23))
}

test "the wait of a peer that has fallen silent doesn't go on growing" {
  var peers = Peers(Policy { ..policy, need: 3 }, 0)
  expect peers.hear(waiting(2, echo: 20, waited: 7), 22)
  expect peers.has_longer_wait(waiting(1, echo: 22, waited: 6), 24)
  expect not peers.has_longer_wait(waiting(1, echo: 22, waited: 7), 24)
}
