// Puts a cluster through random trouble, including one-way links that the command can't make, and
// judges it from outside: by what the units really do, and not by what their controllers believe.
import random
import ./cluster { Cluster }
import ./controller { Change }
import ./network { Percent }
import ./protocol { Handover, Policy, Seconds, Unit }

type Trouble {
  seed: u32,
  units: Units,
  spares: Spares,
  timeout: Timeout,
  turn_in_timeouts: Timeouts,
  loss: Loss,
  delay: Delay,
  has_crashes: Bool,
  has_cuts: Bool,
  has_orders: Bool,
  min_rest: Rest?,
  min_run_percent: Percent?,  // of a turn
}

type Units = Int where 2 <= it <= 6
type Spares = Int where 0 <= it <= 5
type Timeout = Int where 3 <= it <= 10
type Timeouts = Int where 1 <= it <= 5
type Rest = Int where 1 <= it <= 60
type Loss = Int where 0 <= it <= 50
type Delay = Int where 0 <= it <= 4

// What the auditor has seen of one unit.
type Record {
  started_for: Unit? = none,  // whom it started for, until that unit is relieved
  started_at: Seconds = 0,
  cooling_since: Seconds = 0,
  rested_at: Seconds = 0,
  returned_at: Seconds? = none,
  steady_at: Seconds = 0,
  has_just_handed_over: Bool = false,  // whether that was its latest change since it restarted
  arrivals: Set<Seconds> = Set(),
  run_time: Seconds = 0,
  turn_ends_at: Seconds = 0,
  request: Handover? = none,             // as of the last second
  latest: Map<Unit, Seconds> = Map(),    // when the latest message from each peer was sent
  in_time: Map<Unit, Dispatch> = Map(),  // the latest from each that wasn't stale
}

// What was really so when a message was sent. The auditor never reads the message itself.
type Dispatch {
  from: Unit,
  to: Unit,
  sent_at: Seconds,
  echo: Seconds?,
  was_resting: Bool,
  was_rested: Bool,
  was_extra: Bool,
  had_just_handed_over: Bool,
  run_time: Seconds,
}

type Audit {
  cluster: Cluster,
  records: List<Record>,
  in_flight: Map<Seconds, List<Dispatch>> = Map(),
  cut_links: Set<(Int, Int)> = Set(),
  rng: random.Rng,
  now: Seconds = 0,
  crashed_at: Seconds? = none,  // when a steady unit last crashed
}

fn Audit.new(trouble: Trouble) -> Audit {
  turn = trouble.timeout * trouble.turn_in_timeouts + 1
  policy = Policy {
    units: trouble.units,
    need: trouble.units - trouble.spares % trouble.units,
    turn,
    timeout: trouble.timeout,
    min_rest: trouble.min_rest else 0,
    min_run: turn * (trouble.min_run_percent else 0) / 100,
  }

  // The first turns end at even intervals, and the last of them is a full one.
  interval = policy.turn / policy.need
  Audit {
    cluster: Cluster(policy),
    records: List.filled_by(policy.units, unit => Record {
      turn_ends_at: policy.turn - interval * (policy.need - 1 - unit),
    }),
    rng: random.new(trouble.seed),
  }
}

// Now and then a unit crashes or returns, a link flips, or a unit's cable is pulled or put back.
fn Audit.make_trouble(edit self, trouble: Trouble) {
  unit = @rng.below(trouble.units)
  if @cluster.is_down[unit] {
    if @rng.below(5) == 0 { @restart(unit) }
  } else if trouble.has_crashes and @rng.below(30) == 0 {
    @cluster.crash(unit)
    if @is_steady(unit) { @crashed_at = @now }
  }

  if not trouble.has_cuts { return }

  other = @rng.below(trouble.units)
  match @rng.below(60) {
    0..=5 => _ = @cut_links.add((unit, other))
    6 => for peer in 0..trouble.units { @cut_links.extend([(unit, peer), (peer, unit)]) }
    7..=14 => @cut_links.retain(link => link.0 != unit and link.1 != unit)
    else => {}
  }
}

// Orders come often, so that many of them find a unit that has only just relieved another.
fn Audit.give_orders(edit self) {
  for unit in 0..@cluster.policy.units {
    if @rng.below(8) != 0 { continue }

    is_on_duty = @cluster.is_cooling(unit) and @cluster.controllers[unit].duty() is not none
    expect @cluster.end_turn(unit, @now) == is_on_duty
    if is_on_duty and @now < @records[unit].turn_ends_at { @records[unit].turn_ends_at = @now }
  }
}

fn Audit.restart(edit self, unit: Unit) {
  @cluster.restart(unit, @now)
  @records[unit].cooling_since = @now
  @records[unit].has_just_handed_over = false
  @records[unit].latest.clear()
  @records[unit].in_time.clear()

  ten_timeouts = 10 * @cluster.policy.timeout
  if @records[unit].returned_at is some(last) and @now - last <= ten_timeouts {
    @records[unit].steady_at = @now + ten_timeouts
  }

  @records[unit].returned_at = @now
}

fn Audit.is_steady(self, unit: Unit) -> Bool { @now >= @records[unit].steady_at }

// Runs one second, checks every rule and returns what changed.
fn Audit.step(edit self, loss: Int, delay: Seconds) -> List<(Unit, Change)> {
  changes = @cluster.advance(@now)
  @note_arrivals()
  for (unit, change) in changes { @check_change(unit, change) }
  @check_room()

  units = @cluster.policy.units
  for unit in 0..units {
    if @cluster.is_cooling(unit) { @records[unit].run_time += 1 }
    if not @cluster.is_down[unit] { @check_request(unit) }
  }

  for from in 0..units {
    if not @cluster.can_send(from, @now) { continue }
    for to in 0..units {
      if from == to or @cut_links.has((from, to)) { continue }
      if @rng.below(100) >= loss { @send(from, to, delay) }

      // A repeat may turn up whole turns later.
      if delay > 0 and @rng.below(5) == 0 { @send(from, to, 3 * @cluster.policy.turn) }
    }
  }

  @now += 1
  changes
}

fn Audit.send(edit self, from: Unit, to: Unit, delay: Seconds) {
  arrives_at = @now + 1 + @rng.between(0, delay)
  @cluster.send(from, to, @now, arrives_at)
  @records[to].arrivals.add(arrives_at)
  dispatch = Dispatch {
    from,
    to,
    sent_at: @now,
    echo: @records[from].latest.get(to),
    was_resting: @is_resting(from),
    was_rested: @is_resting(from) and @has_had_its_rest(from),
    was_extra: @cluster.is_cooling(from) and @cluster.controllers[from].duty() is none,
    had_just_handed_over: @records[from].has_just_handed_over,
    run_time: @records[from].run_time,
  }

  @in_flight.get_or_insert(arrives_at, []).push(dispatch)
}

fn Audit.note_arrivals(edit self) {
  arrivals = @in_flight.swap_remove(@now) else []
  for dispatch in arrivals {
    if @cluster.is_down[dispatch.to] { continue }

    is_in_time = @is_in_time(dispatch)
    edit record = @records[dispatch.to]
    if record.latest.get(dispatch.from) is some(last) and dispatch.sent_at <= last { continue }

    record.latest[dispatch.from] = dispatch.sent_at
    if is_in_time { record.in_time[dispatch.from] = dispatch }
  }
}

fn Audit.is_in_time(self, dispatch: Dispatch) -> Bool {
  dispatch.echo is some(echo) and @now - echo <= @cluster.policy.timeout
}

// Returns the last word from each peer that a unit can reach.
fn Audit.reachable(self, unit: Unit) -> List<Dispatch> {
  @records[unit].in_time.values().filter(dispatch => @is_in_time(dispatch))
}

// Once its turn and its least run are over, a steady unit keeps to a request that could be
// accepted, or else asks the least worn standby in reach, if that one is rested.
fn Audit.check_request(edit self, unit: Unit) {
  request = @cluster.controllers[unit].requests()
  earlier = replace(edit @records[unit].request, request)
  standbys = @reachable(unit).filter(peer => peer.was_resting)
  is_over = @cluster.controllers[unit].duty() is not none and @now >= @records[unit].turn_ends_at
  if not is_over or not @has_had_least_run(unit) or not @is_steady(unit) or standbys.is_empty() {
    expect request is none
  } else if request is some(open) and open == earlier {
    expect standbys.any(peer => peer.from == open.to and peer.was_rested)
    expect @now - open.asked_at <= @cluster.policy.timeout
  } else if standbys.min_by(peer => (peer.run_time, peer.from)) is some(least_worn)
      and least_worn.was_rested {
    expect request == Handover { from: unit, to: least_worn.from, asked_at: @now }
  } else {
    expect request is none
  }
}

fn Audit.check_change(edit self, unit: Unit, change: Change) {
  match change {
    :relieving(other) => {
      expect @has_had_its_rest(unit)
      @records[unit].started_for = other
      @records[unit].started_at = @now
      @records[unit].cooling_since = @now
      @records[unit].turn_ends_at = @now + @cluster.policy.turn
    }
    :relieved_by(replacement)
        | :relieved_but_needed(replacement)
        | :relieved_but_promised(replacement) => {
      // The replacement started for this unit, lately, and hasn't relieved another or rested since.
      expect @records[replacement].started_for.take() == unit
      expect @now - @records[replacement].started_at <= @cluster.policy.timeout
      expect @cluster.controllers[replacement].is_cooling()
      if change is :relieved_by(_) { @check_stop(unit) }

      // Only a unit that has just relieved another cools on for that, so it takes an order.
      if change is :relieved_but_promised(_) {
        expect @now - @records[unit].started_at <= @cluster.policy.timeout
      }
    }
    :stood_down => @check_stop(unit)
    :took_duty => {
      @check_takeover(unit)
      @records[unit].turn_ends_at = @now + @cluster.policy.turn
    }
    :lost_contact | :covering => @records[unit].cooling_since = @now
    :superseded_by(_) => {}
  }

  @records[unit].has_just_handed_over = change.replacement() is not none
}

// Of the extras in reach, those that are cooling on after a handover come last, and the lowest
// number comes first in each group.
fn Audit.check_takeover(self, unit: Unit) {
  for peer in @reachable(unit) {
    if not peer.was_extra { continue }

    expect (@records[unit].has_just_handed_over, unit) < (peer.had_just_handed_over, peer.from)
  }
}

fn Audit.check_stop(edit self, unit: Unit) {
  expect @has_had_least_run(unit)
  @records[unit].rested_at = @now
}

fn Audit.has_had_least_run(self, unit: Unit) -> Bool {
  @now - @records[unit].cooling_since >= @cluster.policy.min_run
}

fn Audit.is_resting(self, unit: Unit) -> Bool {
  not @cluster.is_down[unit] and not @cluster.is_cooling(unit)
}

fn Audit.has_had_its_rest(self, unit: Unit) -> Bool {
  @now - @records[unit].rested_at >= @cluster.policy.min_rest
}

fn Audit.check_room(self) {
  policy = @cluster.policy
  for unit, record in @records {
    if not @is_resting(unit) { continue }

    // A unit that rests is steady, and has had a message within the timeout.
    expect @is_steady(unit)
    expect List.filled_by(policy.timeout, ago => @now - ago).any(at => record.arrivals.has(at))
    expect not @reachable(unit).is_empty()

    // Nobody rests in a room that's short, except for two timeouts after a steady unit crashes. It
    // takes the second when a replacement crashes with its confirmation on the way. It can take
    // longer, as a test in cluster.tests shows, but random trouble has never come to that.
    if @cluster.count_cooling() < policy.need {
      expect @crashed_at is some(at) and @now - at <= 2 * policy.timeout
    }
  }
}

fn Audit.endure(edit self, trouble: Trouble, length: Seconds) {
  for _ in 0..length {
    @make_trouble(trouble)
    if trouble.has_orders { @give_orders() }
    _ = @step(trouble.loss, trouble.delay)
  }
}

test "the rules hold through any trouble" (trouble: Trouble) {
  var audit = Audit(trouble)
  audit.endure(trouble, 600)
}

test "when trouble ends, extras stand down and turns go to the least worn" (trouble: Trouble) {
  var audit = Audit(trouble)
  policy = audit.cluster.policy
  audit.endure(trouble, 150)

  audit.cut_links.clear()
  for unit in 0..policy.units {
    if audit.cluster.is_down[unit] { audit.restart(unit) }
  }

  while audit.records.any(record => audit.now < record.steady_at) {
    _ = audit.step(loss: 0, delay: 0)
  }

  for _ in 0..(5 * policy.timeout + policy.min_run + 10) { _ = audit.step(loss: 0, delay: 0) }

  var handovers = 0
  for _ in 0..(2 * policy.turn + policy.min_rest + 5) {
    before = audit.cluster.controllers.map(controller => controller.run_time)
    changes = audit.step(loss: 0, delay: 0)
    for (unit, change) in changes {
      expect change is :relieving(_) | :relieved_by(_)
      if change is :relieved_by(_) { handovers += 1 }
      if change is not :relieving(_) { continue }

      // It takes two seconds for word of a resting unit to go round and a request to come back.
      for other, record in audit.records {
        if audit.is_resting(other) and audit.now - record.rested_at > 2 {
          expect before[unit] <= before[other]
        }
      }
    }

    relieving = changes.count(change => change.1 is :relieving(_))
    expect audit.cluster.count_cooling() == policy.need + relieving
  }

  expect (handovers > 0) == (policy.need < policy.units)
}
