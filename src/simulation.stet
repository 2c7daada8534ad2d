// Runs a cluster a second at a time, and watches the room from outside.
import random
import ./cluster { Cluster }
import ./controller { Change }
import ./network { Faults, Network }
import ./protocol { Policy, Seconds, Unit }

// The same scenario always gives the same run.
pub data Scenario { policy: Policy, faults: Faults = Faults {}, seed: Int = 1 }

pub type Event =
  | changed(Unit, Change)
  | short(cooling: Int)  // The room has become short, or the size of its shortage has changed.
  | restored(after: Seconds)

pub data Totals {
  handovers: Int = 0,
  shortages: Int = 0,
  time_short: Seconds = 0,
  longest_shortage: Seconds = 0,
}

type Shortage { began_at: Seconds, cooling: Int }

pub type Simulation {
  pub readonly cluster: Cluster,
  pub readonly network: Network,
  pub readonly now: Seconds = 0,
  pub readonly totals: Totals = Totals {},
  shortage: Shortage? = none,
}

pub fn Simulation.new(scenario: Scenario) -> Simulation {
  Simulation {
    cluster: Cluster(scenario.policy),
    network: Network(scenario.faults, random.stream(scenario.seed, 0)),
  }
}

// Simulates the second that begins at `now`, and returns what happened in it.
pub fn Simulation.step(edit self) -> List<Event> {
  var events = List<Event>()
  for (unit, change) in @cluster.advance(@now) {
    if change is :relieved_by(_) { @totals.handovers += 1 }
    events.push(:changed(unit, change))
  }

  if @watch_room(@cluster.count_cooling()) is some(event) { events.push(event) }
  @send_messages()
  @now += 1
  events
}

fn Simulation.watch_room(edit self, cooling: Int) -> Event? {
  // Every second that's short is counted, and no other.
  claim @totals.time_short == old @totals.time_short + Int(cooling < @cluster.policy.need)

  if cooling >= @cluster.policy.need {
    ended = try @shortage.take()
    return :restored(after: @now - ended.began_at)
  }

  is_news = @shortage?.cooling != cooling
  began_at = @shortage?.began_at else @now
  if @shortage is none { @totals.shortages += 1 }
  @shortage = Shortage { began_at, cooling }
  @totals.time_short += 1
  @totals.longest_shortage = max(@totals.longest_shortage, @now + 1 - began_at)
  if is_news { :short(cooling: cooling) } else { none }
}

fn Simulation.send_messages(edit self) {
  units = @cluster.policy.units
  for from in 0..units {
    for to in 0..units {
      if from == to { continue }
      @network.carry(travel_time => @cluster.send(from, to, @now, arrives_at: @now + travel_time))
    }
  }
}
