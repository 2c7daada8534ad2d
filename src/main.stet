// The command, which reads its options, runs one simulation and prints the report as it goes.
import cli
import ./network { Faults, Percent }
import ./notation { is_whole_seconds }
import ./orders { Order }
import ./outages { Outage, Plan, Span }
import ./protocol { Policy, shortest_timeout }
import ./report
import ./simulation { Scenario, Simulation }

type Count = Int where it >= 1
type Units = Int where 1 <= it <= 1000

type Length = Duration where is_whole_seconds(it), "must be whole seconds, and not negative"

type Period = Duration
  where it > 0s and is_whole_seconds(it), "must be whole seconds, and at least 1s"

// Simulates cooling units that take turns, and reports each handover and each shortage of cooling.
data Options {
  units: Units = 4,       // how many units share the room
  need: Count = 2,        // how many of them must run
  turn: Length = 6h,      // how long a turn lasts
  timeout: Length = 15s,  // how long a peer may be silent before contact counts as lost
  min_rest: Length = 0s,  // how long a unit must be off before it relieves another
  min_run: Length = 0s,   // how long a unit must cool after a start before it rests
  length: Length = 24h,   // how much time to simulate
  loss: Percent = 0,      // the percentage of messages that are lost
  repeat: Percent = 0,    // the percentage of messages that arrive twice
  delay: Length = 0s,     // each message is delayed by up to this long
  crash: List<Span>,      // crash these controllers for a while, as in 2@3h+20m
  cut: List<Span>,        // cut these units off from the rest for a while, as in 1,2@3h+20m
  end_turn: List<Order>,  // end these units' turns early, as in 1,2@3h
  crash_every: Period?,   // crash a random controller this often, on average
  cut_every: Period?,     // split the network at random this often, on average
  outage: Period = 30m,   // a random crash or cut lasts up to this long
  seed: Int = 1,          // chooses the random faults
}
  where need <= units, "--need is more than --units",
    timeout.seconds() >= shortest_timeout, "--timeout must be at least 3s",
    turn > timeout, "--turn must be longer than --timeout",
    min_run <= turn, "--min-run is longer than --turn",
    (crash + cut).all(span => span.units.all(unit => unit < units)),
    "--crash or --cut names a unit that isn't there",
    cut.all(span => span.units.size < units), "--cut must leave a unit on the other side",
    end_turn.all(order => order.units.all(unit => unit < units)),
    "--end-turn names a unit that isn't there"

Options is cli.Cli {
  length as "--for TIME",
  crash as "--crash UNITS@AT+FOR",
  cut as "--cut UNITS@AT+FOR",
  end_turn as "--end-turn UNITS@AT"
}

fn Options.scenario(self) -> Scenario {
  Scenario {
    policy: Policy {
      units: @units,
      need: @need,
      turn: @turn.seconds(),
      timeout: @timeout.seconds(),
      min_rest: @min_rest.seconds(),
      min_run: @min_run.seconds(),
    },
    faults: Faults { loss: @loss, repeat: @repeat, delay: @delay.seconds() },
    plan: Plan {
      outages: @crash.map(span => Outage { kind: :crash, span })
        + @cut.map(span => Outage { kind: :cut, span }),
      crash_every: @crash_every?.seconds(),
      cut_every: @cut_every?.seconds(),
      longest: @outage.seconds(),
    },
    orders: @end_turn,
    seed: @seed,
  }
}

fn main() -> u8 {
  options = cli.read<Options>("cooling") catch e { return cli.report(e) }
  scenario = options.scenario()
  policy = scenario.policy
  var run = Simulation(scenario)

  Console.print(report.heading(policy))
  for now in 0..options.length.seconds() {
    for event in run.step() { Console.print(report.event_line(now, event, policy)) }
  }

  for line in report.summary(run) { Console.print(line) }
  0
}
