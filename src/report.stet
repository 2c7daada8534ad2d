// The words of a run's report. Here units are numbered from 1.
import ./controller { Change }
import ./meter { Meter }
import ./protocol { Policy, Seconds, Unit }
import ./simulation { Event, Simulation }

fn name(unit: Unit) -> Text { "unit {unit + 1}" }

fn names(units: [Unit]) -> Text { units.map(unit => name(unit)).join(", ") }

fn length(seconds: Seconds) -> Text {
  parts = [(seconds / 3600, "h"), (seconds / 60 % 60, "m"), (seconds % 60, "s")]
  text = parts.filter(part => part.0 > 0).map(part => "{part.0}{part.1}").join(" ")
  if text.is_empty() { "0s" } else { text }
}

expect [0, 59, 3600, 90_061].map(seconds => length(seconds)) == ["0s", "59s", "1h", "25h 1m 1s"]

fn timestamp(now: Seconds) -> Text {
  "{(now / 3600).zero_pad(2)}:{(now / 60 % 60).zero_pad(2)}:{(now % 60).zero_pad(2)}"
}

expect timestamp(100 * 3600 + 62) == "100:01:02"

pub fn heading(policy: Policy) -> Text {
  "{policy.need} of {policy.units.with_noun("unit", "units")} must run, "
    + "in turns of {length(policy.turn)}. All are cooling at the start."
}

pub fn event_line(now: Seconds, event: Event, policy: Policy) -> Text {
  text = match event {
    :changed(unit, change, early_after) => describe_change(name(unit), change) + mark(early_after)
    :crashed(unit) => "{name(unit)} crashes"
    :returned(unit, false, early_after) => "{name(unit)} returns, and cools{mark(early_after)}"
    :returned(unit, true, early_after) => {
      "{name(unit)} returns, and cools in silence: it keeps crashing{mark(early_after)}"
    }
    :cut_off(units) => "the network cuts off {names(units)}"
    :reconnected(units) => "the network reconnects {names(units)}"
    :ordered(unit, true) => "the operator ends {name(unit)}'s turn"
    :ordered(unit, false) => "the operator finds {name(unit)} with no turn to end"
    :short(cooling) => "SHORT: {cooling} cooling, {policy.need} needed"
    :restored(after) => "cooling is restored, after {length(after)} short"
  }

  "{timestamp(now)}  {text}"
}

fn mark(early_after: Seconds?) -> Text {
  if early_after is some(off) { " (EARLY: off for {length(off)})" } else { "" }
}

fn describe_change(unit: Str, change: Change) -> Text {
  match change {
    :relieving(other) => "{unit} starts, to relieve {name(other)}"
    :relieved_by(other) => "HANDOVER: {unit} rests, relieved by {name(other)}"
    :relieved_but_needed(other) => {
      "HANDOVER: {unit} is relieved by {name(other)}, but cools on: a running unit is silent"
    }
    :relieved_but_promised(other) => {
      "HANDOVER: {unit} is relieved by {name(other)}, but cools on: "
        + "its own confirmation may still count"
    }
    :lost_contact => "{unit} starts: it has lost contact with its peers"
    :covering => "{unit} starts: a running unit is silent"
    :took_duty => "{unit} begins a turn in a silent unit's place"
    :superseded_by(other) => "{unit} cools on as an extra: {name(other)} has its job"
    :stood_down => "{unit} was extra, and stands down"
  }
}

fn describe_starts(meter: Meter) -> Text {
  starts = meter.starts.with_noun("start", "starts")
  if meter.early_starts == 0 {
    starts
  } else {
    "{starts}, {meter.early_starts.with_commas()} early"
  }
}

pub fn summary(simulation: Simulation) -> List<Text> {
  totals = simulation.totals
  var lines: List<Text> = ["After {length(simulation.now)}:"]
  for unit, controller in simulation.cluster.controllers {
    starts = describe_starts(simulation.meters[unit])
    lines.push("  {name(unit)} ran for {length(controller.run_time)}, {starts}")
  }

  counts = simulation.network.counts
  lines.push(
    "  {counts.sent.with_noun("message", "messages")}: {counts.lost.with_commas()} lost, "
      + "{counts.delayed.with_commas()} delayed, {counts.repeated.with_commas()} repeated"
  )
  lines.push("  {totals.handovers.with_noun("handover", "handovers")}")
  lines.push(
    if totals.shortages == 0 {
      "  never short of cooling"
    } else {
      "  short of cooling {totals.shortages.with_noun("time", "times")}, "
        + "for {length(totals.time_short)} in all and {length(totals.longest_shortage)} at most"
    }
  )

  lines
}

test "counts of starts have commas" {
  var meter = Meter()
  for now in 0..1200 {
    meter.stop(now)
    _ = meter.start(now, min_rest: 1)
  }

  expect describe_starts(meter) == "1,201 starts, 1,200 early"
}
