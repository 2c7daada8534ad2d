// When controllers are down and when the network is split, whether by plan or by chance.
import random
import ./notation { format_units, parse_seconds, parse_units }
import ./protocol { Seconds, Unit }

// A cut separates its units from all the others. They can still reach each other.
pub type Kind = crash | cut

// Some units, for a stretch of time. Its text is as in 1,2@3h+20m, with units numbered from 1.
pub data Span { units: List<Unit>, from: Seconds, length: Seconds }

Span is Shown {
  fn text(self) -> Text { "{format_units(@units)}@{@from}s+{@length}s" }
}

pub Span is FromText {
  misfit = "must be units, a start and a length in whole seconds, as in 1,2@3h+20m"

  fn read(text: Str) -> Span? {
    (numbers, times) = text.cut('@')
    (from, length) = (try times).cut('+')
    units = try parse_units(numbers)
    span = Span { units, from: try parse_seconds(from), length: try parse_seconds(try length) }
    if span.length > 0 { span } else { none }
  }
}

pub data Outage { kind: Kind, span: Span }

pub data Plan {
  outages: List<Outage> = [],
  crash_every: Seconds? = none,  // the average time between random crashes, in the whole cluster
  cut_every: Seconds? = none,
  longest: Seconds = 1,  // of the random outages
}

// The outages as time passes. They may overlap, so a unit is down while any crash includes it, and
// cut off while any cut does.
pub type Outages { plan: Plan, units: Int, rng: random.Rng, pub readonly active: List<Outage> = [] }

pub fn Outages.new(plan: Plan, units: Int, rng: random.Rng) -> Outages {
  Outages { plan, units, rng }
}

pub data Turnover { reconnected: List<Unit>, begun: List<Outage> }

// Has to be called for each second in turn.
pub fn Outages.advance(edit self, now: Seconds) -> Turnover {
  ended = @active.filter(outage => outage.is_over(now))
  var begun = @plan.outages.filter(outage => outage.span.from == now)
  if @strikes(@plan.crash_every) { begun.push(@draw(:crash, 1, now)) }
  if @units > 1 and @strikes(@plan.cut_every) {
    size = @rng.between(1, @units / 2)
    begun.push(@draw(:cut, size, now))
  }

  @active.retain(outage => not outage.is_over(now))
  @active.extend(begun)

  var reconnected = List<Unit>()
  for outage in ended {
    if outage.kind is not :cut { continue }
    for unit in outage.span.units {
      if not @includes(:cut, unit) { reconnected.push_unique(unit) }
    }
  }

  Turnover { reconnected, begun }
}

fn Outages.strikes(edit self, average_gap: Seconds?) -> Bool {
  average_gap is some(gap) and @rng.below(gap) == 0
}

fn Outages.draw(edit self, kind: Kind, size: Size, now: Seconds) -> Outage {
  units = @rng.sample(List.filled_by(@units, unit => Unit(unit)), size).sorted()
  Outage { kind, span: Span { units, from: now, length: @rng.between(1, @plan.longest) } }
}

fn Outage.is_over(self, now: Seconds) -> Bool { now - @span.from >= @span.length }

fn Outages.includes(self, kind: Kind, unit: Unit) -> Bool {
  @active.any(outage => outage.kind == kind and outage.span.units.has(unit))
}

pub fn Outages.is_down(self, unit: Unit) -> Bool { @includes(:crash, unit) }

pub fn Outages.separates(self, a: Unit, b: Unit) -> Bool {
  @active.any(
    outage => outage.kind is :cut and outage.span.units.has(a) != outage.span.units.has(b)
  )
}
