// The operator's orders to end a turn, and when each is due.
import ./notation { format_units, parse_seconds, parse_units }
import ./protocol { Seconds, Unit }

// An order to some units. Its text is as in 1,2@3h, with units numbered from 1.
pub data Order { units: List<Unit>, at: Seconds }

Order is Shown {
  fn text(self) -> Text { "{format_units(@units)}@{@at}s" }
}

pub Order is FromText {
  misfit = "must be units and a time in whole seconds, as in 1,2@3h"

  fn read(text: Str) -> Order? {
    (numbers, at) = text.cut('@')
    Order { units: try parse_units(numbers), at: try parse_seconds(try at) }
  }
}

// The units that are named for each second.
pub type Schedule { due: Map<Seconds, Set<Unit>> }

pub fn Schedule.new(orders: [Order]) -> Schedule {
  claim every now: Seconds {
    every unit: Unit {
      result.names(unit, now) == any order in orders { order.at == now and order.units.has(unit) }
    }
  }

  var due = Map<Seconds, Set<Unit>>()
  for order in orders { due.get_or_insert(order.at, Set()).extend(order.units) }
  Schedule { due }
}

// This is asked every second, so a run without orders skips the lookup.
pub fn Schedule.has_any(self, now: Seconds) -> Bool { not @due.is_empty() and @due.has(now) }

pub fn Schedule.names(self, unit: Unit, now: Seconds) -> Bool {
  @due.get(now) is some(units) and units.has(unit)
}

expect Order.read("1,3@1h30m") == Order { units: [0, 2], at: 5400 }
expect Order.read("2,2@0s") == Order { units: [1], at: 0 }

test "a malformed order is refused" {
  text = each("", "1", "1@", "@1h", "0@1h", "1,@1h", "1@-1h", "1@1.5s", "1@1h+1m", "1@1h@2h")
  expect Order.read(text) is none
}

test "an order reads back from its text" (unit: u16, at: u32) {
  order = Order { units: [unit], at }
  expect Order.read("{order}") == order
}
