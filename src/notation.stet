// How units and times are written in the command's options. There, units are numbered from 1.
import time
import ./protocol { Seconds, Unit }

pub fn format_units(units: [Unit]) -> Text { units.map(unit => "{unit + 1}").join(",") }

expect format_units([0, 2]) == "1,3"

pub fn parse_units(numbers: Str) -> List<Unit>? {
  var units = List<Unit>()
  for number in numbers.split(',') {
    units.push_unique(try Unit.of(try number.parse_digits(10) - 1))
  }

  units
}

pub fn is_whole_seconds(length: Duration) -> Bool {
  length >= 0s and length.micros() % 1_000_000 == 0
}

pub fn parse_seconds(text: Str) -> Seconds? {
  length = try time.parse_duration(text)
  if is_whole_seconds(length) { length.seconds() } else { none }
}
