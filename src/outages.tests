pub fn outage(kind: Kind, take units: List<Unit>, from: Seconds, length: Seconds) -> Outage {
  Outage { kind, span: Span { units, from, length } }
}

expect Span.read("1,3@1h30m+20s") == Span { units: [0, 2], from: 5400, length: 20 }
expect Span.read("2,2@0s+1d") == Span { units: [1], from: 0, length: 86_400 }

test "a malformed span is refused" {
  text = each("", "1", "1@1h", "@1h+1m", "0@1h+1m", "1,@1h+1m", "1@-1h+1m", "1@1h+0s", "1@1h+1.5s")
  expect Span.read(text) is none
}

test "a span reads back from its text" (unit: u16, from: u32, length: u32) {
  span = Span { units: [unit], from, length: Int(length) + 1 }
  expect Span.read("{span}") == span
}

test "a unit is down until the last of its overlapping crashes ends" {
  crashes = [outage(:crash, [0], from: 3, length: 2), outage(:crash, [0], from: 1, length: 3)]
  var outages = Outages(Plan { outages: crashes }, 4, random.new(1))
  for now in 0..7 {
    _ = outages.advance(now)
    expect outages.is_down(0) == (1 <= now < 5)
    expect not outages.is_down(1) and not outages.separates(0, 1)
  }
}

test "a cut separates its units from the rest, and not from each other" {
  cut = outage(:cut, [0, 1], from: 0, length: 1)
  var outages = Outages(Plan { outages: [cut] }, 4, random.new(1))
  _ = outages.advance(0)
  expect outages.separates(0, 2) and outages.separates(3, 1)
  expect not outages.separates(0, 1) and not outages.separates(2, 3) and not outages.is_down(0)
}

test "random outages come as often as was asked, and reach every unit" {
  var outages = Outages(Plan { crash_every: 100, cut_every: 50, longest: 3 }, 4, random.new(1))
  var begun = List<Outage>()
  for now in 0..20_000 { begun.extend(outages.advance(now).begun) }

  crashes = begun.filter(outage => outage.kind is :crash)
  cuts = begun.filter(outage => outage.kind is :cut)
  expect 160 < crashes.size < 240 and 340 < cuts.size < 460
  expect Set.of(crashes.map(outage => outage.span.units)).size == 4
  expect Set.of(cuts.map(outage => outage.span.units)).size == 4 + 6  // singly, and in pairs
  expect Set.of(begun.map(outage => outage.span.length)) == Set.of([1, 2, 3])
}

test "a lone unit has no network to cut" {
  var outages = Outages(Plan { cut_every: 1 }, 1, random.new(1))
  expect outages.advance(0).begun == []
}
