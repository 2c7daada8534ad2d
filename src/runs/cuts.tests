// What a run reports of cuts, which may overlap.
import server/scenarios
import ../main { output_of, scenario_of }
import ../simulation { Simulation }

test "a unit isn't said to be reconnected while another cut still holds it" with scenarios {
  report = output_of("--units 3 --need 1 --for 8m --cut 3@1m+5m --cut 3@2m+1m")
  expect report.lines().filter(line => line.contains("reconnects"))
    == ["00:06:00  the network reconnects unit 3"]
}

type Cut { members: Members, from: Start, length: Lasting }

type Members = Int where 1 <= it <= 15  // a bit for each of four units
type Start = Int where 0 <= it <= 30
type Lasting = Int where 1 <= it <= 20

// Works out who is cut off from the reported events alone, and compares that with the network.
test "what's reported of any cuts is so" (cuts: List<Cut>, seed: u32, has_random_cuts: Bool) {
  var arguments = "--units 4 --seed {seed} --outage 20s"
  if has_random_cuts { arguments.add(" --cut-every 10s") }
  for cut in cuts.first_items(4) {
    units = [0, 1, 2, 3].filter(unit => (cut.members >> unit) & 1 == 1)
    arguments.add(" --cut {units.map(unit => "{unit + 1}").join(",")}@{cut.from}s+{cut.length}s")
  }

  scenario = scenario_of(arguments) catch _ {
    expect cuts.first_items(4).any(cut => cut.members == 15)
    return
  }

  var run = Simulation(scenario), cut_off = Set<Int>()
  for _ in 0..60 {
    lost_before = run.network.counts.lost
    for event in run.step() {
      if event is :cut_off(units) {
        for unit in units { cut_off.add(unit) }
      }

      if event is :reconnected(units) {
        expect not units.is_empty() and units.all(unit => cut_off.has(unit))
        cut_off.retain(unit => not units.has(unit))
      }
    }

    expect (run.network.counts.lost == lost_before) == cut_off.is_empty()
    for unit in 0..4 {
      if cut_off.has(unit) { continue }
      for other in 0..4 {
        expect run.outages.separates(unit, other) == cut_off.has(other)
      }
    }
  }
}
