import ./branch
import ./chart { Chart }
import ./model
import ./survey { chart_without_frames }

fn chart_of(tables: Tables) -> Chart { chart_without_frames(tables, max_retries: 10_000) }

// Returns, for each cable, whether it's marked certain and whether every possible tree has it.
fn marks_and_facts(seed: Int, stale_count: Int) -> List<(Bool, Bool)> {
  world = model.random_world(seed, stale_count)
  if not world.can_explain(world.evidence.entries) { return [] }
  chart = chart_of(world.evidence.tables())
  forced = world.forced_cables(chart.map, world.evidence)
  List.filled_by(forced.size - 1, index => (chart.is_certain[index + 1], forced[index + 1]))
}

test "a certain cable is in every tree that agrees with the entries" (seed: u32, is_stale: Bool) {
  for (is_marked, is_forced) in marks_and_facts(seed, Int(is_stale)) {
    expect is_forced or not is_marked
  }
}

fn certain_count(text: Str) -> Int {
  chart_of(branch.parse(text).tables).is_certain[1..].count(mark => mark)
}

const two_levels = "table core up r\ntable core 1 a b\ntable edge up r\ntable edge 1 a\n"

test "switches that don't have each other's addresses can still be placed" {
  expect certain_count("{two_levels}table edge 2 b") == 4
}

test "two switches in a row that see the same devices could be in either order" {
  expect certain_count("{two_levels}table edge 1 b") == 0
}

test "a host that could be on a hub in any cable leaves that cable a guess" {
  expect certain_count("{two_levels}table edge 2 b\ntable core 1 c") == 1
  expect certain_count("{two_levels}table edge 2 b\nhost c") == 0
}

// The rules can miss a forced cable. In 3,000 worlds they missed one of 4,725.
test "in these worlds, every forced cable is marked certain" {
  for (is_marked, is_forced) in marks_and_facts(each(0..100), 0) { expect is_marked == is_forced }
}
