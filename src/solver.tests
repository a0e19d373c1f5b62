import random
import ./branch
import ./generate { Recipe }
import ./model
import ./samples
import ./shrink { shrink }

fn outcome_of(text: Str, retries: Size) -> Str {
  tables = branch.parse(text).tables
  var budget = Retries { left: retries }
  match solve(tables, edit budget) {
    :solved(tree) => if tree.agrees_with(tables) { "solved" } else { "wrong" }
    :contradictory(_) => "contradictory"
    :undecided => "undecided"
  }
}

test "finds a tree exactly when there is one" (seed: u32, stale_count: u8) {
  world = model.random_world(seed, Int(stale_count) % 8)
  entries = world.evidence.entries
  var retries = Retries { left: 10_000 }
  outcome = solve(world.evidence.tables(), edit retries)
  if world.can_explain(entries) {
    expect outcome is :solved(tree) and tree.agrees_with(world.evidence.tables())
  } else {
    :contradictory(switches) = outcome else panic("a contradiction was missed")
    involved = entries.filter(entry => switches.has(entry.switch))
    expect not world.can_explain(involved)
  }
}

// Thin tables on many switches need far more guessing than the model's worlds do.
test "tables from a real tree are never called contradictory" (seed: u32, hosts: u8, kept: u8) {
  recipe = Recipe {
    switches: 30,
    hosts: 30 + Int(hosts) % 60,
    kept_percent: 20 + Int(kept) % 60,
    seed,
  }

  expect outcome_of(generate.branch_file(recipe), 10_000) == "solved"
}

test "a tree is found when each switch has only heard from what's near it" (seed: u32) {
  set_time_limit(120s)
  expect outcome_of(samples.nearby_tables(seed, max_switches: 80), 10_000) == "solved"
}

// Each switch has the other two on different ports, so each is between the others.
const ring = "table a 1 b\ntable a 2 c\ntable b 1 a\ntable b 2 c\ntable c 1 a\ntable c 2 b\n"

test "tables that share an address need no retries" {
  expect outcome_of(ring, 0) == "contradictory"
  expect outcome_of("table a 1 b\ntable a 2 c\ntable b 1 a c\ntable c 1 a b", 0) == "solved"
}

test "a search that runs out of retries doesn't claim a contradiction" {
  // The anchor is x, which the ring doesn't know.
  text = "{ring}table d 1 x\ntable e 1 x\ntable f 1 x\ntable g 1 x"
  expect outcome_of(text, each(0, 1, 2)) == "undecided"
  expect outcome_of(text, 100) == "contradictory"
}

test "hosts alone share a cable or a hub" {
  expect outcome_of(each("host a", "host a b", "host a b c"), 0) == "solved"
}

test "a long loop of switches that know only their neighbors is found out quickly" {
  count = 30
  lines = List.filled_by(count, at => {
    "table s{at} 1 s{(at + count - 1) % count}\ntable s{at} 2 s{(at + 1) % count}"
  })

  expect outcome_of(lines.join("\n"), 1000) == "contradictory"
}

test "narrowing a dead end picks the switches that shrink does" (seed: u32) {
  tables = branch.parse(samples.branch_file(seed, max_switches: 20)).tables
  census = Census.new(tables) catch _ { return }
  var search = Search.new(tables, census), rng = random.new(seed)
  for index in 0..search.guesses.size {
    search.choose(index, rng.below(search.guesses[index].options.size))
  }

  suspects = List
    .filled_by(tables.inventory.switch_count, switch => u32(switch))
    .sorted_by(switch => search.guess_of.get(switch) else -1)
  if search.guesses.is_empty() or not search.is_stuck(suspects) { return }
  expect search.narrow(suspects) == shrink(suspects, kept => search.is_stuck(kept))
}
