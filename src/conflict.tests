import random
import ./blame
import ./branch
import ./generate { Recipe }
import ./model
import ./network { Network, Simulator }
import ./survey
import ./tester { Tester }

fn conflict_in(tables: Tables, max_retries: Size) -> Conflict {
  var retries = Retries { left: 10_000 }
  outcome = solver.solve(tables, edit retries)
  :contradictory(switches) = outcome else panic("a contradiction was missed")
  find(tables.inventory, tables.entries_of(switch => switches.has(switch)), max_retries)
}

test "a conflict rules out every tree, and needs each of its entries" (seed: u32) {
  world = model.random_world(seed, stale_count: 6)
  if world.can_explain(world.evidence.entries) { return }
  entries = conflict_in(world.evidence.tables(), max_retries: 10_000).entries
  expect entries.all(entry => world.evidence.entries.has(entry))
  expect not world.can_explain(entries)
  for spared in entries {
    rest = entries.filter(entry => entry != spared)
    expect world.can_explain(rest)
  }
}

test "with no retries left, a conflict still rules out every tree" (seed: u32) {
  world = model.random_world(seed, stale_count: 6)
  if world.can_explain(world.evidence.entries) { return }
  entries = conflict_in(world.evidence.tables(), max_retries: 0).entries
  expect not world.can_explain(entries)
}

test "a conflict among many thin tables is still narrowed down to a few entries" {
  recipe = Recipe { switches: 40, hosts: 400, kept_percent: 30, seed: each(1..4) }
  ring = "table sw7 91 sw8\ntable sw7 92 x\ntable sw8 91 sw7\ntable sw8 92 x\n"
  known = branch.parse(generate.branch_file(recipe) + "cable sw1 99 x\n" + ring).tables
  expect conflict_in(known, max_retries: 100).entries.size <= 6
}

// Moves a few entries to another of their switch's ports.
fn with_stale_entries(tables: Tables, edit rng: random.Rng) -> Tables {
  var entries = tables.entries()
  for _ in 0..3 {
    edit entry = entries[rng.below(entries.size)]
    runs = tables.runs_of(entry.switch)
    entry.port = runs[rng.below(runs.size)].port
  }

  Tables.of(tables.inventory, entries)
}

test "among over 64 switches, a conflict rules out every tree and needs each entry" (seed: u32) {
  set_time_limit(120s)
  var rng = random.new(seed)
  recipe = Recipe {
    switches: 65 + rng.below(70),
    hosts: 300,
    kept_percent: 70 + rng.below(31),
    seed,
  }

  office = branch.parse(generate.branch_file(recipe))
  tables = with_stale_entries(office.tables, edit rng)
  for max_frames in [0, 1, tables.inventory.device_count] {
    var tester = Tester.new()
    real = office.real_wiring else panic("a generated branch has cables")
    _ = with Network = Simulator.new(real) {
      survey.run(tables, edit tester, max_frames, max_retries: 10_000)
    } catch :contradictory(switches) {
      entries = blame.find_conflict(tables, tester.frames, switches, max_retries: 10_000).entries
      expect entries.all(entry => tables.has(entry) or tester.frames.entries().has(entry))
      expect not model.has_tree(entries)
      expect entries.all(spared => model.has_tree(entries.filter(entry => entry != spared)))
      continue
    }
  }
}
