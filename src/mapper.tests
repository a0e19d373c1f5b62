// Checks devices of a small branch, against the model's real tree.
import ./model { World }
import ./survey { is_real }

fn map_world(world: World, take tables: Tables, request: Request) -> Outcome {
  names = triage.device_names()
  office = Branch { devices: names, ports: names, tables, real_wiring: none }
  run(office, world.real_wiring(), request)
}

test "with no stale entry, checks go first and cause no conflict" (seed: u32, pick: u32) {
  world = model.random_world(seed)
  checks = world.random_devices(pick)
  for tables in [world.evidence.tables(), world.full_tables()] {
    outcome = map_world(world, tables, Request { checks, max_frames: 100, max_retries: 0 })
    expect outcome.asked.starts_with(checks)
    :mapped(chart, _, _) = outcome.ending else panic("true tables have a map")
    expect is_real(chart.map, world) and not chart.is_certain[1..].has(false)
  }
}

test "a checked device is where it really is, or there's a conflict" (seed: u32, pick: u32) {
  world = model.random_world(seed, stale_count: 1 + Int(pick) % 3)
  checks = world.random_devices(pick)
  tables = world.evidence.tables()
  heard = world.entries_from(checks)
  for max_frames in [checks.size, 100] {
    outcome = map_world(world, tables, Request { checks, max_frames, max_retries: 0 })
    expect outcome.asked.starts_with(checks)
    if outcome.ending is :mapped(chart, _, _) {
      expect chart.map.agrees_with(tables.plus(heard))
    } else {
      [finding] = outcome.findings else panic("after a frame, there's no search to give up")
      learned = world.entries_from(outcome.asked)
      expect finding.conflict.entries.all(entry => tables.has(entry) or learned.has(entry))
      expect not world.can_explain(finding.conflict.entries)
    }
  }
}
