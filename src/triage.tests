// Follows a run on a small branch, against the list of every tree. The entries that count are
// worked out from the model's real tree, and not taken from the run. With `is_large`, the branch
// is treated as a large one would be.
import ./branch
import ./evidence { Entry, Inventory }
import ./model { Evidence, World }
import ./network { Network, Simulator }

// A world has up to six devices, and these names sort as their numbers do.
pub fn device_names() -> Names { branch.parse("host d0 d1 d2 d3 d4 d5").devices }

fn are_distinct(devices: [Device]) -> Bool { Set.of(devices).size == devices.size }

// Returns the file's entries that are left.
fn expect_true_findings(world: World, findings: [Finding], heard: [Entry]) -> List<Entry> {
  var kept = copy world.evidence.entries
  stale = kept.filter(entry => world.real.exit(entry) != entry.port)
  expect findings.size <= Set.of(stale.map(entry => entry.device)).size
  expect are_distinct(findings.flat_map(finding => finding.set_aside))
  for Finding { conflict: Conflict { entries, .. }, from_file, set_aside } in findings {
    expect entries.all(entry => kept.has(entry) or heard.has(entry))
    expect not world.can_explain(entries)
    expect entries.all(spared => world.can_explain(entries.filter(entry => entry != spared)))
    expect from_file == entries.filter(entry => kept.has(entry))
    expect Set.of(set_aside)
      == Set.of(entries.filter(entry => kept.has(entry)).map(entry => entry.device))
    kept.retain(entry => not set_aside.has(entry.device))
  }

  kept
}

fn expect_true_placement(world: World, found: Placement, entries: [Entry]) {
  Roster { placed, left_off } = found.roster
  whole = world.evidence.inventory
  expect (placed + left_off).sorted() == List.filled_by(whole.device_count, device => u32(device))
  for device in placed + left_off {
    expect placed.has(device)
      == (whole.is_switch(device) or entries.any(entry => entry.device == device))
  }

  known = Evidence {
    inventory: Inventory { ..whole, device_count: placed.size },
    entries: entries.map(entry => {
      Entry { ..entry, device: u32(placed.count(device => device < entry.device)) }
    }),
  }

  expect found.chart.map.inventory == known.inventory
    and found.chart.map.agrees_with(known.tables())
  smaller = World { ..world, trees: model.all_trees(known.inventory) }
  for at, is_forced in smaller.forced_cables(found.chart.map, known) {
    expect is_forced or not found.chart.is_certain[at]
  }
}

test "each conflict is real, and the map follows from all that's left" (
  seed: u32,
  pick: u8,
  is_large: Bool,
) {
  world = model.random_world(seed, stale_count: 1 + Int(pick) % 8)
  (tables, names) = (world.evidence.tables(), device_names())
  for max_frames in [0, 1, 2, 3, 6] {
    var triage = Triage { ..Triage.new(tables, names), is_large }, tester = Tester.new()
    found = with Network = Simulator.new(world.real_wiring()) {
      triage.run(edit tester, max_frames, max_retries: 10_000)
    }

    expect tester.asked.size <= max_frames and are_distinct(tester.asked)
    expect tester.asked.size == max_frames or not found.chart.is_certain[1..].has(false)
    expect tester.asked.size == max_frames or found.roster.left_off.is_empty()
    heard = world.entries_from(tester.asked)
    kept = expect_true_findings(world, triage.findings, heard)
    expect_true_placement(world, found, kept + heard)
  }
}

test "a checked device is placed by its frame, and named if it moved" (
  seed: u32,
  pick: u32,
  is_large: Bool,
) {
  world = model.random_world(seed, stale_count: Int(pick) % 8)
  checks = world.random_devices(pick)
  (tables, names) = (world.evidence.tables(), device_names())
  stale = world.evidence.entries.filter(entry => world.real.exit(entry) != entry.port)
  for max_frames in [checks.size, 6] {
    var triage = Triage { ..Triage.new(tables, names), is_large }, tester = Tester.new()
    found = with Network = Simulator.new(world.real_wiring()) {
      tester.ask(checks)
      triage.run(edit tester, max_frames, max_retries: 10_000)
    }

    expect tester.asked.starts_with(checks)
    expect tester.asked.size <= max_frames and are_distinct(tester.asked)
    heard = world.entries_from(tester.asked)
    kept = expect_true_findings(world, triage.findings, heard)
    expect_true_placement(world, found, kept + heard)
    for device in checks {
      expect triage.moved(tester.frames).has(device) == stale.any(entry => entry.device == device)
    }
  }
}

test "with frames to spare, all that was set aside is where it really is" (
  seed: u32,
  is_large: Bool,
) {
  names = device_names()
  for stale_count in 1..=4 {
    world = model.random_world(seed, stale_count)

    // Each switch is also made to have one device on a second port.
    doubled = world.random_devices(seed).first_items(world.evidence.inventory.switch_count)
    var entries = copy world.evidence.entries
    for switch, device in doubled {
      for port in [u32(90), 91] { entries.push(Entry { switch: u32(switch), port, device }) }
    }

    for tables in [world.evidence.tables(), Tables.of(world.evidence.inventory, entries)] {
      var triage = Triage { ..Triage.new(tables, names), is_large }, tester = Tester.new()
      found = with Network = Simulator.new(world.real_wiring()) {
        triage.run(edit tester, max_frames: 6, max_retries: 10_000)
      }

      real = world.entries_from(triage.findings.flat_map(finding => finding.set_aside))
      expect found.chart.map.agrees_with(Tables.of(tables.inventory, real))
    }
  }
}
