import ./branch
import ./chart { Verdict }
import ./model { Evidence }
import ./survey { chart_without_frames }
import ./tester { frames_from }

fn passes(map: Wiring, is_certain: [Bool], tables: Tables, frames: Frames) -> Bool {
  Audit { map, is_certain, tables, frames }.passes()
}

test "after a frame, a map passes as all certain just if all of it is forced" (seed: u32) {
  world = model.random_world(seed)
  (map, tables) = (world.real_wiring(), world.evidence.tables())
  for sender in 0..u32(map.inventory.device_count) {
    frames = frames_from(map, [sender])
    known = Evidence { ..world.evidence, entries: world.evidence.entries + frames.entries() }
    is_all_forced = not world.forced_cables(map, known).has(false)
    expect passes(map, Verdict.settled(map).is_certain, tables, frames) == is_all_forced
  }
}

test "cables that really are forced always pass" (seed: u32, pick: u8) {
  world = model.random_world(seed)
  map = world.real_wiring()
  frames = frames_from(map, [u32(pick) % u32(map.inventory.device_count)][..pick / 128])
  known = Evidence { ..world.evidence, entries: world.evidence.entries + frames.entries() }
  expect passes(map, world.forced_cables(map, known), world.evidence.tables(), frames)
}

// Marks the map's guesses as certain, one at a time, and counts those that get through.
fn false_marks_missed(text: Str) -> Int {
  tables = branch.parse(text).tables
  chart = chart_without_frames(tables, max_retries: 100)
  expect chart.is_certain[1..].has(false)
  var count = 0
  for at in 1..chart.is_certain.size {
    var marks = copy chart.is_certain
    if replace(edit marks[at], true) { continue }
    count += Int(passes(chart.map, marks, tables, Frames.new()))
  }

  count
}

const two_levels = "table core up r\ntable core 1 a b\ntable edge up r\ntable edge 1 a\n"

test "a switch that hasn't seen a host next to it has no certain cable" {
  expect false_marks_missed("{two_levels}table edge 2 b\ntable core 1 c") == 0
}

test "the cable between two switches that could be swapped isn't certain" {
  tables = branch.parse("table core up r\ntable core 1 a\ntable edge up r\ntable edge 1 a").tables
  map = chart_without_frames(tables, max_retries: 100).map
  marks = List.filled_by(map.places.size, at => map.is_switch_at(at))
  expect not passes(map, marks, tables, Frames.new())
}

test "a hub's cables aren't certain one at a time" {
  tables = branch.parse("table core 1 a b").tables
  chart = chart_without_frames(tables, max_retries: 100)
  var marks = copy chart.is_certain
  marks[each(1..4)] = false
  expect not passes(chart.map, marks, tables, Frames.new())
}
