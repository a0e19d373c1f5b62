import ./branch
import ./model
import ./network { Simulator }
import ./samples
import ./survey
import ./tester { Tester, frames_from }

test "frames agree with just the trees that explain all their entries" (seed: u32, picks: [u8; 3]) {
  world = model.random_world(seed)
  real = world.real_wiring()
  senders = Set.of(picks.map(pick => u32(pick) % u32(real.inventory.device_count))).keys()
  frames = frames_from(real, senders)
  heard = model.Evidence { inventory: real.inventory, entries: frames.entries() }
  expect heard.entries.size
    == senders.sum(sender => real.inventory.switch_count - Int(real.inventory.is_switch(sender)))
  expect frames.agree_with(real) and real.agrees_with(heard.tables())
  for tree in world.trees.first_items(40) {
    other = model.World { evidence: heard, trees: [], real: tree }.real_wiring()
    expect frames.agree_with(other) == other.agrees_with(heard.tables())
  }
}

test "no round is sent once every cable is certain" (seed: u32) {
  office = branch.parse(samples.branch_file(seed, max_switches: 12))
  real = office.real_wiring else return
  var whole = Tester.new()
  _ = with Network = Simulator.new(real) {
    survey.run(office.tables, edit whole, max_frames: 1000, max_retries: 10_000)
  } catch :contradictory(_) {
    return
  }

  // A survey that is stopped after any round but the last has to be left with a guess.
  for max_frames in whole.frames.round_ends.filter(end => end < whole.asked.size) {
    var tester = Tester.new()
    chart = with Network = Simulator.new(real) {
      survey.run(office.tables, edit tester, max_frames, max_retries: 10_000)
    }

    expect chart.is_certain[1..].has(false)
  }
}
