import ./model
import ./network { Simulator }

test "frames agree with just the trees that explain all their entries" (seed: u32, picks: [u8; 3]) {
  world = model.random_world(seed)
  real = world.real_wiring()
  senders = Set.of(picks.map(pick => u32(pick) % u32(real.inventory.device_count))).keys()
  var frames = Frames.new()
  with Network = Simulator.new(real) {
    for sender in senders { Network.broadcast(sender) }
    frames.collect(senders)
  }

  heard = model.Evidence { inventory: real.inventory, entries: frames.entries() }
  expect heard.entries.size
    == senders.sum(sender => real.inventory.switch_count - Int(real.inventory.is_switch(sender)))
  expect frames.agree_with(real) and real.agrees_with(heard.tables())
  for tree in world.trees.first_items(40) {
    other = model.World { evidence: heard, trees: [], real: tree }.real_wiring()
    expect frames.agree_with(other) == other.agrees_with(heard.tables())
  }
}
