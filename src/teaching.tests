import random
import ./branch
import ./generate { Recipe }
import ./model
import ./network { Network, Simulator }
import ./tables { Tables }
import ./wiring { Wiring }

// Hears these devices in two rounds.
fn hear(real: Wiring, senders: [Device]) -> Frames {
  var frames = Frames.new()
  with Network = Simulator.new(real) {
    for round in senders.chunks(senders.size.ceil_div(2)) {
      for sender in round { Network.broadcast(sender) }
      frames.collect(round)
    }
  }

  frames
}

// With the first sender at the top.
fn anchored_key_entries(frames: Frames) -> List<Entry> {
  key_entries(frames, frames.first_ports.map(uplink => Stance {
    uplink,
    above_count: 0,
    below_count: 1,
  }))
}

test "key entries were heard, and rule out just the trees that all the entries do" (seed: u32) {
  world = model.random_world(seed)
  frames = hear(world.real_wiring(), world.random_devices(seed))
  (all, key) = (frames.entries(), anchored_key_entries(frames))
  expect key.all(entry => all.has(entry))
  expect world.trees.all(tree => tree.agrees_with(key) == tree.agrees_with(all))
}

test "frames from every host of a branch have only a few key entries each" (seed: u32) {
  office = branch.parse(generate.branch_file(Recipe { switches: 100, hosts: 2500, seed }))
  real = office.real_wiring else panic("a generated branch has cables")
  var rng = random.new(seed), hosts = List.filled_by(2500, host => u32(100 + host))
  rng.shuffle(edit hosts)
  key = anchored_key_entries(hear(real, hosts))
  expect key.size <= 15 * hosts.size and real.agrees_with(Tables.of(real.inventory, key))
}
