import random
import ./branch
import ./generate { Recipe }
import ./model
import ./tables { Tables }
import ./tester { frames_from }

// With the first sender at the top.
fn anchored_key_entries(frames: Frames) -> List<Entry> {
  key_entries(frames, frames.first_ports.map(uplink => Stance {
    uplink,
    above_count: 0,
    below_count: 1,
  }))
}

test "key entries were heard, and rule out just the trees that all the entries do" (seed: u32) {
  world = model.random_world(seed)
  frames = frames_from(world.real_wiring(), world.random_devices(seed), round_count: 2)
  (all, key) = (frames.entries(), anchored_key_entries(frames))
  expect key.all(entry => all.has(entry))
  expect world.trees.all(tree => tree.agrees_with(key) == tree.agrees_with(all))
}

test "frames from every host of a branch have only a few key entries each" (seed: u32) {
  office = branch.parse(generate.branch_file(Recipe { switches: 100, hosts: 2500, seed }))
  real = office.real_wiring else panic("a generated branch has cables")
  var rng = random.new(seed), hosts = List.filled_by(2500, host => u32(100 + host))
  rng.shuffle(edit hosts)
  key = anchored_key_entries(frames_from(real, hosts, round_count: 2))
  expect key.size <= 15 * hosts.size and real.agrees_with(Tables.of(real.inventory, key))
}
