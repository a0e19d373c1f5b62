import ./model

test "a conflict rules out every tree, and needs each of its entries" (seed: u32) {
  world = model.random_world(seed, stale_count: 6)
  if world.trees.any(tree => tree.agrees_with(world.evidence.entries)) { return }
  var retries = Retries { left: 10_000 }
  entries = find(world.evidence, edit retries).entries
  expect entries.all(entry => world.evidence.entries.has(entry))
  expect not world.trees.any(tree => tree.agrees_with(entries))
  for spared in entries {
    rest = entries.filter(entry => entry != spared)
    expect world.trees.any(tree => tree.agrees_with(rest))
  }
}

test "with no retries left, a conflict still rules out every tree" (seed: u32) {
  world = model.random_world(seed, stale_count: 6)
  if world.trees.any(tree => tree.agrees_with(world.evidence.entries)) { return }
  var retries = Retries { left: 0 }
  entries = find(world.evidence, edit retries).entries
  expect not world.trees.any(tree => tree.agrees_with(entries))
}
