import ./model

test "a conflict rules out every tree, and needs each of its entries" (seed: u32) {
  world = model.random_world(seed, stale_count: 6)
  if world.trees.any(tree => tree.agrees_with(world.evidence.entries)) { return }
  entries = find(world.evidence, max_retries: 10_000).entries
  expect entries.all(entry => world.evidence.entries.has(entry))
  expect not world.trees.any(tree => tree.agrees_with(entries))
  for spared in entries {
    rest = entries.filter(entry => entry != spared)
    expect world.trees.any(tree => tree.agrees_with(rest))
  }
}

test "with no retries left, a conflict still rules out every tree" (seed: u32) {
  world = model.random_world(seed, stale_count: 6)
  if world.trees.any(tree => tree.agrees_with(world.evidence.entries)) { return }
  entries = find(world.evidence, max_retries: 0).entries
  expect not world.trees.any(tree => tree.agrees_with(entries))
}
