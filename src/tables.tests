import random
import ./branch
import ./samples

test "dropping addresses keeps every other entry, in the file's order" (seed: u32) {
  var rng = random.new(seed)
  whole = branch.parse(samples.branch_file(seed, max_switches: 8)).tables
  addresses = List.filled_by(rng.below(6), _ => u32(rng.below(whole.inventory.device_count)))
  rest = whole.without(addresses)
  expect rest.inventory == whole.inventory and rest.runs.all(run => run.size() > 0)
  expect rest.entries() == whole.entries().filter(entry => not addresses.has(entry.device))
}
