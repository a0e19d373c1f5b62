import random
import ./branch
import ./network { Network, Simulator }
import ./samples
import ./tester { Tester }

test "stances are those of tables that have every frame's entries" (seed: u32) {
  office = branch.parse(samples.branch_file(seed, max_switches: 10))
  real = office.real_wiring else return
  var rng = random.new(seed), tester = Tester.new()
  var senders = List.filled_by(real.inventory.device_count, device => u32(device))
  rng.shuffle(edit senders)
  first_census = Census.new(office.tables) catch _ { return }
  var anchoring = Anchoring.new(office.tables, first_census)
  with Network = Simulator.new(real) {
    for round in senders.first_items(6).chunks(1 + rng.below(3)) {
      tester.ask(round)
      whole = office.tables.plus(tester.frames.entries())
      census = Census.new(whole) catch _ { return }
      for switch, stance in anchoring.stances(tester.frames) {
        expected = whole.stance(census, switch, whole.port_of(switch, census.anchor))
        expect (stance.uplink, stance.below_count) == (expected.uplink, expected.below_count)
      }
    }
  }
}
