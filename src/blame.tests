import random
import ./branch
import ./network { Network, Simulator }
import ./samples
import ./solver { Retries }
import ./tester { Tester }
import ./wiring { Wiring }

// Puts switch 0 in every other table, so that it's the anchor. Some have it on a wrong port.
fn with_stale_anchor(tables: Tables, real: Wiring, edit rng: random.Rng) -> Tables {
  entries = real.inventory.switches()[1..].filter_map(switch => {
    place = if rng.below(4) == 0 { rng.below(real.inventory.device_count) } else { 0 }
    Entry { switch, port: try real.ports_toward(u32(place))[switch], device: 0 }
  })

  tables.without([0]).plus(entries)
}

fn expect_the_solvers_culprits(tables: Tables, real: Wiring, edit rng: random.Rng) {
  var tester = Tester.new(), simulator = Simulator.new(real)
  var devices = List.filled_by(real.inventory.device_count, device => u32(device))
  rng.shuffle(edit devices)
  for round in devices.first_items(24).chunks(1 + rng.below(8)) {
    with Network = edit simulator { tester.ask(round) }
    var retries = Retries { left: 0 }
    if solver.solve(tables.plus(tester.frames.entries()), edit retries)
        is :contradictory(switches) {
      expect find_culprits(tables, tester.frames) == switches
    }
  }
}

test "the culprits are those that the solver blames, given every entry" (seed: u32, pick: u8) {
  office = branch.parse(samples.branch_file(seed, max_switches: 30, moved_count: Int(pick) % 4))
  real = office.real_wiring else return
  var rng = random.new(pick)
  for tables in [office.tables, with_stale_anchor(office.tables, real, edit rng)] {
    expect_the_solvers_culprits(tables, real, edit rng)
  }
}
