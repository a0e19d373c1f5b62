import ./branch
import ./model
import ./network { Network, Simulator }
import ./survey
import ./tester { Tester }

fn recipe_of(seed: u32, switches: u8, hosts: u8, kept: u8) -> Recipe {
  Recipe {
    switches: 1 + Int(switches) % 40,
    hosts: Int(hosts) % 120,
    hub_percent: 20,
    kept_percent: Int(kept) % 101,
    seed,
  }
}

test "the tables agree with the cables" (seed: u32, switches: u8, hosts: u8, kept: u8) {
  recipe = recipe_of(seed, switches, hosts, kept)
  office = branch.parse(branch_file(recipe))
  expect office.tables.inventory.switch_count == recipe.switches
  expect office.tables.inventory.device_count == recipe.switches + recipe.hosts
  if office.real_wiring is some(real) { expect real.agrees_with(office.tables) }
}

// These branches are too large for the model, and their sets take more than one word.
test "a survey finds the real cables, and any that it calls certain on the way is real" (
  seed: u32,
  switches: u8,
  hosts: u8,
  kept: u8,
  max_frames: u8,
) {
  office = branch.parse(branch_file(recipe_of(seed, switches, hosts, kept)))
  real = office.real_wiring else return
  real_segments = Set.of(List.filled_by(real.places.size - 1, at => model.segment_at(real, at + 1)))
  with Network = Simulator.new(real) {
    var tester = Tester.new()
    for limit in [1 + Int(max_frames) % 40, 1000] {
      chart = survey.run(office.tables, edit tester, limit, max_retries: 0)
      for at in 1..chart.map.places.size {
        expect chart.is_certain[at] or tester.asked.size == limit
        expect real_segments.has(model.segment_at(chart.map, at)) or not chart.is_certain[at]
      }
    }
  }
}

test "few frames are sent, beyond those from hosts that no other frame could settle" {
  office =
    branch.parse(branch_file(Recipe { switches: 30, hosts: 300, hub_percent: 0, seed: each(1..4) }))
  real = office.real_wiring else panic("a generated branch has cables")
  learned = Set.of(office.tables.entries().map(entry => (entry.switch, entry.device)))

  // Unless a host's own switch has it, nothing shows which port it's in.
  unavoidable = real.places.count(place => {
    not real.inventory.is_switch(place.node)
      and not learned.has((real.places[place.parent].node, place.node))
  })

  with Network = Simulator.new(real) {
    var tester = Tester.new()
    _ = survey.run(office.tables, edit tester, max_frames: 1000, max_retries: 0)
    expect unavoidable <= tester.asked.size <= unavoidable + 10
  }
}
