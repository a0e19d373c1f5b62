import random
import ./evidence { Entry }
import ./plain/evidence as plain_evidence
import ./plain/wiring as plain

// Switches 0 and 1, hosts 2 and 3, and hub 4.
const inventory = Inventory { switch_count: 2, device_count: 4 }

fn cable(a: Node, a_port: Port?, b: Node, b_port: Port?) -> Cable {
  Cable { a: End { node: a, port: a_port }, b: End { node: b, port: b_port } }
}

// The hub joins port 7 of switch 0, port 8 of switch 1 and host 2. Host 3 is on switch 1's port 9.
fn sample_cables() -> List<Cable> {
  [cable(0, 7, 4, none), cable(1, 8, 4, none), cable(4, none, 2, none), cable(3, none, 1, 9)]
}

test "a subtree is a run of places" {
  wiring = Wiring.new(inventory, 1, sample_cables())
  expect wiring.places.map(place => (place.node, place.parent, place.end))
    == [(0, 0, 5), (4, 0, 5), (1, 1, 4), (3, 2, 4), (2, 1, 5)]
}

test "a wiring agrees with exactly the entries that its switches could learn" {
  wiring = Wiring.new(inventory, 1, sample_cables())
  entry = (each(0..2), each(7..10), each(0..4))
  learnable = [(0, 7, 1), (0, 7, 2), (0, 7, 3), (1, 8, 0), (1, 8, 2), (1, 9, 3)]
  entries = [Entry { switch: u32(entry.0), port: u32(entry.1), device: u32(entry.2) }]
  expect wiring.agrees_with(Tables.of(inventory, entries)) == learnable.has(entry)
}

test "cables that aren't a tree are refused" {
  cables = sample_cables()
  expect Wiring.new(inventory, 1, cables[..3]) fails :cut_off(3)
  expect Wiring.new(inventory, 1, cables + [cable(0, 1, 1, 1)]) fails :closes_loop(_)
  expect Wiring.new(inventory, 1, cables + [cable(4, none, 4, none)]) fails :closes_loop(4)
  expect Wiring.new(inventory, 1, cables + [cable(0, 1, 3, none)]) fails :port_in_use(4)
  expect Wiring.new(inventory, 1, cables[..3] + [cable(1, 8, 3, none)]) fails :port_in_use(3)
}

fn random_end(edit rng: random.Rng, switch_count: Size, node: Int) -> End {
  End { node: u32(node), port: if node < switch_count { u32(rng.below(12)) } else { none } }
}

fn describe(numbers: [Int], parent_port: Port?, own_port: Port?) -> Text {
  "{numbers} {parent_port else 99} {own_port else 99}"
}

// Most of these are a tree but for a cable or two, and some have no switch.
test "any cables give the plain version's places, or its reason" (seed: Int) {
  var rng = random.new(seed), cables = List<Cable>()
  (switch_count, host_count, hub_count) = (rng.below(4), 1 + rng.below(4), rng.below(3))
  device_count = switch_count + host_count
  nodes = List
    .filled_by(device_count + hub_count, node => node)
    .sorted_by(node => switch_count <= node < device_count)
  for index in 1..nodes.size + rng.below(6) / 4 {
    if rng.below(15) == 0 { continue }
    upper = nodes[
      rng.below(
        if rng.below(15) == 0 { nodes.size } else { min(index, max(switch_count + hub_count, 1)) }
      )
    ]
    var ends = [upper, nodes.get(index) else rng.below(nodes.size)]
    rng.shuffle(edit ends)
    cables.push(Cable {
      a: random_end(edit rng, switch_count, ends[0]),
      b: random_end(edit rng, switch_count, ends[1]),
    })
  }

  rng.shuffle(edit cables)
  plain_cables = cables.map(cable => plain.Cable {
    a: plain.End { node: cable.a.node, port: cable.a.port },
    b: plain.End { node: cable.b.node, port: cable.b.port },
  })

  expected = plain.Wiring.new(
    plain_evidence.Inventory { switch_count, device_count },
    hub_count,
    plain_cables,
  ).places
      .map(
        place => describe([place.node, place.parent, place.end], place.parent_port, place.own_port)
      ) catch problem {
    ["{problem}"]
  }

  found = Wiring.new(Inventory { switch_count, device_count }, hub_count, cables).places.map(
    place => describe([place.node, place.parent, place.end], place.parent_port, place.own_port)
  ) catch problem {
    ["{problem}"]
  }

  expect found == expected
}

test "places that have two cables in one port aren't a wiring" {
  var places = copy Wiring.new(inventory, 1, sample_cables()).places
  expect has_room_for_cables(inventory, places)
  places[3].parent_port = places[2].own_port
  expect not has_room_for_cables(inventory, places)

  // Nor can a host have a second cable.
  places[3].parent_port = none
  places[2].node = 2
  expect not has_room_for_cables(inventory, places)
}
