// A tree of cables, and the check that one agrees with the switches' tables.
import ./evidence { Device, Entry, Inventory, Port }

// A device or a hub. Hubs are numbered after the devices.
pub type Node = u32

// Hosts and hubs have no ports. On a switch, none is a port that its table doesn't mention.
pub data End { node: Node, port: Port? = none }
pub data Cable { a: End, b: End }

// A node, and the cable that joins it to its parent. The root has no cable, and is its own parent.
pub data Place {
  node: Node,
  parent: Size,
  parent_port: Port?,
  own_port: Port?,
  end: Size,  // The node's subtree is the places from its own up to this one.
}

// The places are in depth-first order from node 0, so all that's behind a port is a run of
// positions, or everything but one.
pub type Wiring {
  pub readonly inventory: Inventory,
  pub readonly places: List<Place>,
  pub readonly positions: List<Size>,
}
  where positions.size == places.size,
    inventory.device_count <= places.size,
    every at in 1..places.size { places[at].parent < at },
    every node, at in positions { at < places.size and places[at].node == node }

// Why some cables aren't a tree. A Size is a position in the list of cables.
pub type NotATree = port_in_use(Size) | closes_loop(Size) | cut_off(Node)

// A cable as it's seen from one of its ends.
data Link { cable: Size, near: End, far: End }

fn links_by_node(inventory: Inventory, node_count: Size, cables: [Cable]) -> List<List<Link>> {
  var links = List.filled(node_count, List<Link>()), in_use = Set<End>()
  for index, cable in cables {
    for (near, far) in [(cable.a, cable.b), (cable.b, cable.a)] {
      is_host = inventory.switch_count <= near.node < inventory.device_count
      takes_one_cable = is_host or near.port is not none
      if takes_one_cable and not in_use.add(near) { fail NotATree.port_in_use(index) }
      links[near.node].push(Link { cable: index, near, far })
    }
  }

  links
}

// A node's children keep the order of their cables.
pub fn Wiring.new(inventory: Inventory, hub_count: Size, cables: [Cable]) -> Wiring {
  require inventory.device_count > 0

  node_count = inventory.device_count + hub_count
  links = links_by_node(inventory, node_count, cables)
  var places: List<Place> = [
    Place { node: 0, parent: 0, parent_port: none, own_port: none, end: 1 },
  ]
  var positions: List<Size?> = List.filled(node_count, none)
  positions[0] = 0
  var pending: List<(Size, Link)> = links[0].reversed().map(link => (0, link))
  while pending.pop() is some((parent, link)) {
    node = link.far.node
    if positions[node] is not none { fail NotATree.closes_loop(link.cable) }
    at = places.size
    positions[node] = at
    places.push(Place {
      node,
      parent,
      parent_port: link.near.port,
      own_port: link.far.port,
      end: at + 1,
    })

    for next in reverse links[node] {
      if next.cable != link.cable { pending.push((at, next)) }
    }
  }

  for at in reverse 1..places.size {
    parent = places[at].parent
    places[parent].end = max(places[parent].end, places[at].end)
  }

  found = List.filled_by(node_count, node => positions[node] else fail NotATree.cut_off(u32(node)))
  Wiring { inventory, places, positions: found }
}

pub fn Wiring.is_switch_at(self, at: Size) -> Bool { @inventory.is_switch(@places[at].node) }

pub fn Wiring.is_hub_at(self, at: Size) -> Bool { @places[at].node >= @inventory.device_count }
