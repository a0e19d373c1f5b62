// A tree of cables, and the check that one agrees with the switches' tables.
part proofs/wiring

import parallel
import ./evidence { Device, Inventory, Port }
import ./tables { Run, Share, Tables }

// A device or a hub. Hubs are numbered after the devices.
pub type Node = u32

// Where a node comes in a walk of the tree.
pub type Position = u32

// Hosts and hubs have no ports. On a switch, none is a port that its table doesn't mention.
pub data End { node: Node, port: Port? = none }
pub data Cable { a: End, b: End }

// A node, and the cable that joins it to its parent. The root has no cable, and is its own parent.
pub data Place {
  node: Node,
  parent: Position,
  parent_port: Port?,
  own_port: Port?,
  end: Position,  // The node's subtree is the places from its own up to this one.
}

// The places are in depth-first order from node 0, so all that's behind a port is a run of
// positions, or everything but one.
pub type Wiring {
  pub readonly inventory: Inventory,
  pub readonly places: List<Place>,
  pub readonly positions: List<Position>,
}
  where positions.size == places.size,
    inventory.device_count <= places.size,
    places.size > 0 and places[0].end == places.size,
    places[0].node == 0 and places[0].own_port is none,
    every at in 0..places.size { is_nested(places, at) },
    every node, at in positions { at < places.size and places[at].node == node },
    has_room_for_cables(inventory, places)
  claim has_one_cable_per_port(@places) and has_hosts_at_ends(@inventory, @places, @places.size)
  claim every at, place in @places { @positions.get(place.node) == at } by {
    every_place_has_a_node(@places, @positions, at)
  }

// A subtree lies within its parent's, and is followed by its next sibling's if there's room. If it
// has more than one place, the second is a child.
inline fn is_nested(places: [Place], at: Size) -> Bool {
  Place { parent, end, .. } = places.get(at) else return false
  if not at < end <= places.size { return false }
  if end > at + 1 and places[at + 1].parent != at { return false }
  if at == 0 { return true }
  parent < at
    and end <= places[parent].end <= places.size
    and (end == places[parent].end or places[end].parent == parent)
}

// The cable above this position is in this port of the switch.
spec fn is_plugged(places: [Place], cable: Int, switch: Int, port: Port) -> Bool {
  place = places.get(cable) else return false
  if cable == switch { return place.own_port == port }
  cable > 0 and place.parent == switch and place.parent_port == port
}

spec fn has_one_cable_in_each(places: [Place], switch: Int, below: Int) -> Bool {
  every a in 0..below {
    every b in 0..below {
      every port: Port {
        if is_plugged(places, a, switch, port) and is_plugged(places, b, switch, port) { a == b }
      }
    }
  }
}

spec fn has_one_cable_per_port(places: [Place]) -> Bool {
  every switch in 0..places.size { has_one_cable_in_each(places, switch, places.size) }
}

pub spec fn is_tree(places: [Place]) -> Bool {
  places.size > 0
    and places[0].end == places.size
    and every at in 0..places.size { is_nested(places, at) }
}

spec fn has_hosts_at_ends(inventory: Inventory, places: [Place], below: Int) -> Bool {
  every at in 1..min(below, places.size) {
    places[at].end == at + 1 or not inventory.is_host(places[at].node)
  }
}

// Returns true if no port or host has two cables. A host that's the root isn't checked.
fn has_room_for_cables(inventory: Inventory, places: [Place]) -> Bool {
  claim if result { has_hosts_at_ends(inventory, places, places.size) }
  claim if result and is_tree(places) { has_one_cable_per_port(places) }

  var users = List<Int>()  // For each port, the last position that has a cable in it.
  for at, place in places {
    invariant if is_tree(places) {
      every switch in 0..at { has_one_cable_in_each(places, switch, places.size) }
    }

    if place.end == at + 1 { continue }
    if at > 0 and inventory.is_host(place.node) { return false }
    if not ports_are_distinct(places, at, edit users) { return false }
  }

  true
}

inline fn ports_are_distinct(places: [Place], at: Size, edit users: List<Int>) -> Bool {
  require at < places.size
  claim if result and is_tree(places) { has_one_cable_in_each(places, at, places.size) }

  Place { own_port, end, .. } = places[at]
  if end > places.size { return false }
  if own_port is some(port) { _ = note_use(edit users, port, at) }
  var child = at + 1
  while child < end {
    invariant if is_tree(places) {
      at < child <= end
        and (child == end or places[child].parent == at)
        and has_one_cable_in_each(places, at, child)
        and every cable in 0..child {
          every port: Port {
            if is_plugged(places, cable, at, port) { users.get(port) == at }
          }
        }
    }

    if places[child].parent_port is some(port) and not note_use(edit users, port, at) {
      return false
    }

    proof if is_tree(places) { subtree_is_closed(places, child) }
    if places[child].end <= child { return false }
    child = places[child].end
  }

  true
}

// Returns false if the position was already the port's last user.
inline fn note_use(edit users: List<Int>, port: Port, at: Size) -> Bool {
  if port >= users.size { users.grow_to(Int(port) + 1, -1) }
  replace(edit users[port], at) != at
}

// Why some cables aren't a tree. A Size is a position in the list of cables.
pub type NotATree = port_in_use(Size) | closes_loop(Size) | cut_off(Node)

// A cable as it's seen from one end. It's twice the cable's index, and one more from its end b.
type Link = u32

inline fn near_end(cables: [Cable], link: Link) -> End {
  if link & 1 == 0 { cables[link >> 1].a } else { cables[link >> 1].b }
}

// Each node's links, in the order of their cables, are from its start up to the next node's.
data Links { starts: List<u32>, items: List<Link> }

fn Links.new(node_count: Size, cables: [Cable]) -> Links {
  var starts = List.filled(node_count + 1, u32(0)), items = List.filled(2 * cables.size, u32(0))
  for cable in cables {
    starts[cable.a.node] += 1
    starts[cable.b.node] += 1
  }

  for node in 0..node_count { starts[node + 1] += starts[node] }
  for index, cable in reverse cables {
    starts[cable.b.node] -= 1
    items[starts[cable.b.node]] = u32(2 * index + 1)
    starts[cable.a.node] -= 1
    items[starts[cable.a.node]] = u32(2 * index)
  }

  Links { starts, items }
}

inline fn Links.of(self, node: Size) -> [Link] { @items[@starts[node]..@starts[node + 1]] }

// Returns the first link that goes into a port or a host that already has one.
fn Links.first_clash(self, inventory: Inventory, cables: [Cable]) -> Link? {
  var clashes = List<Link>(), last_user = List<Int>()
  for switch in 0..inventory.switch_count {
    for link in @of(switch) {
      port = near_end(cables, link).port else continue
      if port >= last_user.size { last_user.grow_to(Int(port) + 1, -1) }
      if replace(edit last_user[port], switch) == switch { clashes.push(link) }
    }
  }

  for host in inventory.switch_count..inventory.device_count {
    if @of(host).get(1) is some(second) { clashes.push(second) }
  }

  clashes.min()
}

// A node whose links are being followed. `back` is the one that leads to its parent.
data Visit { at: Position, back: Link?, next: u32, stop: u32 }

// A node's children keep the order of their cables.
pub fn Wiring.new(inventory: Inventory, hub_count: Size, cables: [Cable]) -> Wiring {
  require inventory.device_count > 0

  node_count = inventory.device_count + hub_count
  links = Links.new(node_count, cables)
  if links.first_clash(inventory, cables) is some(link) { fail NotATree.port_in_use(link >> 1) }

  // Apart from the root, a node at position 0 is one that hasn't been reached.
  var positions = List.filled(node_count, u32(0)), places = List<Place>(), path = List<Visit>()
  places.reserve_exact(node_count)
  places.push(Place { node: 0, parent: 0, parent_port: none, own_port: none, end: 1 })
  var visit = Visit { at: 0, back: none, next: links.starts[0], stop: links.starts[1] }
  loop {
    if visit.next == visit.stop {
      places[visit.at].end = u32(places.size)
      visit = path.pop() else break
      continue
    }

    link = links.items[visit.next]
    visit.next += 1
    if link == visit.back { continue }
    End { node, port: own_port } = near_end(cables, link ^ 1)
    if node == 0 or positions[node] != 0 { fail NotATree.closes_loop(link >> 1) }
    at = u32(places.size)
    positions[node] = at
    parent_port = near_end(cables, link).port
    places.push(Place { node, parent: visit.at, parent_port, own_port, end: at + 1 })
    if not inventory.is_host(node) {
      path.push(visit)
      visit = Visit { at, back: link ^ 1, next: links.starts[node], stop: links.starts[node + 1] }
    }
  }

  if positions[1..].find(0) is some(index) { fail NotATree.cut_off(u32(index + 1)) }
  Wiring { inventory, places, positions }
}

pub fn Wiring.is_switch_at(self, at: Size) -> Bool { @inventory.is_switch(@places[at].node) }

pub fn Wiring.is_hub_at(self, at: Size) -> Bool { @places[at].node >= @inventory.device_count }

pub inline fn Wiring.for_each_child(self, at: Position, visit: fn(Position)) {
  var child = at + 1
  while child < @places[at].end {
    visit(child)
    child = @after_subtree(child)
  }
}

// A cable joins these two positions.
pub spec fn Wiring.is_attached(self, a: Int, b: Int) -> Bool {
  0 <= min(a, b) < max(a, b) < @places.size and @places[max(a, b)].parent == min(a, b)
}

// The position is on the far side of the cable between the first two.
pub spec fn Wiring.is_past(self, near: Int, far: Int, at: Int) -> Bool {
  lower = @places.get(max(near, far)) else return false
  0 <= at < @places.size and (max(near, far) <= at < lower.end) == (far > near)
}

// The port at the near end of the cable between two positions.
pub inline fn Wiring.port_at(self, near: Position, far: Position) -> Port? {
  if far < near { @places[near].own_port } else { @places[far].parent_port }
}

// A cable or a hub joins these two devices.
pub spec fn Wiring.are_neighbors(self, a: Int, b: Int) -> Bool {
  opaque

  at = @positions.get(a) else return false
  other = @positions.get(b) else return false
  a != b
    and (@is_attached(at, other) or any hub in 0..@places.size {
      @is_hub_at(hub) and @is_attached(at, hub) and @is_attached(hub, other)
    })
}

// Sets `attached` to the positions that have a cable to this one, in order.
pub fn Wiring.find_attached(self, at: Position, edit attached: List<Position>) {
  claim every other in attached { @is_attached(at, other) }
  claim every other in 0..@places.size {
    if @is_attached(at, other) { attached.has(u32(other)) }
  }

  claim every a in 0..attached.size {
    every b in 0..a { attached[b] < attached[a] }
  }

  attached.clear()
  if at > 0 { attached.push(@places[at].parent) }
  var child = at + 1
  while child < @places[at].end {
    invariant at < child <= @places[at].end
    invariant child == @places[at].end or @places[child].parent == at
    invariant every other in attached { other < child and @is_attached(at, other) }
    invariant every other in 0..child {
      if @is_attached(at, other) { attached.has(u32(other)) }
    }

    attached.push(child)
    proof subtree_is_closed(@places, child)
    child = @after_subtree(child)
  }
}

// Most children are hosts, and this way the processor needn't wait to learn where they end.
inline fn Wiring.after_subtree(self, child: Position) -> Position {
  claim if child > 0 { result == @places[child].end }

  if @inventory.is_host(@places[child].node) { child + 1 } else { @places[child].end }
}

// Returns each switch's port toward the device. A switch has none toward itself.
pub fn Wiring.ports_toward(self, device: Device) -> List<Port?> {
  claim result.size == @inventory.switch_count
  claim every switch, port in result { port == @port_between(switch, device) }

  var ports = @positions[..@inventory.switch_count].map(at => @places[at].own_port)
  if @inventory.is_switch(device) { ports[device] = none }
  var turns = List<Turn>()
  @climb(device, top: 0, edit turns)
  prove every switch in 0..ports.size {
    has_turn(turns, switch) or ports[switch] == @port_between(switch, device)
  } by {
    port_leads_behind(@places, @positions[switch], @positions[device])
  }

  for index, turn in turns {
    invariant every switch in 0..ports.size {
      ports[switch] == @port_between(switch, device)
        or any later in index..turns.size { turns[later].switch == switch }
    }

    ports[turn.switch] = turn.port
  }

  ports
}

// A switch on the path from one device to another, and its port toward the second, if it isn't
// that.
pub data Turn { switch: Device, port: Port? }

pub spec fn has_turn(turns: [Turn], switch: Int) -> Bool {
  any turn in turns { turn.switch == switch }
}

pub spec fn Wiring.all_lead_to(self, turns: [Turn], device: Int) -> Bool {
  every turn in turns {
    turn.switch < @inventory.switch_count and turn.port == @port_between(turn.switch, device)
  }
}

// Sets `turns` to just the switches that have the two devices on different ports.
pub fn Wiring.find_turns(self, from: Device, to: Device, edit turns: List<Turn>) {
  claim @all_lead_to(turns, to)
  claim every switch in 0..@inventory.switch_count {
    has_turn(turns, switch) or @port_between(switch, from) == @port_between(switch, to)
  }

  turns.clear()
  if from == to { return }
  (source, target) = (@positions[from], @positions[to])
  var top = source
  while not top <= target < @places[top].end {
    invariant top <= source < @places[top].end and @all_lead_to(turns, to)
    invariant every switch in 0..@inventory.switch_count {
      if top < @positions[switch] <= source < @places[@positions[switch]].end {
        has_turn(turns, switch)
      }
    }

    place = @places[top]
    proof port_leads_behind(@places, top, target)
    if @inventory.is_switch(place.node) {
      turns.push(Turn { switch: place.node, port: place.own_port })
    }

    top = place.parent
  }

  @climb(to, top, edit turns)
  if @inventory.is_switch(to) { turns.push(Turn { switch: to, port: none }) }
  prove every switch in 0..@inventory.switch_count {
    has_turn(turns, switch) or @port_between(switch, from) == @port_between(switch, to)
  } by {
    port_leads_behind(@places, @positions[switch], source)
    port_leads_behind(@places, @positions[switch], target)
    if @positions[switch] < top {
      subtree_is_one_way(@places, @positions[switch], top, source)
      subtree_is_one_way(@places, @positions[switch], top, target)
    }
  }
}

// Adds each switch above a device, up to and including the top, with its port toward the device.
inline fn Wiring.climb(self, device: Device, top: Position, edit turns: List<Turn>) {
  proved require top < @places.size
    and if device < @positions.size { top <= @positions[device] < @places[top].end }
  proved require @all_lead_to(turns, device)
  claim device < @positions.size and @all_lead_to(turns, device)
  claim every switch in 0..@inventory.switch_count {
    if has_turn(old turns, switch)
        or top <= @positions[switch] < @positions[device] < @places[@positions[switch]].end {
      has_turn(turns, switch)
    }
  }

  start = @positions[device]
  var at = start
  while at != top {
    invariant top <= at <= start < @places[at].end and @all_lead_to(turns, device)
    invariant every switch in 0..@inventory.switch_count {
      if has_turn(old turns, switch)
          or at <= @positions[switch] < start < @places[@positions[switch]].end {
        has_turn(turns, switch)
      }
    }

    proof inside_is_behind_port(@places, at, start)
    proof parent_is_nearest(@places, at)
    port = @places[at].parent_port
    at = @places[at].parent
    if @is_switch_at(at) { turns.push(Turn { switch: @places[at].node, port }) }
  }
}

// Finds the cable in each port of one switch at a time.
pub type Sockets { switch: Position?, by_port: List<Socket> }

// `branch` is the lower end of the cable, which for the uplink is the switch itself.
data Socket { switch: Position, branch: Position }

pub fn Sockets.new() -> Sockets { Sockets { switch: none, by_port: [] } }

// Sockets can only be used with one map.
pub inline fn Sockets.look_at(edit self, map: Wiring, switch: Position) {
  claim @switch == switch
  claim if (old @switch) != switch { @has_cables_below(map, switch, map.places.size) }

  if @switch == switch { return }
  @switch = switch
  @plug(map.places[switch].own_port, Socket { switch, branch: switch })
  var branch = switch + 1
  while branch < map.places[switch].end {
    invariant switch < branch <= map.places[switch].end
    invariant branch == map.places[switch].end or map.places[branch].parent == switch
    invariant @switch == switch and @has_cables_below(map, switch, branch)

    @plug(map.places[branch].parent_port, Socket { switch, branch })
    proof subtree_is_closed(map.places, branch)
    branch = map.after_subtree(branch)
  }
}

spec fn Sockets.has_cables_below(self, map: Wiring, switch: Position, below: Int) -> Bool {
  every cable in 0..below {
    every port: Port {
      if is_plugged(map.places, cable, switch, port) {
        @by_port.get(port) is some(socket) and socket.switch == switch and socket.branch == cable
      }
    }
  }
}

inline fn Sockets.plug(edit self, port: Port?, socket: Socket) {
  named = port else return
  if named >= @by_port.size {
    @by_port.grow_to(Int(named) + 1, Socket { switch: u32.max_value(), branch: 0 })
  }

  @by_port[named] = socket
}

pub inline fn Sockets.branch(self, port: Port) -> Position? {
  socket = try @by_port.get(port)
  if socket.switch == @switch { socket.branch } else { none }
}

// The port by which a frame leaves one position for another. Climb from the destination: if that
// reaches `from`, it's the port where it arrives, and otherwise it's the port toward the root.
pub spec fn port_toward(places: [Place], from: Int, to: Int) -> Port? {
  decreases max(to, 0)

  if from == to { return none }
  place = places.get(to) else return none
  if to == 0 { return places.get(from)?.own_port }
  if place.parent == from { return place.parent_port }
  if place.parent < to { port_toward(places, from, place.parent) } else { none }
}

// The same climb, for the cable that the frame leaves by. It's known by its lower end, and is -1
// from a position to itself.
spec fn cable_toward(places: [Place], from: Int, to: Int) -> Int {
  decreases max(to, 0)

  if from == to { return -1 }
  place = places.get(to) else return from
  if to == 0 or place.parent >= to { return from }
  if place.parent == from { to } else { cable_toward(places, from, place.parent) }
}

// The port by which a frame leaves a switch for a device.
pub spec fn Wiring.port_between(self, switch: Int, device: Int) -> Port? {
  opaque

  claim if switch == device { result is none }

  port_toward(@places, try @positions.get(switch), try @positions.get(device))
}

// In both trees, each switch has each other device behind the same named port. They can then only
// differ by hubs that no table could show.
pub spec fn Wiring.has_same_ports(self, other: Wiring) -> Bool {
  every switch in 0..@inventory.switch_count {
    every device in 0..@inventory.device_count {
      device == switch
        or (@port_between(switch, device) is some(port)
          and other.port_between(switch, device) == port)
    }
  }
}

spec fn Wiring.explains_run(self, tables: Tables, switch: Int, run: Run) -> Bool {
  every device in tables.listed_devices(run) { @port_between(switch, device) == run.port }
}

// Following the cables from each switch to each address in its table leaves by that entry's port.
pub spec fn Wiring.explains_all(self, tables: Tables) -> Bool {
  every switch in 0..tables.inventory.switch_count {
    every run in tables.listed_runs(switch) { @explains_run(tables, switch, run) }
  }
}

pub fn Wiring.agrees_with(self, tables: Tables) -> Bool {
  claim result == @explains_all(tables)

  verdicts = parallel.map(tables.shares(), share => @agrees_with_share(tables, share))
  verdicts.all(agrees => agrees)
}

fn Wiring.agrees_with_share(self, tables: Tables, share: Share) -> Bool {
  claim result == every switch in share.from..share.to {
    every run in tables.listed_runs(switch) { @explains_run(tables, switch, run) }
  }

  var sockets = Sockets.new()
  for switch in share.from..share.to {
    invariant sockets.switch is none
      or (switch > share.from and sockets.switch == @positions[switch - 1])

    at = @positions[switch]
    sockets.look_at(self, at)
    for run in tables.runs_of(switch) {
      if not @agrees_with_run(tables, switch, run, sockets.branch(run.port) else at) {
        return false
      }
    }
  }

  true
}

// `branch` is the cable in the run's port. If the port has none, it can be any.
inline fn Wiring.agrees_with_run(
  self,
  tables: Tables,
  switch: Size,
  run: Run,
  branch: Position,
) -> Bool {
  proved require switch < @positions.size and every cable in 0..@places.size {
    if is_plugged(@places, cable, @positions[switch], run.port) { cable == branch }
  }

  claim result == @explains_run(tables, switch, run)

  at = @positions[switch]
  devices = tables.devices(run)
  Place { parent, parent_port, own_port, end, .. } = @places[branch]
  prove every to in 0..@places.size {
    (port_toward(@places, at, to) == run.port)
      == (is_plugged(@places, branch, at, run.port)
        and if branch == at { not at <= to < end } else { branch <= to < end })
  } by {
    port_leads_behind(@places, at, to)
  }

  if branch == at {
    if own_port != run.port { return devices.is_empty() }
    devices.all(device => (@positions[device] < at) | (@positions[device] >= end))
  } else {
    if branch == 0 or parent != at or parent_port != run.port { return devices.is_empty() }
    devices.all(device => (@positions[device] >= branch) & (@positions[device] < end))
  }
}
