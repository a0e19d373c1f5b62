// What a round leaves for the next one: a few entries that imply all the others.
//
// Entries that follow from the rest change nothing in a layout or in what the switches know. So a
// digest gives the same map as the whole tables do, if the switches have the same stances.
import ./certainty { Knowledge }
import ./evidence { Device, Entry, Inventory, Port }
import ./frames { Frames }
import ./sightings { Sighting }
import ./skeleton { Side, Skeleton }
import ./tables { Stance, Tables }
import ./teaching { Neighbor, Pair }
import ./wiring { Position }

// Which devices a round works with. Leaving out the others changes nothing about these, not even
// their order on the map.
pub type Scope =
  | placing  // The switches around those that aren't placed, and the hosts that may help with that.
  | doubts   // Those, the other switches, and any other hosts that some switch doesn't know.
  | whole

pub fn Scope.or_wider(self, other: Scope) -> Scope {
  if Int(self) < Int(other) { other } else { self }
}

pub type Digest {
  inventory: Inventory,
  scopes: List<Scope>,                   // For each device, the narrowest that it's in.
  entries: List<List<Entry>>,            // For each scope, the entries that the last one lacks.
  neighbors: List<List<Neighbor>> = [],  // For each switch.

  // The switches of the last map of each kind, from the top down.
  last_full_map: List<Uplink> = [],
  last_map: List<Uplink> = [],
}

// The tables of a scope, whose devices are numbered afresh, in the same order.
pub type Excerpt {
  pub readonly scope: Scope,
  pub readonly tables: Tables,
  pub readonly devices: List<Device>,
  last_map: List<Uplink>,
}

data Uplink { switch: Device, port: Port? }

inline fn port_of(skeleton: Skeleton, side: Side) -> Port {
  skeleton.port(side) else panic("a switch only knows what's behind a port in its table")
}

// The knowledge has to be of every device, and `doubts` has how many switches don't know each.
pub fn Digest.new(knowledge: Knowledge, doubts: [u32]) -> Digest {
  inventory = knowledge.skeleton.map.inventory
  var digest = Digest {
    inventory,
    scopes: List.filled(inventory.device_count, :placing),
    entries: List.filled(Scope.all.size, []),
  }

  digest.replace(:whole, knowledge, doubts, device => device)
  digest
}

// Takes in what a round made of an excerpt.
pub fn Digest.update(edit self, excerpt: Excerpt, knowledge: Knowledge, doubts: [u32]) {
  @replace(excerpt.scope, knowledge, doubts, device => excerpt.devices[device])
}

inline fn Digest.replace(
  edit self,
  scope: Scope,
  knowledge: Knowledge,
  doubts: [u32],
  full_number: fn(Device) -> Device,
) {
  skeleton = knowledge.skeleton
  sightings = knowledge.sightings
  for edit entries in @entries[..Int(scope) + 1] { entries.clear() }
  @neighbors.grow_to(@inventory.switch_count, [])
  for switch in 0..skeleton.count() {
    @neighbors[full_number(switch)].retain(neighbor => Int(@scopes[neighbor.switch]) > Int(scope))
  }

  for rank, is_needed in needed_for_placing(knowledge) {
    @scopes[full_number(skeleton.device(u32(rank)))] = if is_needed { :placing } else { :doubts }
  }

  // Without all the switches, there's no telling that a host is beyond doubt.
  for host in skeleton.count()..u32(doubts.size) {
    @scopes[full_number(host)] = if doubts[host] > 0 or scope is :placing {
      :doubts
    } else {
      :whole
    }
  }

  for sighting in sightings.witnessed { @scopes[full_number(sighting.host)] = :placing }

  last_map = skeleton.switches.positions.map(at => {
    Uplink {
      switch: full_number(skeleton.map.places[at].node),
      port: skeleton.map.places[at].own_port,
    }
  })

  knowledge.for_each_untaught((viewer, target) => {
    port = port_of(skeleton, skeleton.side_toward(viewer, target))
    (switch, device) = (last_map[viewer].switch, last_map[target].switch)
    _ = add(edit @entries, @scopes, Entry { switch, port, device })
    if knowledge.known.has(target, viewer) {
      port_back = port_of(skeleton, skeleton.side_toward(target, viewer))
      @neighbors[switch].push(Neighbor { switch: device, port, port_back })
    }
  })

  sightings.for_each(skeleton, (host, side) => {
    entry = Entry {
      switch: last_map[side.switch].switch,
      port: port_of(skeleton, side),
      device: full_number(host),
    }

    _ = add(edit @entries, @scopes, entry)
  })

  if scope is not :placing { @last_full_map = copy last_map }
  @last_map = last_map
}

// An entry belongs to the narrowest scope that has both its devices, which is returned.
inline fn add(edit entries: [List<Entry>], scopes: [Scope], entry: Entry) -> Scope {
  scope = scopes[entry.switch].or_wider(scopes[entry.device])
  entries[Int(scope)].push(entry)
  scope
}

// A switch that knows all the others, and that they all know, is as good a witness as any beyond
// it. So placing the rest only takes their neighbors, the switches that have a witness, and those
// on the way from the root. A hub's switches stay together, since they decide its place in the
// order.
fn needed_for_placing(knowledge: Knowledge) -> List<Bool> {
  skeleton = knowledge.skeleton
  is_unsure = List.filled_by(skeleton.count(), switch => not knowledge.is_sure(u32(switch)))
  var is_on_the_way = copy is_unsure, branches = Set<Position>()
  for Sighting { host, side } in knowledge.sightings.witnessed {
    is_on_the_way[side.switch] = true
    if knowledge.sightings.home(skeleton, host) is some(home) { is_on_the_way[home.switch] = true }
  }

  for switch in reverse 1..is_unsure.size {
    if not is_on_the_way[switch] { continue }
    seat = skeleton.seats[switch]
    is_on_the_way[seat.switch] = true
    if skeleton.map.is_hub_at(seat.branch) { _ = branches.add(seat.branch) }
  }

  List.filled_by(is_unsure.size, switch => {
    seat = skeleton.seats[switch]
    switch == 0 or is_on_the_way[switch] or is_unsure[seat.switch] or branches.has(seat.branch)
  })
}

// Adds what these frames showed, leaving out most entries that a neighbor's imply. Returns the
// narrowest scope that has all that was added.
pub fn Digest.add_frames(edit self, frames: Frames, from: Size) -> Scope {
  if from == frames.senders.size { return :placing }

  // With thin tables, few switches have neighbors yet. Those that lack them are all being placed.
  changes = frames.changes(from, switch => @scopes[switch] is :placing)
  for pair in teaching.find_pairs(frames, changes) {
    Pair { upper, lower, port_down, port_up, .. } = pair
    if @neighbors[lower].any(neighbor => neighbor.switch == upper) { continue }
    pair.add_to(edit @neighbors)
    _ = add(edit @entries, @scopes, Entry { switch: upper, port: port_down, device: lower })
    _ = add(edit @entries, @scopes, Entry { switch: lower, port: port_up, device: upper })
  }

  var scope = Scope.placing
  for entries in teaching.untaught_entries(frames, from, @neighbors) {
    for entry in entries { scope = scope.or_wider(add(edit @entries, @scopes, entry)) }
  }

  scope
}

pub fn Digest.excerpt(self, scope: Scope) -> Excerpt {
  var devices = List<Device>(), numbers = List.filled(@scopes.size, u32(0))
  for device, narrowest in @scopes {
    if Int(narrowest) > Int(scope) { continue }
    numbers[device] = u32(devices.size)
    devices.push(u32(device))
  }

  switch_count = devices.partition_point(device => @inventory.is_switch(device))
  inventory = Inventory { switch_count, device_count: devices.size }
  tables = Tables.of_parts(inventory, @entries[..Int(scope) + 1], device => numbers[device])

  // Only switches that haven't been left out since can be in the excerpt.
  last_map = (if scope is :placing { @last_map[..] } else { @last_full_map[..] })
    .filter(uplink => Int(@scopes[uplink.switch]) <= Int(scope))
    .map(uplink => Uplink { ..uplink, switch: numbers[uplink.switch] })
  Excerpt { scope, tables, devices, last_map }
}

// Guesses the order of a layout's heads. It's that of the last map, turned to hang from the anchor.
pub fn Excerpt.likely_order(self, stances: [Stance]) -> List<Device> {
  var turned = List<Device>(), rest = List<Device>(), leaves = List<Device>()
  for rank, Uplink { switch, port } in @last_map {
    if stances[switch].below_count == 1 {
      leaves.push(switch)
    } else if rank == 0 or (port is not none and port != stances[switch].uplink) {
      turned.push(switch)
    } else {
      rest.push(switch)
    }
  }

  turned.reversed() + rest + leaves
}
