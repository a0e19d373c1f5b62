// What a round leaves for the next one: a few entries that imply all the others.
//
// Entries that follow from the rest change nothing in a layout or in what the switches know. So a
// digest gives the same map as the whole tables do, if the switches have the same stances.
import ./certainty { Knowledge }
import ./evidence { Device, Entry, Inventory, Port }
import ./frames { Frames }
import ./skeleton { Side, Skeleton }
import ./tables { Stance, Tables }

// Which devices a round works with. Leaving out the others changes nothing about these, not even
// their order on the map.
pub type Scope =
  | switches  // The switches, and the hosts that may yet show where one is.
  | doubts    // Those, and any other hosts that some switch doesn't know.
  | whole

pub type Digest {
  inventory: Inventory,
  scopes: List<Scope>,                   // For each device, the narrowest that it's in.
  entries: List<List<Entry>>,            // For each scope, the entries that the last one lacks.
  neighbors: List<List<Neighbor>> = [],  // For each switch.
  last_map: List<Uplink> = [],           // The switches of the last map, from the top down.
}

// The tables of a scope, whose devices are numbered afresh, in the same order.
pub data Excerpt { scope: Scope, tables: Tables, devices: List<Device> }

// A switch that another has on `port`, and that has the other on `port_back`.
data Neighbor { switch: Device, port: Port, port_back: Port }

data Uplink { switch: Device, port: Port? }

inline fn port_of(skeleton: Skeleton, side: Side) -> Port {
  skeleton.port(side) else panic("a switch only knows what's behind a port in its table")
}

// The knowledge has to be of every device, and `doubts` has how many switches don't know each.
pub fn Digest.new(knowledge: Knowledge, doubts: [u32]) -> Digest {
  inventory = knowledge.skeleton.map.inventory
  var digest = Digest {
    inventory,
    scopes: List.filled(inventory.device_count, :switches),
    entries: List.filled(Scope.all.size, []),
  }

  digest.replace(:whole, knowledge, doubts, device => device)
  digest
}

// Takes in what a round made of an excerpt.
pub fn Digest.update(edit self, excerpt: Excerpt, knowledge: Knowledge, doubts: [u32]) {
  @replace(excerpt.scope, knowledge, doubts, device => excerpt.devices[device])
}

inline fn Digest.replace(
  edit self,
  scope: Scope,
  knowledge: Knowledge,
  doubts: [u32],
  full_number: fn(Device) -> Device,
) {
  for edit entries in @entries[..Int(scope) + 1] { entries.clear() }
  @note_switches(knowledge)

  skeleton = knowledge.skeleton
  sightings = knowledge.sightings
  for host in skeleton.count()..u32(doubts.size) {
    @scopes[full_number(host)] = if doubts[host] > 0 { :doubts } else { :whole }
  }

  for sighting in sightings.witnessed { @scopes[full_number(sighting.host)] = :switches }
  for host in skeleton.count()..u32(doubts.size) {
    if sightings.home(skeleton, host) is some(side) { @note(skeleton, side, full_number(host)) }
  }

  for list in [sightings.witnessed[..], sightings.spent[..]] {
    for sighting in list { @note(skeleton, sighting.side, full_number(sighting.host)) }
  }
}

fn Digest.note_switches(edit self, knowledge: Knowledge) {
  skeleton = knowledge.skeleton
  @neighbors.grow_to(skeleton.count(), [])
  for edit neighbors in @neighbors { neighbors.clear() }
  knowledge.for_each_untaught((viewer, target) => {
    side = skeleton.side_toward(viewer, target)
    switch = skeleton.device(target)
    @note(skeleton, side, switch)
    if knowledge.known.has(target, viewer) {
      port_back = port_of(skeleton, skeleton.side_toward(target, viewer))
      neighbor = Neighbor { switch, port: port_of(skeleton, side), port_back }
      @neighbors[skeleton.device(viewer)].push(neighbor)
    }
  })

  @last_map = skeleton.switches.positions.map(at => {
    Uplink { switch: skeleton.map.places[at].node, port: skeleton.map.places[at].own_port }
  })
}

inline fn Digest.note(edit self, skeleton: Skeleton, side: Side, device: Device) {
  entry = Entry { switch: skeleton.device(side.switch), port: port_of(skeleton, side), device }
  @entries[Int(@scopes[device])].push(entry)
}

// Adds what these frames showed, leaving out most entries that a neighbor's imply.
pub fn Digest.add_frames(edit self, frames: Frames, from: Size) {
  if from == frames.senders.size { return }
  var ports = copy frames.first_ports
  untaught = List
    .filled_by(ports.size, switch => u32(switch))
    .filter(switch => not is_taught(@neighbors[switch], ports[switch], ports))
  for frame in from..frames.senders.size {
    device = frames.senders[frame]
    edit entries = @entries[Int(@scopes[device])]
    for turn in frames.turns_of(frame) { ports[turn.switch] = turn.port }

    // Since the first frame, only a switch that has turned, or one that it faces, can have lost
    // its teacher.
    for turn in frames.turns_of(frame) {
      port = turn.port else continue
      var has_teacher = false
      for neighbor in @neighbors[turn.switch] {
        if neighbor.port != port { continue }
        if ports[neighbor.switch] != neighbor.port_back {
          has_teacher = true
        } else if not is_taught(@neighbors[neighbor.switch], neighbor.port_back, ports) {
          entries.push(Entry { switch: neighbor.switch, port: neighbor.port_back, device })
        }
      }

      if not has_teacher { entries.push(Entry { switch: turn.switch, port, device }) }
    }

    for switch in untaught {
      port = ports[switch] else continue
      if port == frames.first_ports[switch] and not is_taught(@neighbors[switch], port, ports) {
        entries.push(Entry { switch, port, device })
      }
    }

    for turn in frames.turns_of(frame) { ports[turn.switch] = frames.first_ports[turn.switch] }
  }
}

// Returns true if a neighbor on the port has the sender on one of its far ports, or is the sender.
inline fn is_taught(neighbors: [Neighbor], port: Port?, ports: [Port?]) -> Bool {
  neighbors.any(neighbor => neighbor.port == port and ports[neighbor.switch] != neighbor.port_back)
}

pub fn Digest.excerpt(self, scope: Scope) -> Excerpt {
  var devices = List<Device>(), numbers = List.filled(@scopes.size, u32(0))
  for device, narrowest in @scopes {
    if Int(narrowest) > Int(scope) { continue }
    numbers[device] = u32(devices.size)
    devices.push(u32(device))
  }

  inventory = Inventory { ..@inventory, device_count: devices.size }
  tables = Tables.of_parts(inventory, @entries[..Int(scope) + 1], device => numbers[device])
  Excerpt { scope, tables, devices }
}

// Guesses the order of a layout's heads. It's that of the last map, turned to hang from the anchor.
pub fn Digest.likely_order(self, stances: [Stance]) -> List<Device> {
  var turned = List<Device>(), rest = List<Device>()
  for rank, Uplink { switch, port } in @last_map {
    is_turned = rank == 0 or (port is not none and port != stances[switch].uplink)
    if is_turned { turned.push(switch) } else { rest.push(switch) }
  }

  turned.reversed() + rest
}
