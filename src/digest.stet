// What a round leaves for the next one: a few entries that imply all the others.
//
// Entries that follow from the rest change nothing in a layout or in what the switches know. So a
// digest gives the same map as the whole tables do, if the switches have the same stances.
import ./certainty { Knowledge }
import ./evidence { Device, Entry, Inventory, Port }
import ./frames { Frames }
import ./skeleton { Side, Skeleton }
import ./tables { Stance, Tables }

pub type Digest {
  inventory: Inventory,
  entries: List<Entry>,
  neighbors: List<List<Neighbor>>,  // For each switch.
  last_map: List<Uplink>,           // The switches of the last map, from the top down.
}

// A switch that another has on `port`, and that has the other on `port_back`.
data Neighbor { switch: Device, port: Port, port_back: Port }

data Uplink { switch: Device, port: Port? }

inline fn port_of(skeleton: Skeleton, side: Side) -> Port {
  skeleton.port(side) else panic("a switch only knows what's behind a port in its table")
}

inline fn entry_of(skeleton: Skeleton, side: Side, device: Device) -> Entry {
  Entry { switch: skeleton.device(side.switch), port: port_of(skeleton, side), device }
}

pub fn Digest.new(knowledge: Knowledge) -> Digest {
  skeleton = knowledge.skeleton
  inventory = skeleton.map.inventory
  var entries = List<Entry>(), neighbors = List.filled(inventory.switch_count, List<Neighbor>())
  knowledge.for_each_untaught((viewer, target) => {
    side = skeleton.side_toward(viewer, target)
    entry = entry_of(skeleton, side, skeleton.device(target))
    entries.push(entry)
    if knowledge.known.has(target, viewer) {
      port_back = port_of(skeleton, skeleton.side_toward(target, viewer))
      neighbors[entry.switch].push(Neighbor { switch: entry.device, port: entry.port, port_back })
    }
  })

  sightings = knowledge.sightings
  for host in skeleton.count()..u32(inventory.device_count) {
    if sightings.home(skeleton, host) is some(side) { entries.push(entry_of(skeleton, side, host)) }
  }

  for list in [sightings.witnessed[..], sightings.spent[..]] {
    for sighting in list {
      entries.push(entry_of(skeleton, sighting.side, sighting.host))
    }
  }

  last_map = skeleton.switches.positions.map(at => {
    Uplink { switch: skeleton.map.places[at].node, port: skeleton.map.places[at].own_port }
  })

  Digest { inventory, entries, neighbors, last_map }
}

// Adds what these frames showed, leaving out most entries that a neighbor's imply.
pub fn Digest.add_frames(edit self, frames: Frames, from: Size) {
  if from == frames.senders.size { return }
  var ports = copy frames.first_ports
  untaught = List
    .filled_by(ports.size, switch => u32(switch))
    .filter(switch => not is_taught(@neighbors[switch], ports[switch], ports))
  for frame in from..frames.senders.size {
    device = frames.senders[frame]
    for turn in frames.turns_of(frame) { ports[turn.switch] = turn.port }

    // Since the first frame, only a switch that has turned, or one that it faces, can have lost
    // its teacher.
    for turn in frames.turns_of(frame) {
      port = turn.port else continue
      var has_teacher = false
      for neighbor in @neighbors[turn.switch] {
        if neighbor.port != port { continue }
        if ports[neighbor.switch] != neighbor.port_back {
          has_teacher = true
        } else if not is_taught(@neighbors[neighbor.switch], neighbor.port_back, ports) {
          @entries.push(Entry { switch: neighbor.switch, port: neighbor.port_back, device })
        }
      }

      if not has_teacher { @entries.push(Entry { switch: turn.switch, port, device }) }
    }

    for switch in untaught {
      port = ports[switch] else continue
      if port == frames.first_ports[switch] and not is_taught(@neighbors[switch], port, ports) {
        @entries.push(Entry { switch, port, device })
      }
    }

    for turn in frames.turns_of(frame) { ports[turn.switch] = frames.first_ports[turn.switch] }
  }
}

// Returns true if a neighbor on the port has the sender on one of its far ports, or is the sender.
inline fn is_taught(neighbors: [Neighbor], port: Port?, ports: [Port?]) -> Bool {
  neighbors.any(neighbor => neighbor.port == port and ports[neighbor.switch] != neighbor.port_back)
}

pub fn Digest.tables(self) -> Tables { Tables.of(@inventory, @entries) }

// Guesses the order of a layout's heads. It's that of the last map, turned to hang from the anchor.
pub fn Digest.likely_order(self, stances: [Stance]) -> List<Device> {
  var turned = List<Device>(), rest = List<Device>()
  for rank, Uplink { switch, port } in @last_map {
    is_turned = rank == 0 or (port is not none and port != stances[switch].uplink)
    if is_turned { turned.push(switch) } else { rest.push(switch) }
  }

  turned.reversed() + rest
}
