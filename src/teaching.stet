// Picks out the few entries from test frames that imply the rest.
//
// If two switches know each other, one is taught all that the other has on its far ports.
import ./evidence { Device, Entry, Port }
import ./frames { Frames }

// A switch that another has on `port`, and that has the other on `port_back`.
pub data Neighbor { switch: Device, port: Port, port_back: Port }

// Returns, in batches, the entries of the frames from this one on, leaving out most that a
// neighbor's imply. Each switch has a list in `neighbors`.
pub fn untaught_entries(
  frames: Frames,
  from: Size,
  neighbors: [List<Neighbor>],
) -> List<List<Entry>> {
  ports = frames.first_ports
  untaught = List
    .filled_by(ports.size, switch => u32(switch))
    .filter(switch => not is_taught(neighbors[switch], ports[switch], ports))
  frames.map_batches(
    from,
    (start, end) => untaught_in_batch(frames, start, end, neighbors, untaught),
  )
}

// `untaught` has the switches that no neighbor told where the first sender is.
fn untaught_in_batch(
  frames: Frames,
  start: Size,
  end: Size,
  neighbors: [List<Neighbor>],
  untaught: [Device],
) -> List<Entry> {
  var ports = copy frames.first_ports, found = List<Entry>()
  for frame in start..end {
    device = frames.senders[frame]
    for turn in frames.turns_of(frame) { ports[turn.switch] = turn.port }

    // Since the first frame, only a switch that has turned, or one that it faces, can have lost
    // its teacher.
    for turn in frames.turns_of(frame) {
      port = turn.port else continue
      var has_teacher = false
      for neighbor in neighbors[turn.switch] {
        if neighbor.port != port { continue }
        if ports[neighbor.switch] != neighbor.port_back {
          has_teacher = true
        } else if not is_taught(neighbors[neighbor.switch], neighbor.port_back, ports) {
          found.push(Entry { switch: neighbor.switch, port: neighbor.port_back, device })
        }
      }

      if not has_teacher { found.push(Entry { switch: turn.switch, port, device }) }
    }

    for switch in untaught {
      port = ports[switch] else continue
      if port == frames.first_ports[switch] and not is_taught(neighbors[switch], port, ports) {
        found.push(Entry { switch, port, device })
      }
    }

    for turn in frames.turns_of(frame) { ports[turn.switch] = frames.first_ports[turn.switch] }
  }

  found
}

// Returns true if a neighbor on the port has the sender on one of its far ports, or is the sender.
inline fn is_taught(neighbors: [Neighbor], port: Port?, ports: [Port?]) -> Bool {
  neighbors.any(neighbor => neighbor.port == port and ports[neighbor.switch] != neighbor.port_back)
}
