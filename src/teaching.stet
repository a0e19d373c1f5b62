// Picks out the few entries from test frames that imply the rest.
//
// If two switches know each other, one is taught all that the other has on its far ports. The
// frames themselves show many such pairs. Hang the tree from the first sender, and a frame turns
// just the switches above its own sender. So of two that one frame turns, the one that more frames
// turn is above the other.
import ./evidence { Device, Entry, Port }
import ./frames { Change, Frames }
import ./tables { Stance }

// A switch that another has on `port`, and that has the other on `port_back`.
pub data Neighbor { switch: Device, port: Port, port_back: Port }

// Two switches that know each other from three frames: the first, one that turned them both, and
// one that only turned the upper.
pub data Pair { upper: Device, lower: Device, port_down: Port, port_up: Port, turned_both: u32 }

// Pairs each switch that has changes with the nearest one above it that has more.
pub fn find_pairs(frames: Frames, changes: [List<Change>]) -> List<Pair> {
  // If the same frames turn several switches in a row, only the lowest can have them on two ports.
  has_one_port = changes.map(own => own.all(change => change.port == own[0].port))
  var pairs = List<Pair>()
  for lower, own in changes {
    both = own.first() else continue
    above = frames.turns_of(both.frame).filter(turn => changes[turn.switch].size > own.size)
    upper =
      above.min_by(turn => (changes[turn.switch].size, has_one_port[turn.switch])) else continue
    pairs.push(Pair {
      upper: upper.switch,
      lower: u32(lower),
      port_down: upper.port else panic("a frame turns no switch below its sender"),
      port_up: frames.first_ports[lower] else panic("no switch is above the first sender"),
      turned_both: both.frame,
    })
  }

  pairs
}

pub fn Pair.add_to(self, edit neighbors: [List<Neighbor>]) {
  neighbors[@upper].push(Neighbor { switch: @lower, port: @port_down, port_back: @port_up })
  neighbors[@lower].push(Neighbor { switch: @upper, port: @port_up, port_back: @port_down })
}

// Returns some of the frames' own entries, which imply all the others. With these stances, a layout
// of them gets stuck on the same switches as one of all the entries does.
pub fn key_entries(frames: Frames, stances: [Stance]) -> List<Entry> {
  changes = frames.changes(0, _ => true)
  var neighbors = List.filled(changes.size, List<Neighbor>()), entries = List<Entry>()
  for pair in find_pairs(frames, changes) {
    // A stale entry for the anchor can put each of the two below the other.
    is_in_line =
      stances[pair.upper].uplink == pair.port_down or stances[pair.lower].uplink == pair.port_up
    if not is_in_line { continue }
    pair.add_to(edit neighbors)

    // The lower switch's frames are among the upper's, so this is where their lists first differ.
    (above, below) = (changes[pair.upper], changes[pair.lower])
    var next = 0
    while next < below.size and above[next].frame == below[next].frame { next += 1 }
    for frame in [0, pair.turned_both, above[next].frame] {
      for switch in [pair.upper, pair.lower] {
        port = frames.port_of(frame, switch) else continue
        entries.push(Entry { switch, port, device: frames.senders[frame] })
      }
    }
  }

  for batch in untaught_entries(frames, 0, neighbors) { entries.extend(batch) }
  entries
}

// Returns, in batches, the entries of the frames from this one on, leaving out most that a
// neighbor's imply. Each switch has a list in `neighbors`.
pub fn untaught_entries(
  frames: Frames,
  from: Size,
  neighbors: [List<Neighbor>],
) -> List<List<Entry>> {
  ports = frames.first_ports
  untaught = List
    .filled_by(ports.size, switch => u32(switch))
    .filter(switch => not is_taught(neighbors[switch], ports[switch], ports))
  frames.map_batches(
    from,
    (start, end) => untaught_in_batch(frames, start, end, neighbors, untaught),
  )
}

// `untaught` has the switches that no neighbor told where the first sender is.
fn untaught_in_batch(
  frames: Frames,
  start: Size,
  end: Size,
  neighbors: [List<Neighbor>],
  untaught: [Device],
) -> List<Entry> {
  var ports = copy frames.first_ports, found = List<Entry>()
  for frame in start..end {
    device = frames.senders[frame]
    for turn in frames.turns_of(frame) { ports[turn.switch] = turn.port }

    // Since the first frame, only a switch that has turned, or one that it faces, can have lost
    // its teacher.
    for turn in frames.turns_of(frame) {
      port = turn.port else continue
      var has_teacher = false
      for neighbor in neighbors[turn.switch] {
        if neighbor.port != port { continue }
        if ports[neighbor.switch] != neighbor.port_back {
          has_teacher = true
        } else if not is_taught(neighbors[neighbor.switch], neighbor.port_back, ports) {
          found.push(Entry { switch: neighbor.switch, port: neighbor.port_back, device })
        }
      }

      if not has_teacher { found.push(Entry { switch: turn.switch, port, device }) }
    }

    for switch in untaught {
      port = ports[switch] else continue
      if port == frames.first_ports[switch] and not is_taught(neighbors[switch], port, ports) {
        found.push(Entry { switch, port, device })
      }
    }

    for turn in frames.turns_of(frame) { ports[turn.switch] = frames.first_ports[turn.switch] }
  }

  found
}

// Returns true if a neighbor on the port has the sender on one of its far ports, or is the sender.
inline fn is_taught(neighbors: [Neighbor], port: Port?, ports: [Port?]) -> Bool {
  neighbors.any(neighbor => neighbor.port == port and ports[neighbor.switch] != neighbor.port_back)
}
