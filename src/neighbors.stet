// Finds neighboring switches that know each other from their own tables alone.
//
// That's nearly all of them in most branches, and it leaves little for the full rules to do. They
// would find these pairs too, so it doesn't matter if some are missed.
import parallel
import ./evidence { Device, Port }
import ./matrix { Matrix }
import ./skeleton as skeletons { Rank, Skeleton }
import ./tables { Share }

// On a large hub, each switch is only compared with the next few.
const max_siblings = 4

// Returns pairs that know each other, apart from those that `known` already has.
pub fn mutual_pairs(skeleton: Skeleton, known: Matrix) -> List<(Rank, Rank)> {
  claim every pair in result { skeleton.are_mutual(pair.0, pair.1) }

  parallel.map(skeleton.tables.shares(), share => pairs_in(skeleton, known, share)).flatten()
}

// A switch has a device on this port.
data Mark { switch: Rank, port: Port }

spec fn are_true(skeleton: Skeleton, marks: [Mark]) -> Bool {
  marks.size <= skeleton.map.inventory.device_count and every device, mark in marks {
    mark.switch >= skeleton.ends.size or skeleton.knows_on(mark.switch, mark.port, device)
  }
}

fn pairs_in(skeleton: Skeleton, known: Matrix, share: Share) -> List<(Rank, Rank)> {
  proved require share.to <= skeleton.ends.size
  claim every pair in result { skeleton.are_mutual(pair.0, pair.1) }

  var pairs = List<(Rank, Rank)>(), others = List<Rank>(), marks = List<Mark>()
  for device in u32(share.from)..u32(share.to) {
    invariant are_true(skeleton, marks)
      and every pair in pairs { skeleton.are_mutual(pair.0, pair.1) }

    switch = skeleton.rank(device)
    find_later_neighbors(skeleton, switch, edit others)
    others.retain(other => not (known.has(switch, other) and known.has(other, switch)))
    if others.is_empty() { continue }

    mark_table(skeleton, switch, edit marks)
    for other in others {
      if are_mutual(skeleton, marks, switch, other) { pairs.push((switch, other)) }
    }
  }

  pairs
}

inline fn mark_table(skeleton: Skeleton, switch: Rank, edit marks: List<Mark>) {
  proved require are_true(skeleton, marks)
  claim are_true(skeleton, marks)

  tables = skeleton.tables
  marks.grow_to(tables.inventory.device_count, Mark { switch: skeleton.count(), port: 0 })
  for run in tables.runs_of(skeleton.device(switch)) {
    for seen in tables.devices(run) {
      marks[seen] = Mark { switch, port: run.port }
      proof skeletons.knows_its_entry(skeleton, switch, run, seen)
    }
  }
}

// Finds the switch's children, and a few that follow it on its hub.
fn find_later_neighbors(skeleton: Skeleton, switch: Rank, edit found: List<Rank>) {
  found.clear()
  var next = skeleton.ends[switch]
  while found.size < max_siblings
      and next < skeleton.count()
      and skeleton.seats[next] == skeleton.seats[switch] {
    found.push(next)
    next = skeleton.ends[next]
  }

  next = switch + 1
  while next < skeleton.ends[switch] {
    found.push(next)
    next = skeleton.ends[next]
  }
}

// The first switch's table must be marked. It takes a device in both tables beyond each switch, and
// a third that's between them or on another port.
fn are_mutual(skeleton: Skeleton, marks: [Mark], first: Rank, second: Rank) -> Bool {
  proved require are_true(skeleton, marks)
  claim if result { skeleton.are_mutual(first, second) }

  tables = skeleton.tables
  (to_second, to_first) = (skeleton.side_toward(first, second), skeleton.side_toward(second, first))
  toward_second = skeleton.port(to_second) else return false
  toward_first = skeleton.port(to_first) else return false
  runs = tables.runs_of(skeleton.device(second))
  proof skeletons.side_is_a_port(skeleton, to_second, skeleton.at(second))
  proof skeletons.side_is_a_port(skeleton, to_first, skeleton.at(first))

  // The proof keeps a device for each of these ports. A third shows one switch where the other is.
  var beyond_first: Port? = none, beyond_second: Port? = none, has_third = false
  spec positions = skeleton.map.positions
  spec var past_first: Device = 0
  spec var past_second: Device = 0
  for run in runs {
    invariant not has_third and is_shared(skeleton, first, second, beyond_second, past_second)

    if run.port == toward_first or run.port == beyond_second { continue }
    device = tables.devices(run).first_where(seen => marks[seen].switch == first) else continue
    proof skeletons.knows_its_entry(skeleton, second, run, device)
    has_third = replace(edit beyond_second, run.port) is not none
    proof if has_third {
      skeletons.locates(skeleton, first, second, positions[past_second], positions[device])
    }

    spec past_second = device
    if has_third { break }
  }

  if beyond_second is none { return false }
  spec is_located =
    skeleton.knows(first, skeleton.at(second)) or skeleton.knows(second, skeleton.at(first))
  for run in runs {
    invariant (not has_third or is_located)
      and is_shared(skeleton, second, first, beyond_first, past_first)

    if run.port != toward_first { continue }
    for device in tables.devices(run) {
      invariant (not has_third or is_located)
        and is_shared(skeleton, second, first, beyond_first, past_first)

      Mark { switch, port } = marks[device]
      if switch != first or port == beyond_first { continue }
      proof skeletons.knows_its_entry(skeleton, second, run, device)
      proof if port == toward_second {
        skeletons.locates(skeleton, first, second, positions[past_second], positions[device])
      }

      proof if beyond_first is not none {
        skeletons.locates(skeleton, second, first, positions[past_first], positions[device])
      }

      if port == toward_second or beyond_first is not none { has_third = true }
      if port != toward_second {
        beyond_first = port
        spec past_first = device
      }

      if has_third and beyond_first is not none {
        proof skeletons.knows_in_return(skeleton, first, second, positions[past_second])
        proof skeletons.knows_in_return(skeleton, second, first, positions[past_first])
        return true
      }
    }
  }

  false
}

// If there's a port, both switches know the device, and it's behind that port of the target, which
// faces away from the viewer.
spec fn is_shared(skeleton: Skeleton, viewer: Int, target: Int, port: Port?, device: Int) -> Bool {
  named = port else return true
  skeleton.map.positions.get(device) is some(at)
    and skeleton.knows(viewer, at)
    and skeleton.knows_on(target, named, device)
    and if skeleton.is_true() { skeleton.port_to(target, skeleton.at(viewer)) != named }
}
