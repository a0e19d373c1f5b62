// Finds neighboring switches that know each other from their own tables alone.
//
// That's nearly all of them in most branches, and it leaves little for the full rules to do. They
// would find these pairs too, so it doesn't matter if some are missed.
import parallel
import ./evidence { Port }
import ./matrix { Matrix }
import ./skeleton { Rank, Skeleton }
import ./tables { Share, Tables }

// On a large hub, each switch is only compared with the next few.
const max_siblings = 4

// Returns pairs that know each other, apart from those that `known` already has.
pub fn mutual_pairs(skeleton: Skeleton, tables: Tables, known: Matrix) -> List<(Rank, Rank)> {
  parallel.map(tables.shares(), share => pairs_in(skeleton, tables, known, share)).flatten()
}

// A switch has a device on this port.
data Mark { switch: Rank, port: Port }

fn pairs_in(skeleton: Skeleton, tables: Tables, known: Matrix, share: Share) -> List<(Rank, Rank)> {
  var pairs = List<(Rank, Rank)>(), others = List<Rank>(), marks = List<Mark>()
  for device in u32(share.from)..u32(share.to) {
    switch = skeleton.rank(device)
    find_later_neighbors(skeleton, switch, edit others)
    others.retain(other => not (known.has(switch, other) and known.has(other, switch)))
    if others.is_empty() { continue }

    marks.grow_to(tables.inventory.device_count, Mark { switch: skeleton.count(), port: 0 })
    for run in tables.runs_of(device) {
      for seen in tables.devices(run) { marks[seen] = Mark { switch, port: run.port } }
    }

    for other in others {
      if are_mutual(skeleton, tables, marks, switch, other) { pairs.push((switch, other)) }
    }
  }

  pairs
}

// Finds the switch's children, and a few that follow it on its hub.
fn find_later_neighbors(skeleton: Skeleton, switch: Rank, edit found: List<Rank>) {
  found.clear()
  var next = skeleton.ends[switch]
  while found.size < max_siblings
      and next < skeleton.count()
      and skeleton.seats[next] == skeleton.seats[switch] {
    found.push(next)
    next = skeleton.ends[next]
  }

  next = switch + 1
  while next < skeleton.ends[switch] {
    found.push(next)
    next = skeleton.ends[next]
  }
}

// The first switch's table must be marked. It takes a device in both tables beyond each switch, and
// a third that's between them or on another port.
fn are_mutual(
  skeleton: Skeleton,
  tables: Tables,
  marks: [Mark],
  first: Rank,
  second: Rank,
) -> Bool {
  toward_second = skeleton.port(skeleton.side_toward(first, second)) else return false
  toward_first = skeleton.port(skeleton.side_toward(second, first)) else return false
  runs = tables.runs_of(skeleton.device(second))
  var beyond_first: Port? = none, beyond_second: Port? = none, has_third = false
  for run in runs {
    if run.port == toward_first or run.port == beyond_second { continue }
    if not tables.devices(run).any(device => marks[device].switch == first) { continue }
    has_third = replace(edit beyond_second, run.port) is not none
    if has_third { break }
  }

  if beyond_second is none { return false }
  for run in runs {
    if run.port != toward_first { continue }
    for device in tables.devices(run) {
      Mark { switch, port } = marks[device]
      if switch != first or port == beyond_first { continue }
      if port == toward_second or beyond_first is not none { has_third = true }
      if port != toward_second { beyond_first = port }
      if has_third and beyond_first is not none { return true }
    }
  }

  false
}
