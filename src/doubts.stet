// Counts how far the switches are from knowing everything, and so which cables are certain.
import parallel
import ./certainty { Knowledge }
import ./evidence { Device }
import ./matrix { Matrix }
import ./rules
import ./sightings { Sighting }
import ./skeleton as skeletons { Skeleton }
import ./wiring { Position, Wiring }

pub data Doubts {
  counts: List<u32>,       // For each device, how many switches don't know it.
  all_knowing: List<u64>,  // The switches that know every device.
}

const uncounted = u32.max_value()

pub spec fn Doubts.are_sound(self, skeleton: Skeleton) -> Bool {
  every device in 0..skeleton.map.inventory.device_count { skeleton.all_know(@all_knowing, device) }
}

// Each device that has been counted is known to all the switches in the set.
spec fn know_the_counted(skeleton: Skeleton, set: [u64], counts: [u32]) -> Bool {
  counts.size == skeleton.map.inventory.device_count
    and every device, count in counts { count == uncounted or skeleton.all_know(set, device) }
}

// `knowers` has to be the transpose of what the switches know of each other.
pub simd fn Doubts.new(knowledge: Knowledge, knowers: Matrix) -> Doubts {
  proved require every a in 0..knowers.row_count() {
    every b in 0..knowers.column_count() {
      if knowers.holds(a, b) { knowledge.known.holds(b, a) }
    }
  }

  claim result.are_sound(knowledge.skeleton)

  skeleton = knowledge.skeleton
  var counts = List.filled(skeleton.map.inventory.device_count, uncounted)
  var all_knowing = every_switch(skeleton)
  for device in 0..skeleton.count() {
    invariant know_the_counted(skeleton, all_knowing, counts)
    invariant every done in 0..device { skeleton.all_know(all_knowing, done) }

    rank = skeleton.rank(device)
    row = knowers.row(rank)
    prove every switch in 0..skeleton.ends.size {
      if matrix.holds(row, switch) { knowers.holds(rank, switch) }
    }

    prove skeleton.all_know(row, device)
    counts[device] = note(row, edit all_knowing, skeleton)
  }

  parts = knowledge.sightings.scattered_parts()
  prove every part in parts { sightings.are_seen(skeleton, part) }
  for (found, knowing) in parallel.map(parts, part => count_part(knowledge, part)) {
    invariant know_the_counted(skeleton, all_knowing, counts)
    invariant every done in 0..skeleton.ends.size { skeleton.all_know(all_knowing, done) }

    matrix.keep_shared(edit all_knowing, knowing)
    prove every pair in found { skeleton.all_know(all_knowing, pair.0) }
    for (host, count) in found {
      invariant know_the_counted(skeleton, all_knowing, counts)

      counts[host] = count
    }
  }

  // A switch's hosts all have the same knowers, if there's no other switch behind their ports.
  var set = matrix.new_set(skeleton.count()), needed = List<Sighting>()
  var usual_counts = List.filled(skeleton.count(), uncounted)
  for host in skeleton.count()..u32(counts.size) {
    invariant know_the_counted(skeleton, all_knowing, counts)
    invariant every done in 0..host { skeleton.all_know(all_knowing, done) }
    invariant every switch, count in usual_counts {
      count == uncounted or every other in 0..skeleton.ends.size {
        if matrix.holds(all_knowing, other) { skeleton.are_mutual(switch, other) }
      }
    }

    if counts[host] != uncounted { continue }
    home = knowledge.sightings.home(skeleton, host)
    is_usual = home is some(side) and not skeleton.has_switch_behind(side)
    if is_usual and home is some(side) and usual_counts[side.switch] != uncounted {
      proof skeletons.passes_on(skeleton, side, host)
      counts[host] = usual_counts[side.switch]
      continue
    }

    knowledge.sightings.find_knowers(skeleton, knowledge.mutual, host, [], edit set, edit needed)
    counts[host] = note(set, edit all_knowing, skeleton)
    if is_usual and home is some(side) { usual_counts[side.switch] = counts[host] }
  }

  Doubts { counts, all_knowing }
}

fn every_switch(skeleton: Skeleton) -> List<u64> {
  var set = matrix.new_set(skeleton.count())
  for switch in 0..skeleton.count() { matrix.add(edit set, switch) }
  set
}

// Returns the count for each of these hosts, and the switches that know them all.
simd fn count_part(knowledge: Knowledge, part: [Sighting]) -> (List<(Device, u32)>, List<u64>) {
  claim if sightings.are_seen(knowledge.skeleton, part) {
    every found in result.0 { knowledge.skeleton.all_know(result.1, found.0) }
  }

  skeleton = knowledge.skeleton
  var counts = List<(Device, u32)>(), all_knowing = every_switch(skeleton)
  var knowers = matrix.new_set(skeleton.count()), needed = List<Sighting>(), start: Size = 0
  while start < part.size {
    others = sightings.of_first_host(part[start..])
    start += others.size
    host = others[0].host
    knowledge.sightings.find_knowers(
      skeleton,
      knowledge.mutual,
      host,
      others,
      edit knowers,
      edit needed,
    )
    counts.push((host, note(knowers, edit all_knowing, skeleton)))
  }

  (counts, all_knowing)
}

// Takes the switches that know a device, and returns how many don't.
inline fn note(knowers: [u64], edit all_knowing: [u64], skeleton: Skeleton) -> u32 {
  claim every switch in 0..skeleton.ends.size {
    if matrix.holds(all_knowing, switch) {
      matrix.holds(old all_knowing, switch) and matrix.holds(knowers, switch)
    }
  }

  matrix.keep_shared(edit all_knowing, knowers)
  skeleton.count() - u32(matrix.count(knowers))
}

// Returns, for each position, whether the cable to its parent is certain.
//
// A cable is certain if the switches at its ends know every device, and a hub's cables are if all
// the switches on that hub do. Each other device is then known to be behind one of their other
// ports, so it can't be in between or on the hub.
pub fn Doubts.certain_cables(self, skeleton: Skeleton) -> List<Bool> {
  claim if @are_sound(skeleton) { rules.force_the_marks(skeleton.map, skeleton.tables, result) }

  map = skeleton.map
  var is_settled = List.filled(map.places.size, true), attached = List<Position>()
  for switch, at in skeleton.switches.positions {
    invariant every done in 0..switch {
      matrix.holds(@all_knowing, done) or is_unsettled_around(map, is_settled, skeleton.at(done))
    }

    if not matrix.has(@all_knowing, u32(switch)) {
      unsettle(map, at, edit is_settled, edit attached)
    }
  }

  prove every switch, at in skeleton.switches.positions {
    every device in 0..map.inventory.device_count {
      if @are_sound(skeleton) and not is_unsettled_around(map, is_settled, at) {
        rules.knows(map, skeleton.tables, map.places[at].node, device)
      }
    }
  } by {
    prove skeleton.all_know(@all_knowing, device) and matrix.holds(@all_knowing, switch)
  }

  prove every at in map.positions[..map.inventory.switch_count] {
    skeleton.switches.positions.has(at)
  }

  List.filled_by(map.places.size, at => is_settled[at] and is_settled[map.places[at].parent])
}

// Neither the switch at this position nor any hub that it's on is settled.
spec fn is_unsettled_around(map: Wiring, is_settled: [Bool], at: Int) -> Bool {
  is_settled.size == map.places.size and every other, settled in is_settled {
    if other == at or (map.is_hub_at(other) and map.is_attached(other, at)) { not settled }
  }
}

inline fn unsettle(
  map: Wiring,
  at: Position,
  edit is_settled: [Bool],
  edit attached: List<Position>,
) {
  proved require is_settled.size == map.places.size
  claim is_unsettled_around(map, is_settled, at)
  claim every other, settled in is_settled { (old is_settled)[other] or not settled }

  is_settled[at] = false
  map.find_attached(at, edit attached)
  for index, other in attached {
    invariant not is_settled[at]
      and every own, settled in is_settled { (old is_settled)[own] or not settled }
    invariant every done in attached[..index] { not (map.is_hub_at(done) and is_settled[done]) }

    if map.is_hub_at(other) { is_settled[other] = false }
  }
}
