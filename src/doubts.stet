// Counts how far the switches are from knowing everything, and so which cables are certain.
import parallel
import ./certainty { Knowledge }
import ./evidence { Device }
import ./matrix { Matrix }
import ./sightings { Sighting }
import ./skeleton { Skeleton }

pub data Doubts {
  counts: List<u32>,       // For each device, how many switches don't know it.
  all_knowing: List<u64>,  // The switches that know every device.
}

const uncounted = u32.max_value()

// `knowers` has to be the transpose of what the switches know of each other.
pub simd fn Doubts.new(knowledge: Knowledge, knowers: Matrix) -> Doubts {
  skeleton = knowledge.skeleton
  var counts = List.filled(skeleton.map.inventory.device_count, uncounted)
  var all_knowing = every_switch(skeleton)
  for device in 0..skeleton.count() {
    counts[device] = note(knowers.row(skeleton.rank(device)), edit all_knowing, skeleton)
  }

  parts = knowledge.sightings.scattered_parts()
  for (found, knowing) in parallel.map(parts, part => count_part(knowledge, part)) {
    for (host, count) in found { counts[host] = count }
    matrix.keep_shared(edit all_knowing, knowing)
  }

  // A switch's hosts all have the same knowers, if there's no other switch behind their ports.
  var set = matrix.new_set(skeleton.count()), needed = List<Sighting>()
  var usual_counts = List.filled(skeleton.count(), uncounted)
  for host in skeleton.count()..u32(counts.size) {
    if counts[host] != uncounted { continue }
    home = knowledge.sightings.home(skeleton, host)
    is_usual = home is some(side) and not skeleton.has_switch_behind(side)
    if is_usual and home is some(side) and usual_counts[side.switch] != uncounted {
      counts[host] = usual_counts[side.switch]
      continue
    }

    knowledge.sightings.find_knowers(skeleton, knowledge.mutual, host, [], edit set, edit needed)
    counts[host] = note(set, edit all_knowing, skeleton)
    if is_usual and home is some(side) { usual_counts[side.switch] = counts[host] }
  }

  Doubts { counts, all_knowing }
}

fn every_switch(skeleton: Skeleton) -> List<u64> {
  var set = matrix.new_set(skeleton.count())
  for switch in 0..skeleton.count() { matrix.add(edit set, switch) }
  set
}

// Returns the count for each of these hosts, and the switches that know them all.
simd fn count_part(knowledge: Knowledge, part: [Sighting]) -> (List<(Device, u32)>, List<u64>) {
  skeleton = knowledge.skeleton
  var counts = List<(Device, u32)>(), all_knowing = every_switch(skeleton)
  var knowers = matrix.new_set(skeleton.count()), needed = List<Sighting>(), start: Size = 0
  while start < part.size {
    others = sightings.of_first_host(part[start..])
    start += others.size
    host = others[0].host
    knowledge.sightings.find_knowers(
      skeleton,
      knowledge.mutual,
      host,
      others,
      edit knowers,
      edit needed,
    )
    counts.push((host, note(knowers, edit all_knowing, skeleton)))
  }

  (counts, all_knowing)
}

// Takes the switches that know a device, and returns how many don't.
inline fn note(knowers: [u64], edit all_knowing: [u64], skeleton: Skeleton) -> u32 {
  matrix.keep_shared(edit all_knowing, knowers)
  skeleton.count() - u32(matrix.count(knowers))
}

// Returns, for each position, whether the cable to its parent is certain.
//
// A cable is certain if the switches at its ends know every device, and a hub's cables are if all
// the switches on that hub do. Each other device is then known to be behind one of their other
// ports, so it can't be in between or on the hub.
pub fn Doubts.certain_cables(self, skeleton: Skeleton) -> List<Bool> {
  map = skeleton.map
  var is_settled = List.filled(map.places.size, true)
  for switch, at in skeleton.switches.positions {
    if matrix.has(@all_knowing, u32(switch)) { continue }
    is_settled[at] = false
    if map.is_hub_at(map.places[at].parent) { is_settled[map.places[at].parent] = false }
    map.for_each_child(at, child => if map.is_hub_at(child) { is_settled[child] = false })
  }

  List.filled_by(map.places.size, at => is_settled[at] and is_settled[map.places[at].parent])
}
