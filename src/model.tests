// A slow and obvious account of small branches, which lists every tree. It calls none of the
// mapper's code, except to hand it the tables, and to hand a tree to the simulator.
import random
import ./evidence { Device, Entry, Inventory }
import ./tables { Tables }
import ./wiring { Cable, End, Wiring }

// A segment is the devices that one cable or one hub joins. `toward[switch][device]` is the segment
// by which a frame leaves the switch for the device, or -1 for the switch itself.
pub data Tree { segments: List<List<Int>>, toward: List<List<Int>> }

// Seen from switch 0, each other device hangs from one segment, and each segment from one switch.
pub fn all_trees(inventory: Inventory) -> List<Tree> {
  var ways: List<List<List<Int>>> = [[]]
  for device in 1..inventory.device_count {
    var longer = List<List<List<Int>>>()
    for segments in ways {
      for index in 0..segments.size {
        var joined = segments
        joined[index].push(device)
        longer.push(joined)
      }

      for switch in 0..inventory.switch_count {
        if switch != device { longer.push(segments + [[switch, device]]) }
      }
    }

    ways = longer
  }

  ways.filter_map(segments => tree_of(inventory, segments))
}

// Returns none unless every switch reaches every other device.
fn tree_of(inventory: Inventory, segments: [List<Int>]) -> Tree? {
  var toward = List<List<Int>>()
  for switch in 0..inventory.switch_count {
    var exits = List.filled(inventory.device_count, -1), reached: List<Int> = [switch]
    while reached.pop() is some(from) {
      for index, segment in segments {
        if not segment.has(from) { continue }
        for device in segment {
          if device == switch or exits[device] != -1 { continue }
          exits[device] = if from == switch { index } else { exits[from] }
          reached.push(device)
        }
      }
    }

    if exits.count(exit => exit == -1) > 1 { return none }
    toward.push(exits)
  }

  Tree { segments: segments.list(), toward }
}

pub fn Tree.exit(self, entry: Entry) -> Int { @toward[entry.switch][entry.device] }

// A switch has two addresses on the same port just when they lie in the same direction.
pub fn Tree.agrees_with(self, entries: [Entry]) -> Bool {
  entries.all(a => {
    @exit(a) != -1
      and entries.all(b => a.switch != b.switch or (a.port == b.port) == (@exit(a) == @exit(b)))
  })
}

pub data Evidence { inventory: Inventory, entries: List<Entry> }

pub fn Evidence.tables(self) -> Tables { Tables.of(@inventory, @entries) }

pub data World { evidence: Evidence, trees: List<Tree>, real: Tree }

// Picks a tree of up to six devices, and keeps a random share of its entries. Each port is named
// after its segment. `stale_count` more entries are made up.
pub fn random_world(seed: Int, stale_count: Int = 0) -> World {
  var rng = random.new(seed)
  device_count = 6 - rng.below(4) / 3 * rng.below(6)
  inventory = Inventory { switch_count: min(1 + rng.below(4), device_count), device_count }
  trees = all_trees(inventory)
  real = trees[rng.below(trees.size)]
  percent_kept = 30 + rng.below(71)
  var entries = List<Entry>()
  for switch, exits in real.toward {
    for device, exit in exits {
      if exit == -1 or rng.below(100) >= percent_kept { continue }
      entries.push(Entry { switch: u32(switch), port: u32(exit), device: u32(device) })
    }
  }

  for _ in 0..stale_count {
    switch = u32(rng.below(inventory.switch_count))
    device = u32(rng.below(device_count))
    if switch == device { continue }
    entries.retain(entry => (entry.switch, entry.device) != (switch, device))
    entries.push(Entry { switch, port: u32(rng.below(device_count)), device })
  }

  rng.shuffle(edit entries)
  World { evidence: Evidence { inventory, entries }, trees, real }
}

// Returns true if one of the listed trees agrees with the entries.
pub fn World.can_explain(self, entries: [Entry]) -> Bool {
  @trees.any(tree => tree.agrees_with(entries))
}

// Returns the entries that frames from these devices would give the real tree's switches.
pub fn World.entries_from(self, senders: [Device]) -> List<Entry> {
  @evidence.inventory.switches().flat_map(switch => senders.filter_map(device => {
    Entry { switch, port: try u32.of(@real.toward[switch][device]), device }
  }))
}

// Returns tables with every entry that the real tree's switches could learn.
pub fn World.full_tables(self) -> Tables {
  Tables.of(@evidence.inventory, @entries_from(@devices()))
}

fn World.devices(self) -> List<Device> {
  List.filled_by(@evidence.inventory.device_count, device => u32(device))
}

// Picks one or more of the devices, in any order.
pub fn World.random_devices(self, seed: Int) -> List<Device> {
  var rng = random.new(seed), devices = @devices()
  rng.shuffle(edit devices)
  devices.truncate(1 + rng.below(devices.size))
  devices
}

pub fn World.real_wiring(self) -> Wiring {
  inventory = @evidence.inventory
  var cables = List<Cable>(), hub_count = 0
  for index, segment in @real.segments {
    ends = segment.map(device => {
      End {
        node: u32(device),
        port: if device < inventory.switch_count { u32(index) } else { none },
      }
    })

    if ends.size == 2 {
      cables.push(Cable { a: ends[0], b: ends[1] })
    } else {
      hub = End { node: u32(inventory.device_count + hub_count) }
      hub_count += 1
      for end in ends { cables.push(Cable { a: hub, b: end }) }
    }
  }

  Wiring.new(inventory, hub_count, cables) catch _ { panic("the model's tree isn't one") }
}

// The devices and ports that the cable above this position joins, through its hub if it has one.
pub fn segment_at(map: Wiring, at: Size) -> List<End> {
  hub = [at, map.places[at].parent].first_where(end => map.is_hub_at(end))
  var ends = List<End>()
  for lower in 1..map.places.size {
    place = map.places[lower]
    if lower != at and lower != hub and place.parent != hub { continue }
    ends.push(End { node: place.node, port: place.own_port })
    ends.push(End { node: map.places[place.parent].node, port: place.parent_port })
  }

  ends.filter(end => end.node < map.inventory.device_count).sorted_by(end => end.node)
}

// Returns true if the tree joins just these ends, by the ports that the entries name.
pub fn Tree.has_segment(self, ends: [End], known: Evidence) -> Bool {
  index = @segments.find_where(segment => segment.sorted() == ends.map(end => Int(end.node)))
  index is not none and ends.all(end => {
    not known.inventory.is_switch(end.node) or known.entries.any(entry => {
      entry.switch == end.node and entry.port == end.port and @exit(entry) == index
    })
  })
}

// Returns, for each position, whether every tree that agrees with the entries has the cable to its
// parent. The root has no cable, and gets true.
pub fn World.forced_cables(self, map: Wiring, known: Evidence) -> List<Bool> {
  possible = @trees.filter(tree => tree.agrees_with(known.entries))
  List.filled_by(map.places.size, at => {
    ends = segment_at(map, at)
    at == 0 or possible.all(tree => tree.has_segment(ends, known))
  })
}

// Returns true if some tree agrees with the entries, which can be about any number of devices but
// only a few switches. Hung from above, each switch has some port as its uplink, perhaps an unused
// one, so this tries every mix of those.
pub fn has_tree(entries: [Entry]) -> Bool {
  if entries.any(entry => entry.switch == entry.device) { return false }
  var mixes: List<List<Entry>> = [[]]  // Each is the entries that aren't on an uplink.
  for _, table in entries.group_by(entry => entry.switch) {
    uplinks = Set.of(table.map(entry => Int(entry.port))).keys() + [-1]
    mixes = mixes.flat_map(mix => uplinks.map(uplink => mix + table.filter(e => e.port != uplink)))
  }

  devices = Set.of(entries.flat_map(entry => [entry.switch, entry.device])).keys()
  mixes.any(below => groups_of(devices, below).all(group => can_hang(group, entries, below)))
}

// Devices that are linked by one being below another have to be in one subtree.
fn groups_of(devices: [Device], below: [Entry]) -> List<List<Device>> {
  var groups: List<List<Device>> = devices.map(device => [device])
  for entry in below {
    upper = groups.find_where(group => group.has(entry.switch)) else continue
    lower = groups.find_where(group => group.has(entry.device)) else continue
    if upper == lower { continue }
    groups[upper] = groups[upper] + groups[lower]
    _ = groups.remove(lower)
  }

  groups
}

// One of the group has to be at its top, with each group of the others behind a single port.
fn can_hang(group: [Device], entries: [Entry], below: [Entry]) -> Bool {
  group.any(top => {
    own = entries.filter(entry => entry.switch == top and group.has(entry.device))
    is_under_top = own.all(entry => below.has(entry))
    is_over_top = below.any(entry => entry.device == top and group.has(entry.switch))
    is_under_top
      and not is_over_top
      and groups_of(group.filter(device => device != top), below).all(part => {
        ports = own.filter(entry => part.has(entry.device)).map(entry => entry.port)
        Set.of(ports).size <= 1 and can_hang(part, entries, below)
      })
  })
}

test "has_tree agrees with the list of all trees" (seed: u32, stale_count: u8) {
  world = random_world(seed, Int(stale_count) % 8)
  entries = world.evidence.entries
  expect has_tree(entries) == world.can_explain(entries)
}

test "lists each tree once" {
  // Four trees join three devices if all are switches: three chains and a hub.
  expect all_trees(Inventory { switch_count: 3, device_count: 3 }).size == 4
  expect all_trees(Inventory { switch_count: 4, device_count: 4 }).size == 29
  expect all_trees(Inventory { switch_count: 1, device_count: 4 }).size == 5
}
