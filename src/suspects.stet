// Finds one conflict after another among a few switches, without going back to the whole branch.
//
// Devices that these switches have on the same ports are of one kind: wherever a tree has room for
// one, it has room for the others, on a hub beside it. So a conflict takes only one of each kind.
import ./conflict
import ./evidence { Conflict, Device, Entry, Inventory, Port }
import ./solver { Retries }
import ./tables { Tables }

// Each sighting is a switch, by its position among the suspects, and a port.
data Kind { sightings: List<(u32, Port)>, devices: List<Device> }

pub type Suspects {
  switches: List<Device>,

  // Those by the frames alone come first, so that a conflict has few entries from the file.
  kinds: List<Kind>,
  heard_count: Size,
}

// `heard` has these switches' entries from frames, of which there has to be one, and `from_file`
// has their others.
pub fn Suspects.new(take switches: List<Device>, heard: [Entry], from_file: [Entry]) -> Suspects {
  in_file = Set.of(from_file.map(entry => entry.device))
  var kinds = kinds_of(switches, heard)
  heard_count = kinds.size
  kinds.append(kinds_of(switches, heard.filter(entry => in_file.has(entry.device)) + from_file))
  Suspects { switches, kinds, heard_count }
}

// A suspect has entries of its own, so it's like no other device.
fn kinds_of(switches: [Device], entries: [Entry]) -> List<Kind> {
  numbers = numbers_of(switches)
  var devices = Map<(Int, List<(u32, Port)>), List<Device>>()
  for device, own in entries.group_by(entry => entry.device) {
    var sightings = own.map(entry => (numbers[entry.switch], entry.port)).sorted()
    sightings.dedup()
    devices.get_or_insert((switches.find(device) else -1, sightings), []).push(device)
  }

  devices.map((key, alike) => Kind { sightings: key.1, devices: alike })
}

fn numbers_of(devices: [Device]) -> Map<Device, u32> {
  var numbers = Map<Device, u32>()
  for number, device in devices { numbers[device] = u32(number) }
  numbers
}

// Returns none if some tree agrees with all that's left of these switches' entries.
pub fn Suspects.find_conflict(self, max_retries: Size) -> Conflict? {
  // Narrowing down is quick in a branch of just the suspects and one device of each kind.
  var numbers = numbers_of(@switches), entries = List<Entry>()
  for kind in @kinds {
    first = kind.devices.first() else continue
    device = numbers.get_or_insert(first, u32(numbers.size))
    for (switch, port) in kind.sightings { entries.push(Entry { switch, port, device }) }
  }

  // Every switch heard a frame, so there's nothing to guess.
  inventory = Inventory { switch_count: @switches.size, device_count: numbers.size }
  var retries = Retries { left: 0 }
  if solver.solve(Tables.of(inventory, entries), edit retries) is :solved(_) { return none }

  var found = conflict.find(inventory, entries, max_retries)
  devices = numbers.keys()
  for edit entry in found.entries {
    entry = Entry { ..entry, switch: devices[entry.switch], device: devices[entry.device] }
  }

  found
}

// Drops the file's entries for these addresses.
pub fn Suspects.drop(edit self, addresses: [Device]) {
  for edit kind in @kinds[@heard_count..] {
    kind.devices.retain(device => not addresses.has(device))
  }
}
