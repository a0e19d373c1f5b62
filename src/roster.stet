// Leaves out the hosts that have no entry. Those could be anywhere, so with one on the map, every
// cable is a guess.
import ./evidence { Device, Inventory }
import ./frames { Frames }
import ./tables { Tables }

// In the branch without those hosts, a device's number is its position in `placed`.
pub data Roster { placed: List<Device>, left_off: List<Device> }

// With no switch there can be no entries, and nobody is left off.
pub fn Roster.new(tables: Tables, frames: Frames) -> Roster {
  Inventory { switch_count, device_count } = tables.inventory
  has_entry = find_addresses(tables, frames)
  var placed = List<Device>(), left_off = List<Device>()
  for device in 0..u32(device_count) {
    if 0 < switch_count <= device and not has_entry[device] {
      left_off.push(device)
    } else {
      placed.push(device)
    }
  }

  Roster { placed, left_off }
}

// Returns, for each device, whether some switch has learned it.
fn find_addresses(tables: Tables, frames: Frames) -> List<Bool> {
  var has_entry = List.filled(tables.inventory.device_count, false)
  for sender in frames.senders { has_entry[sender] = true }
  for switch in 0..tables.inventory.switch_count {
    for run in tables.runs_of(switch) {
      for device in tables.devices(run) { has_entry[device] = true }
    }
  }

  has_entry
}

// Returns the same entries, in a branch of just the placed devices.
pub fn Roster.renumber(self, tables: Tables, frames: Frames) -> (Tables, Frames) {
  var numbers = List.filled(tables.inventory.device_count, u32(0))
  for number, device in @placed { numbers[device] = u32(number) }
  inventory = Inventory { ..tables.inventory, device_count: @placed.size }
  renumbered = Tables.of_parts(inventory, [tables.entries()], device => numbers[device])
  (renumbered, frames.with_hosts_renumbered(numbers))
}
