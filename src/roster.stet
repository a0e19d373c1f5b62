// Leaves out the hosts that have no entry. Those could be anywhere, so with one on the map, every
// cable is a guess.
import ./evidence { Device, Inventory }
import ./frames { Frames }
import ./tables { Tables }

// In the branch without those hosts, a device's number is its position in `placed`.
pub data Roster { placed: List<Device>, left_off: List<Device> }

// The device's frame was heard, or it's in a table.
spec fn is_learned(device: Device, tables: Tables, frames: Frames) -> Bool {
  frames.senders.has(device)
    or any switch in 0..tables.inventory.switch_count { tables.lists(switch, device) }
}

// A switch always stays on the map. So does a host that has an entry, or has no switch to learn it.
spec fn must_stay(device: Device, tables: Tables, frames: Frames) -> Bool {
  tables.inventory.is_switch(device)
    or tables.inventory.switch_count == 0
    or is_learned(device, tables, frames)
}

// Every device is placed once, or is left off, and never both. No entry is lost with a host.
pub spec fn Roster.is_right_for(self, tables: Tables, frames: Frames) -> Bool {
  @placed.size + @left_off.size == tables.inventory.device_count and every device: Device {
    if device < tables.inventory.device_count {
      @placed.has(device) == must_stay(device, tables, frames)
        and @left_off.has(device) != @placed.has(device)
    }
  }
}

pub fn Roster.of_everyone(inventory: Inventory) -> Roster {
  Roster { placed: List.filled_by(inventory.device_count, device => u32(device)), left_off: [] }
}

// With no switch there can be no entries, and nobody is left off.
pub fn Roster.new(tables: Tables, frames: Frames) -> Roster {
  claim result.is_right_for(tables, frames)

  Inventory { switch_count, device_count } = tables.inventory
  has_entry = find_addresses(tables, frames)
  var placed = List<Device>(), left_off = List<Device>()
  for device in 0..u32(device_count) {
    invariant every other: Device {
      placed.has(other) == (other < device and must_stay(other, tables, frames))
        and left_off.has(other) == (other < device and not must_stay(other, tables, frames))
    }

    if 0 < switch_count <= device and not has_entry[device] {
      left_off.push(device)
    } else {
      placed.push(device)
    }
  }

  Roster { placed, left_off }
}

// Returns, for each device, whether some switch has learned it.
fn find_addresses(tables: Tables, frames: Frames) -> List<Bool> {
  claim result.size == tables.inventory.device_count
  claim every device: Device {
    if device < result.size { result[device] == is_learned(device, tables, frames) }
  }

  var has_entry = List.filled(tables.inventory.device_count, false)
  mark(frames.senders, edit has_entry)
  for switch in 0..tables.inventory.switch_count { mark_table(tables, switch, edit has_entry) }

  has_entry
}

fn mark_table(tables: Tables, switch: Size, edit marks: [Bool]) {
  claim every device: Device {
    if device < marks.size {
      marks[device] == ((old marks)[device] or tables.lists(switch, device))
    }
  }

  for run in tables.runs_of(switch) { mark(tables.devices(run), edit marks) }
}

fn mark(devices: [Device], edit marks: [Bool]) {
  claim every device: Device {
    if device < marks.size {
      marks[device] == ((old marks)[device] or devices.has(device))
    }
  }

  for device in devices { marks[device] = true }
}

// Returns the same entries, in a branch of just the placed devices.
pub fn Roster.renumber(self, tables: Tables, frames: Frames) -> (Tables, Frames) {
  claim result.0.inventory.device_count == @placed.size

  var numbers = List.filled(tables.inventory.device_count, u32(0))
  for number, device in @placed { numbers[device] = u32(number) }
  inventory = Inventory { ..tables.inventory, device_count: @placed.size }
  renumbered = Tables.of_parts(inventory, [tables.entries()], device => numbers[device])
  (renumbered, frames.with_hosts_renumbered(numbers))
}
