// The entries, sorted out by switch and by port.
import ./bits { Bits }
import ./evidence { Conflict, Device, Entry, Inventory, Port }

pub type Table = Map<Port, List<Device>>

pub type Tables { pub readonly inventory: Inventory, pub readonly by_switch: List<Table> }

// Drops repeated entries. Fails if one table is impossible by itself, because it has an address on
// two ports, or the switch's own.
pub fn Tables.new(inventory: Inventory, entries: [Entry]) -> Tables {
  var by_switch = List.filled(inventory.switch_count, Table())
  for entry in entries {
    by_switch[entry.switch].get_or_insert(entry.port, []).push(entry.device)
  }

  var last_seen: List<(Int, Port)?> = List.filled(inventory.device_count, none)
  for switch in 0..by_switch.size {
    for port, edit devices in by_switch[switch] {
      var kept = 0
      for index in 0..devices.size {
        device = devices[index]
        entry = Entry { switch: u32(switch), port, device }
        if device == switch { fail Conflict { entries: [entry] } }
        if last_seen[device] is some((seen_by, seen_on)) and seen_by == switch {
          if seen_on != port {
            fail Conflict { entries: [Entry { ..entry, port: seen_on }, entry] }
          }

          continue
        }

        last_seen[device] = (switch, port)
        devices[kept] = device
        kept += 1
      }

      devices.truncate(kept)
    }
  }

  Tables { inventory, by_switch }
}

// Returns the device that the most switches know. A switch counts as knowing itself.
pub fn Tables.anchor(self) -> Device {
  var counts = List.filled_by(@inventory.device_count, device => Int(device < @by_switch.size))
  for table in @by_switch {
    for _, devices in table {
      for device in devices { counts[device] += 1 }
    }
  }

  u32(counts.find_max_by(count => count) else panic("a branch has a device"))
}

// Where a switch's entries lie, once one of its ports is taken to lead toward the top of the tree.
pub data Stance {
  uplink: Port?,  // This is none for a port that has no entries.
  above: Bits,    // These devices can't be in the switch's subtree.
  below: Bits,    // These must be. The switch itself is one of them.
  below_count: Int,
}

pub fn Tables.stance(self, switch: Device, uplink: Port?) -> Stance {
  var above = Bits.new(@inventory.device_count), below = Bits.new(@inventory.device_count)
  below.add(switch)
  for port, devices in @by_switch[switch] {
    edit side = if port == uplink { above } else { below }
    for device in devices { side.add(device) }
  }

  Stance { uplink, above, below_count: below.count(), below }
}
