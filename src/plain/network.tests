// All that the mapper can do to a branch, and a simulated branch to do it to.
import ./evidence { Device, Entry, Port }
import ./wiring { Wiring }

pub port Network {
  // Has the device send one frame to the broadcast address.
  broadcast(sender: Device)

  // Asks a switch which port it has the device's address on.
  look_up(switch: Device, device: Device) -> Port?
}

pub type Simulator { real: Wiring, tables: List<Map<Device, Port>> }

pub fn Simulator.new(take real: Wiring, learned: [Entry]) -> Simulator {
  var tables = List.filled(real.inventory.switch_count, Map<Device, Port>())
  for entry in learned { tables[entry.switch][entry.device] = entry.port }
  Simulator { real, tables }
}

pub Simulator is Network {
  // The frame climbs from the sender to the root, and reaches every other switch from above. Each
  // learns the port that it came in by, in place of any that it had.
  fn broadcast(edit self, sender: Device) {
    source = @real.positions[sender]
    var at = source
    while at != 0 {
      place = @real.places[at]
      at = place.parent
      if place.parent_port is some(port) { @tables[@real.places[at].node][sender] = port }
    }

    for switch in 0..@tables.size {
      position = @real.positions[switch]
      if position <= source < @real.places[position].end { continue }
      port = @real.places[position].own_port else panic("a real cable is in a named port")
      @tables[switch][sender] = port
    }
  }

  fn look_up(self, switch: Device, device: Device) -> Port? { try @tables[switch].get(device) }
}
