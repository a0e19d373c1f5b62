// All that the mapper can do to a branch, and a simulated branch to do it to.
import ./evidence { Device, Port }
import ./wiring { Turn, Wiring }

// A broadcast reaches every switch, or is lost. The questions are about a device that has sent one.
pub port Network {
  // Has the device send one frame to the broadcast address.
  broadcast(sender: Device)

  // Asks each switch which port it has the sender on. A switch has no port for itself.
  look_up(sender: Device) -> List<Port?>?

  // Asks the same, but sets `turns` to just the answers that differ from those about an earlier
  // sender, which are few. Returns false if the frame was lost.
  compare(sender: Device, earlier: Device, edit turns: List<Turn>) -> Bool
}

// A switch learns the port that a frame came in by, in place of any that it had. So the real cables
// say what it has learned of each sender, and no tables need to be kept.
pub type Simulator { real: Wiring, has_sent: List<Bool> }

pub fn Simulator.new(take real: Wiring) -> Simulator {
  Simulator { has_sent: List.filled(real.inventory.device_count, false), real }
}

pub Simulator is Network {
  fn broadcast(edit self, sender: Device) { @has_sent[sender] = true }

  fn look_up(self, sender: Device) -> List<Port?>? {
    if @has_sent[sender] { @real.ports_toward(sender) } else { none }
  }

  fn compare(self, sender: Device, earlier: Device, edit turns: List<Turn>) -> Bool {
    if not (@has_sent[sender] and @has_sent[earlier]) { return false }
    @real.find_turns(earlier, sender, edit turns)
    true
  }
}

// A branch in which no frame is ever heard.
pub data Deaf {}

pub Deaf is Network {
  fn broadcast(edit self, _sender: Device) {}
  fn look_up(self, _sender: Device) -> List<Port?>? { none }
  fn compare(self, _sender: Device, _earlier: Device, edit _turns: List<Turn>) -> Bool { false }
}
