// Chooses which devices should send test frames next.
//
// A broadcast shows every switch the way to its sender, so each frame settles one device. But it
// may also place a switch, and with it all that's in that switch's table. So switches are placed
// first, and a host is only asked once it's clear that nothing else can settle it.
import ./certainty { Knowledge }
import ./evidence { Device }
import ./wiring { Wiring }

// Returns frames that can be sent together, the most useful first. It's empty just when every
// switch knows every device.
pub fn next_senders(map: Wiring, knowledge: Knowledge) -> List<Device> {
  inventory = map.inventory
  switches = map.positions[..inventory.switch_count]
  doubts = map.positions[..inventory.device_count].map(at => {
    switches.count(switch => not knowledge.knows(switch, at))
  })

  doubtful = List
    .filled_by(inventory.device_count, device => u32(device))
    .filter(device => doubts[device] > 0)
    .sorted_by(device => (-doubts[device], -Int(map.positions[device])))
  hosts = doubtful.filter(device => not inventory.is_switch(device))

  // A host that's in no table will need a frame anyway, and that may place some switches too.
  unheard = hosts.filter(host => doubts[host] == inventory.switch_count)
  if not unheard.is_empty() { return unheard }

  unplaced = doubtful.filter(device => inventory.is_switch(device))
  if unplaced.is_empty() { return hosts }

  // Switches compare what they know by way of an address that they share.
  if doubts.min() != 0 {
    return [u32(doubts.find_min_by(count => count) else panic("no devices"))]
  }

  // Each of these frames tends to place other switches too, so look again before sending them all.
  senders = cover(map, knowledge, unplaced)
  senders.first_items(senders.size.ceil_div(4)).list()
}

// Picks enough switches that every pair in doubt has one. Once a switch has been heard, it can
// usually work out where the others are, so the other of the pair needn't send.
fn cover(map: Wiring, knowledge: Knowledge, unplaced: [Device]) -> List<Device> {
  var silent = map.positions[..map.inventory.switch_count].list(), senders = List<Device>()
  for switch in unplaced {
    at = map.positions[switch]
    if silent.all(other => knowledge.knows(other, at)) { continue }
    senders.push(switch)
    silent.retain(other => other != at)
  }

  senders
}
