// Chooses which devices should send test frames next.
//
// A broadcast shows every switch the way to its sender, so each frame settles one device. But it
// may also place a switch, and with it all that's in that switch's table. So switches are placed
// first, and a host is only asked once it's clear that nothing else can settle it.
import ./evidence { Device }
import ./matrix { Matrix, Span }
import ./skeleton { Skeleton }

// Returns frames that can be sent together, the most useful first. It's empty just when every
// switch knows every device. For each device, `doubts` has how many switches don't know it, and for
// each switch, `knowers` has those that do.
pub fn next_senders(
  skeleton: Skeleton,
  doubts: [u32],
  knowers: Matrix,
  has_heard_a_frame: Bool,
) -> List<Device> {
  switch_count = skeleton.count()
  hosts = Span { from: switch_count, to: u32(doubts.size) }

  // A host that's in no table will need a frame anyway, and that may place some switches too.
  unheard = most_doubtful(skeleton, doubts, hosts, count => count == switch_count)
  if not unheard.is_empty() { return unheard }

  unplaced = most_doubtful(skeleton, doubts, Span { from: 0, to: switch_count }, _ => true)
  if unplaced.is_empty() { return most_doubtful(skeleton, doubts, hosts, _ => true) }

  // Switches compare what they know by way of an address that they share.
  if not (has_heard_a_frame or doubts.has(0)) {
    return [u32(doubts.find_min_by(count => count) else panic("no devices"))]
  }

  // Each of these frames tends to place other switches too, so look again before sending them all.
  senders = cover(skeleton, knowers, unplaced)
  senders.first_items(senders.size.ceil_div(4)).list()
}

// Returns the devices in the span that are in doubt and wanted. In a tie, later positions go first.
fn most_doubtful(
  skeleton: Skeleton,
  doubts: [u32],
  span: Span,
  is_wanted: fn(u32) -> Bool,
) -> List<Device> {
  var devices = List<Device>()
  for device in span.from..span.to {
    if doubts[device] > 0 and is_wanted(doubts[device]) { devices.push(device) }
  }

  map = skeleton.map
  devices.sort_by_int(device => -(Int(doubts[device]) * map.places.size + map.positions[device]))
  devices
}

// Picks enough switches that every pair in doubt has one. Once a switch has been heard, it can
// usually work out where the others are, so the other of the pair needn't send.
fn cover(skeleton: Skeleton, knowers: Matrix, unplaced: [Device]) -> List<Device> {
  var heard = matrix.new_set(skeleton.count()), senders = List<Device>()
  everyone = Span { from: 0, to: skeleton.count() }
  for device in unplaced {
    switch = skeleton.rank(device)
    if matrix.first_in(everyone, index => ~(heard[index] | knowers.row(switch)[index])) is none {
      continue
    }

    senders.push(device)
    matrix.add(edit heard, switch)
  }

  senders
}
