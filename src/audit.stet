// Checks the marks of a map against the entries themselves, and shares no reasoning with the code
// that made them. It looks for the two small changes that would give another tree:
// - If a switch has seen nothing at or beyond one of its neighbors, all of that could just as well
//   be on one of its unused ports, or on a hub in any of its cables.
// - If two switches have a cable between them, and each has only seen what's behind one of the
//   other's ports, they could be the other way around.
// If every cable is certain and a frame has been heard, that rules out all other trees too, as
// uniqueness.stet proves.
part proofs/audit

import parallel
import ./evidence { Device }
import ./frames { Frames }
import ./matrix { Span }
import ./tables { Share, Tables }
import ./uniqueness { Contest, is_beyond }
import ./wiring { Position, Wiring }

// The map must agree with the entries. For each position, `is_certain` has the cable to its parent.
pub data Audit { map: read Wiring, is_certain: [Bool], tables: read Tables, frames: read Frames }
  where is_certain.size == map.places.size, tables.inventory == map.inventory

// The tree has the same devices as the tables, and agrees with every entry.
pub spec fn explains(tree: Wiring, tables: Tables, frames: Frames) -> Bool {
  tree.inventory == tables.inventory and tree.explains_all(tables) and frames.are_explained_by(tree)
}

// Every switch has an entry for the device, or is the device.
spec fn is_anchor(device: Device, tables: Tables, frames: Frames) -> Bool {
  device < tables.inventory.device_count and every switch in 0..tables.inventory.switch_count {
    switch == device or frames.senders.has(device) or tables.lists(switch, device)
  }
}

// A frame has been heard, or some address is in every table.
pub spec fn has_anchor(tables: Tables, frames: Frames) -> Bool {
  not frames.senders.is_empty() or any device: Device { is_anchor(device, tables, frames) }
}

// The switch at one position has an entry for the device at the other.
spec fn Audit.has_seen(self, viewer: Int, at: Int) -> Bool {
  switch = @map.places.get(viewer)?.node else return false
  device = @map.places.get(at)?.node else return false
  device < @map.inventory.device_count
    and (@frames.senders.has(device) or @tables.lists(switch, device))
}

spec fn Audit.sees_past(self, viewer: Int, near: Int, far: Int) -> Bool {
  any at in 0..@map.places.size { @has_seen(viewer, at) and @map.is_past(near, far, at) }
}

// The cable's port has a name, and the switch has seen something at or beyond each device that the
// cable leads to.
spec fn Audit.holds(self, at: Position, other: Position) -> Bool {
  require @map.is_attached(at, other)

  @map.port_at(at, other) is not none
    and if @map.is_hub_at(other) {
      every member in 0..@map.places.size {
        if member != at and @map.is_attached(other, member) { @sees_past(at, other, member) }
      }
    } else {
      @sees_past(at, at, other)
    }
}

spec fn Audit.sees_way(self, viewer: Int, target: Int, way: Int) -> Bool {
  way != viewer and @map.is_attached(target, way) and @sees_past(viewer, target, way)
}

// The viewer has seen the target, or what's behind two of the target's far ports.
spec fn Audit.sees_fork(self, viewer: Int, target: Int) -> Bool {
  @has_seen(viewer, target) or any a in 0..@map.places.size {
    any b in 0..a {
      @sees_way(viewer, target, a) and @sees_way(viewer, target, b)
    }
  }
}

spec fn Audit.is_pinned(self, at: Position, other: Position) -> Bool {
  require @map.is_attached(at, other)

  @holds(at, other)
    and if at < other and @is_certain[other] and @map.is_switch_at(other) {
      @sees_fork(at, other) or @sees_fork(other, at)
    }
}

// If a switch has a certain cable, all of its cables are pinned.
spec fn Audit.is_backed(self, at: Position) -> Bool {
  if any other in 0..@map.places.size {
    @map.is_attached(at, other) and @is_certain[max(at, other)]
  } {
    every other in 0..@map.places.size {
      if @map.is_attached(at, other) { @is_pinned(at, u32(other)) }
    }
  }
}

// A hub joins three or more devices, and its cables all have the same mark.
spec fn Audit.is_whole(self, hub: Int) -> Bool {
  has_three = any a in 0..@map.places.size {
    any b in 0..a {
      any c in 0..b {
        @map.is_attached(hub, a) and @map.is_attached(hub, b) and @map.is_attached(hub, c)
      }
    }
  }

  has_three and every member in 0..@map.places.size {
    if @map.is_attached(hub, member) {
      not @map.is_hub_at(member) and @is_certain[max(hub, member)] == @is_certain[hub]
    }
  }
}

pub spec fn Audit.backs_every_mark(self) -> Bool {
  every at in @map.positions[..@map.inventory.switch_count] { @is_backed(at) }
    and every hub in @map.positions[@map.inventory.device_count..] { @is_whole(hub) }
}

pub fn Audit.passes(self) -> Bool {
  claim if result { @backs_every_mark() }
  claim if result {
    every sender in @frames.senders { sender < @map.inventory.device_count }
  }

  var members = List<Position>(), heard = matrix.new_set(@map.places.size)
  for index, hub in @map.positions[@map.inventory.device_count..] {
    invariant every done in @map.positions[@map.inventory.device_count..][..index] {
      @is_whole(done)
    }

    if not @check_hub(hub, edit members) { return false }
  }

  @add_devices(edit heard, @frames.senders)
  verdicts = parallel.map(@tables.shares(), share => @check_share(share, heard))
  verdicts.all(has_passed => has_passed)
}

inline fn Audit.check_hub(self, hub: Position, edit members: List<Position>) -> Bool {
  claim if result { @is_whole(hub) }

  @map.find_attached(hub, edit members)
  if members.size < 3 { return false }
  prove members[0] < members[1] < members[2]
  members.all(
    member => not @map.is_hub_at(member) and @is_certain[max(hub, member)] == @is_certain[hub]
  )
}

// Adds the devices' positions to a set.
inline fn Audit.add_devices(self, edit set: [u64], devices: [Device]) {
  claim every at, place in @map.places {
    if matrix.holds(set, at) {
      matrix.holds(old set, at)
        or (place.node < @map.inventory.device_count and devices.has(place.node))
    }
  }

  positions = @map.positions[..@map.inventory.device_count]
  for device in devices { matrix.add(edit set, positions[device]) }
}

// A switch, the positions of the devices that it has seen, and the far ends of its cables.
data View { at: Position = 0, seen: List<u64> = [], attached: List<Position> = [] }

spec fn Audit.has_only_seen(self, viewer: Int, set: [u64]) -> Bool {
  every at in 0..@map.places.size {
    if matrix.holds(set, at) { @has_seen(viewer, at) }
  }
}

// The set has only the positions of senders, which every switch has seen.
spec fn Audit.has_only_heard(self, set: [u64]) -> Bool {
  every at, place in @map.places {
    if matrix.holds(set, at) {
      place.node < @map.inventory.device_count and @frames.senders.has(place.node)
    }
  }
}

fn Audit.find_seen(self, viewer: Position, heard: [u64], edit seen: List<u64>) {
  proved require @has_only_heard(heard)
  claim @has_only_seen(viewer, seen)

  seen.clear()
  seen.extend(heard)
  for run in @tables.runs_of(@map.places[viewer].node) {
    @add_devices(edit seen, @tables.devices(run))
  }
}

fn Audit.check_share(self, share: Share, heard: [u64]) -> Bool {
  proved require @has_only_heard(heard), share.to <= @map.positions.size
  claim if result {
    every switch in share.from..share.to { @is_backed(@map.positions[switch]) }
  }

  var near = View {}, far = View {}
  for switch in share.from..share.to {
    if not @check_switch(@map.positions[switch], heard, edit near, edit far) { return false }
  }

  true
}

// The views are scratch space.
inline fn Audit.check_switch(
  self,
  at: Position,
  heard: [u64],
  edit near: View,
  edit far: View,
) -> Bool {
  proved require @has_only_heard(heard)
  claim if result { @is_backed(at) }

  near.at = at
  @map.find_attached(at, edit near.attached)
  if not near.attached.any(other => @is_certain[max(at, other)]) { return true }
  @find_seen(at, heard, edit near.seen)
  for index, other in near.attached {
    invariant every done in near.attached[..index] { @is_pinned(at, done) }

    if not @check_cable(near, other, edit far.attached) { return false }
    if other < at or not @is_certain[other] or not @map.is_switch_at(other) { continue }
    far.at = other
    @map.find_attached(other, edit far.attached)
    if @check_fork(near, far) { continue }
    @find_seen(other, heard, edit far.seen)
    if not @check_fork(far, near) { return false }
  }

  true
}

inline fn Audit.check_cable(
  self,
  view: View,
  other: Position,
  edit members: List<Position>,
) -> Bool {
  proved require @has_only_seen(view.at, view.seen), @map.is_attached(view.at, other)
  claim if result { @holds(view.at, other) }

  if @map.port_at(view.at, other) is none { return false }
  if not @map.is_hub_at(other) { return @check_past(view, view.at, other) }
  @map.find_attached(other, edit members)
  members.all(member => member == view.at or @check_past(view, other, member))
}

fn Audit.check_fork(self, viewer: View, target: View) -> Bool {
  proved require @has_only_seen(viewer.at, viewer.seen), target.at < @map.places.size
  proved require every way in target.attached { @map.is_attached(target.at, way) }
  proved require every a in 0..target.attached.size {
    every b in 0..a { target.attached[b] < target.attached[a] }
  }

  claim if result { @sees_fork(viewer.at, target.at) }

  if matrix.has(viewer.seen, target.at) { return true }
  var first: Position? = none
  for index, way in target.attached {
    invariant if first is some(found) {
      target.attached[..index].has(found) and @sees_way(viewer.at, target.at, found)
    }

    if way == viewer.at or not @check_past(viewer, target.at, way) { continue }
    if first is not none { return true }
    first = way
  }

  false
}

inline fn Audit.check_past(self, view: View, near: Position, far: Position) -> Bool {
  proved require @has_only_seen(view.at, view.seen), @map.is_attached(near, far)
  claim if result { @sees_past(view.at, near, far) }

  places = @map.places
  found = if far > near {
    first_in(view.seen, far, places[far].end)
  } else {
    first_in(view.seen, 0, near) else first_in(view.seen, places[near].end, u32(places.size))
  }

  found is not none
}

inline fn first_in(set: [u64], from: Position, to: Position) -> Position? {
  claim if result is some(at) { from <= at < to and matrix.holds(set, at) }

  matrix.first_in(Span { from, to }, index => set[index])
}
