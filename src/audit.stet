// Checks the marks of a map against the entries themselves, and shares no reasoning with the code
// that made them. It looks for the two small changes that would give another tree:
// - If a switch has seen nothing at or beyond one of its neighbors, all of that could just as well
//   be on one of its unused ports, or on a hub in any of its cables.
// - If two switches have a cable between them, and each has only seen what's behind one of the
//   other's ports, they could be the other way around.
import parallel
import ./evidence { Device }
import ./frames { Frames }
import ./matrix { Span }
import ./tables { Share, Tables }
import ./wiring { Position, Wiring }

// The map must agree with the entries. For each position, `is_certain` has the cable to its parent.
pub fn passes(map: Wiring, is_certain: [Bool], tables: Tables, frames: Frames) -> Bool {
  require is_certain.size == map.places.size, tables.inventory == map.inventory

  if not hubs_are_whole(map, is_certain) { return false }
  var senders = matrix.new_set(map.places.size)
  add_devices(edit senders, map, frames.senders)
  audit = Audit { map, is_certain, tables, senders }
  verdicts = parallel.map(tables.shares(), share => audit.passes_share(share))
  verdicts.all(has_passed => has_passed)
}

// A hub joins three or more devices, and its cables all have the same mark.
fn hubs_are_whole(map: Wiring, is_certain: [Bool]) -> Bool {
  var members = List<Position>()
  for hub in map.positions[map.inventory.device_count..] {
    map.find_attached(hub, edit members)
    if members.size < 3 or members.any(member => map.is_hub_at(member)) { return false }
    if members.any(member => is_certain[max(hub, member)] != is_certain[hub]) { return false }
  }

  true
}

// `senders` has the positions of the devices that every switch has heard.
type Audit { map: read Wiring, is_certain: [Bool], tables: read Tables, senders: List<u64> }

// A switch, the positions of the devices that it has seen, and the far ends of its cables.
data View { at: Position = 0, seen: List<u64> = [], attached: List<Position> = [] }

inline fn add_devices(edit set: [u64], map: Wiring, devices: [Device]) {
  positions = map.positions[..map.inventory.device_count]
  for device in devices { matrix.add(edit set, positions[device]) }
}

fn Audit.find_seen(self, switch: Device, edit seen: List<u64>) {
  seen.clear()
  seen.extend(@senders)
  for run in @tables.runs_of(switch) { add_devices(edit seen, @map, @tables.devices(run)) }
}

fn Audit.passes_share(self, share: Share) -> Bool {
  var near = View {}, far = View {}, members = List<Position>()
  for switch in u32(share.from)..u32(share.to) {
    at = @map.positions[switch]
    near.at = at
    @map.find_attached(at, edit near.attached)
    if not near.attached.any(other => @is_certain[max(at, other)]) { continue }
    @find_seen(switch, edit near.seen)
    for other in near.attached {
      if not @holds_cable(near, other, edit members) { return false }
      if other < at or not @is_certain[other] or not @map.is_switch_at(other) { continue }
      if not @cannot_swap(near, other, edit far) { return false }
    }
  }

  true
}

// Returns true if the switch has seen something at or beyond each device that this cable leads to.
inline fn Audit.holds_cable(
  self,
  view: View,
  other: Position,
  edit members: List<Position>,
) -> Bool {
  map = @map
  port = if other < view.at { map.places[view.at].own_port } else { map.places[other].parent_port }
  if port is none { return false }
  if not map.is_hub_at(other) { return has_any_past(view.seen, map, view.at, other) }

  map.find_attached(other, edit members)
  members.all(member => member == view.at or has_any_past(view.seen, map, other, member))
}

// `far` is scratch space, for the other switch.
fn Audit.cannot_swap(self, near: View, other: Position, edit far: View) -> Bool {
  far.at = other
  @map.find_attached(other, edit far.attached)
  if sees_fork(@map, near, far) { return true }
  @find_seen(@map.places[other].node, edit far.seen)
  sees_fork(@map, far, near)
}

// Returns true if the viewer has seen the target, or what's behind two of the target's far ports.
fn sees_fork(map: Wiring, viewer: View, target: View) -> Bool {
  if matrix.has(viewer.seen, target.at) { return true }
  first = target.attached.find_where(way => sees_way(map, viewer, target.at, way)) else return false
  target.attached[first + 1..].any(way => sees_way(map, viewer, target.at, way))
}

inline fn sees_way(map: Wiring, viewer: View, target: Position, way: Position) -> Bool {
  way != viewer.at and has_any_past(viewer.seen, map, target, way)
}

// Returns true if the set has a position on the far side of the cable between these two.
inline fn has_any_past(set: [u64], map: Wiring, near: Position, far: Position) -> Bool {
  if far > near { return has_any_in(set, far, map.places[far].end) }
  has_any_in(set, 0, near) or has_any_in(set, map.places[near].end, u32(map.places.size))
}

inline fn has_any_in(set: [u64], from: Position, to: Position) -> Bool {
  matrix.first_in(Span { from, to }, index => set[index]) is not none
}
