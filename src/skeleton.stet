// The switches of a map, numbered from the top down, and the parts of the map that lie around each.
import ./evidence { Device, Port }
import ./matrix { Span }
import ./wiring { Position, Wiring }

// A switch's number, in order of position. The switches of a subtree are a span of these.
pub type Rank = u32

// A run of positions, which wraps around from the last to the first if `to` is less than `from`.
// All that's behind one port is an arc, and so is all that isn't.
pub data Arc { from: Position, to: Position }

pub fn Arc.opposite(self) -> Arc { Arc { from: @to, to: @from } }

// Some positions, numbered in order, so that each can have a bit in a set.
pub type Columns {
  pub readonly positions: List<Position>,
  before: List<u32>,  // For each position and the map's end, how many of them come before it.
}

// The positions must be in order.
pub fn Columns.new(map: Wiring, take positions: List<Position>) -> Columns {
  var before = List<u32>()
  before.reserve_exact(map.places.size + 1)
  for column, at in positions { before.grow_to(Int(at) + 1, u32(column)) }
  before.grow_to(map.places.size + 1, u32(positions.size))
  Columns { positions, before }
}

// Returns the columns in the arc. The second span is empty unless it wraps around.
pub inline fn Columns.spans(self, arc: Arc) -> (Span, Span) {
  (from, to) = (@before[arc.from], @before[arc.to])
  if arc.from <= arc.to { return (Span { from, to }, Span { from: 0, to: 0 }) }
  (Span { from: 0, to }, Span { from, to: u32(@positions.size) })
}

// One of a switch's ports, by the lower end of its cable. For the uplink, that's the switch itself.
pub data Side { switch: Rank, branch: Position }

pub type Skeleton {
  pub readonly map: read Wiring,
  pub readonly switches: Columns,
  pub readonly ends: List<Rank>,   // Each switch's subtree has the ranks from its own up to this.
  pub readonly seats: List<Side>,  // The port that each hangs from. The root's means nothing.
}

pub fn Skeleton.new(map: Wiring) -> Skeleton {
  var positions = map.positions[..map.inventory.switch_count].list()
  positions.sort_by_int(at => at)
  switches = Columns.new(map, positions)
  ends = switches.positions.map(at => switches.before[map.places[at].end])
  seats = switches.positions.map(at => {
    var branch = at
    while map.is_hub_at(map.places[branch].parent) { branch = map.places[branch].parent }
    Side { switch: switches.before[map.places[branch].parent], branch }
  })

  Skeleton { map, switches, ends, seats }
}

pub inline fn Skeleton.count(self) -> u32 { u32(@ends.size) }

pub inline fn Skeleton.position(self, switch: Rank) -> Position { @switches.positions[switch] }

pub inline fn Skeleton.device(self, switch: Rank) -> Device { @map.places[@position(switch)].node }

pub inline fn Skeleton.rank(self, switch: Device) -> Rank {
  @switches.before[@map.positions[switch]]
}

pub inline fn Skeleton.is_above(self, upper: Rank, lower: Rank) -> Bool {
  upper < lower < @ends[upper]
}

pub inline fn Skeleton.subtree(self, at: Position) -> Arc {
  Arc { from: at, to: @map.places[at].end }
}

pub inline fn Skeleton.behind(self, side: Side) -> Arc {
  subtree = @subtree(side.branch)
  if side.branch == @position(side.switch) { subtree.opposite() } else { subtree }
}

// The port mustn't be the uplink.
pub inline fn Skeleton.has_switch_behind(self, side: Side) -> Bool {
  @switches.before[side.branch] < @switches.before[@map.places[side.branch].end]
}

pub fn Skeleton.port(self, side: Side) -> Port? {
  place = @map.places[side.branch]
  if side.branch == @position(side.switch) { place.own_port } else { place.parent_port }
}

// Returns the port of one switch that leads to another.
pub fn Skeleton.side_toward(self, from: Rank, to: Rank) -> Side {
  if not @is_above(from, to) { return Side { switch: from, branch: @position(from) } }
  var child = from + 1
  while @ends[child] <= to { child = @ends[child] }
  @seats[child]
}

// Returns the port of a switch that leads to any other position.
pub fn Skeleton.side_toward_position(self, from: Rank, to: Position) -> Side {
  var branch = @position(from)
  if branch < to < @map.places[branch].end {
    branch += 1
    while @map.places[branch].end <= to { branch = @map.places[branch].end }
  }

  Side { switch: from, branch }
}

// Returns the target, and all that's behind its ports that face away from the viewer.
pub fn Skeleton.beyond(self, target: Rank, viewer: Rank) -> Arc {
  @behind(@side_toward(target, viewer)).opposite()
}
