// The switches of a map, numbered from the top down, and the parts of the map that lie around each.
part proofs/skeleton

import ./evidence { Device, Port }
import ./matrix { Matrix, Span }
import ./rules
import ./tables { Run, Tables }
import ./wiring { Position, Wiring }

// A switch's number, in order of position. The switches of a subtree are a span of these.
pub type Rank = u32

// A run of positions, which wraps around from the last to the first if `to` is less than `from`.
// All that's behind one port is an arc, and so is all that isn't.
pub data Arc { from: Position, to: Position }

pub spec fn Arc.contains(self, at: Int) -> Bool {
  if @from <= @to { @from <= at < @to } else { at < @to or at >= @from }
}

pub fn Arc.opposite(self) -> Arc { Arc { from: @to, to: @from } }

// Some positions, numbered in order, so that each can have a bit in a set.
pub type Columns {
  pub readonly positions: List<Position>,
  before: List<u32>,  // For each position and the map's end, how many of them come before it.
}
  claim every at, count in @before {
    count <= @positions.size and every column, own in @positions { (column < count) == (own < at) }
  }

pub fn Columns.new(map: Wiring, take positions: List<Position>) -> Columns {
  require positions.is_sorted()
  claim result.positions == old positions

  var before = List<u32>()
  before.reserve_exact(map.places.size + 1)
  for column, at in positions {
    invariant before.size == if column == 0 { 0 } else { positions[column - 1] + 1 }
    invariant every done, count in before {
      count < column and every other, own in positions { (other < count) == (own < done) }
    }

    before.grow_to(Int(at) + 1, u32(column))
  }

  before.grow_to(map.places.size + 1, u32(positions.size))
  Columns { positions, before }
}

// Returns the columns in the arc. The second span is empty unless it wraps around.
pub inline fn Columns.spans(self, arc: Arc) -> (Span, Span) {
  claim result.0.to <= @positions.size and result.1.to <= @positions.size
  claim every column, at in @positions {
    (result.0.contains(column) or result.1.contains(column)) == arc.contains(at)
  }

  (from, to) = (@before[arc.from], @before[arc.to])
  if arc.from <= arc.to { return (Span { from, to }, Span { from: 0, to: 0 }) }
  (Span { from: 0, to }, Span { from, to: u32(@positions.size) })
}

// One of a switch's ports, by the lower end of its cable. For the uplink, that's the switch itself.
pub data Side { switch: Rank, branch: Position }

pub type Skeleton {
  pub readonly map: read Wiring,
  pub readonly tables: read Tables,
  pub readonly switches: Columns,
  pub readonly ends: List<Rank>,   // Each switch's subtree has the ranks from its own up to this.
  pub readonly seats: List<Side>,  // The port that each hangs from. The root's means nothing.
} where tables.inventory == map.inventory
  claim lists_switches(@map, @switches.positions)
  claim @ends.size == @switches.positions.size and @seats.size == @ends.size
  claim every switch, at in @switches.positions {
    @ends[switch] <= @ends.size and every other, own in @switches.positions {
      (other < @ends[switch]) == (own < @map.places[at].end)
    }
  }

  claim every switch, seat in @seats { is_seat(@map, @switches.positions, switch, seat) }

// These are the positions of all the switches, in rising order.
spec fn lists_switches(map: Wiring, positions: [Position]) -> Bool {
  positions.size == map.inventory.switch_count
    and every at in positions { at < map.places.size and map.is_switch_at(at) }
    and every at in 0..map.places.size {
      if map.is_switch_at(at) { positions.has(u32(at)) }
    }
    and every a in 0..positions.size {
      every b in 0..a { positions[b] < positions[a] }
    }
}

// `upper` is the nearest switch above a position, and `branch` is its cable toward it.
spec fn hangs_from(map: Wiring, at: Int, upper: Int, branch: Int) -> Bool {
  0 < branch <= at < map.places.size
    and at < map.places[branch].end
    and map.places[branch].parent == upper
    and every between in upper + 1..at {
      if at < map.places[between].end { map.is_hub_at(between) }
    }
}

spec fn is_seat(map: Wiring, positions: [Position], switch: Int, seat: Side) -> Bool {
  at = positions.get(switch) else return false
  at == 0 or (positions.get(seat.switch) is some(upper) and hangs_from(map, at, upper, seat.branch))
}

// The tables are the ones that the map was made from.
pub fn Skeleton.new(map: Wiring, tables: Tables) -> Skeleton {
  from map, tables
  claim identical(result.map, map) and identical(result.tables, tables)

  var positions = map.positions[..map.inventory.switch_count].list()
  proof permutation_distinct(positions, positions.sorted(), at => at)
  positions.sort_by_int(at => at)
  switches = Columns.new(map, positions)
  ends = switches.positions.map(at => switches.before[map.places[at].end])
  var seats = List<Side>()
  for switch, at in switches.positions {
    invariant seats.size == switch
      and every done, seat in seats { is_seat(map, switches.positions, done, seat) }

    branch = branch_above(map, at)
    seats.push(Side { switch: switches.before[map.places[branch].parent], branch })
  }

  Skeleton { map, tables, switches, ends, seats }
}

inline fn branch_above(map: Wiring, at: Position) -> Position {
  proved require at < map.places.size, map.inventory.switch_count > 0
  claim if at > 0 {
    hangs_from(map, at, map.places[result].parent, result)
      and map.is_switch_at(map.places[result].parent)
  }

  var branch = at
  proof wiring.parent_is_nearest(map.places, at)
  while map.is_hub_at(map.places[branch].parent) { branch = map.places[branch].parent }

  branch
}

pub inline fn Skeleton.count(self) -> u32 { u32(@ends.size) }

pub inline fn Skeleton.position(self, switch: Rank) -> Position { @switches.positions[switch] }

pub inline fn Skeleton.device(self, switch: Rank) -> Device { @map.places[@position(switch)].node }

pub inline fn Skeleton.rank(self, switch: Device) -> Rank {
  claim if switch < @ends.size {
    result < @ends.size and @switches.positions[result] == @map.positions[switch]
  }

  @switches.before[@map.positions[switch]]
}

pub inline fn Skeleton.is_above(self, upper: Rank, lower: Rank) -> Bool {
  upper < lower < @ends[upper]
}

pub inline fn Skeleton.subtree(self, at: Position) -> Arc {
  Arc { from: at, to: @map.places[at].end }
}

// The switch has this cable.
pub spec fn Skeleton.has_side(self, side: Side) -> Bool {
  @switches.positions.get(side.switch) is some(at)
    and side.branch < @map.places.size
    and (side.branch == at or (side.branch > 0 and @map.places[side.branch].parent == at))
}

// The switch has this cable, and it leads to the position.
pub spec fn Skeleton.leads_to(self, side: Side, at: Int) -> Bool {
  @has_side(side)
    and 0 <= at < @map.places.size
    and (side.branch <= at < @map.places[side.branch].end)
      == (side.branch != @switches.positions[side.switch])
}

pub inline fn Skeleton.behind(self, side: Side) -> Arc {
  claim if @has_side(side) {
    every at in 0..@map.places.size {
      result.contains(at) == @leads_to(side, at)
        and result.opposite().contains(at) != @leads_to(side, at)
    }
  }

  subtree = @subtree(side.branch)
  if side.branch == @position(side.switch) { subtree.opposite() } else { subtree }
}

// The port mustn't be the uplink.
pub inline fn Skeleton.has_switch_behind(self, side: Side) -> Bool {
  @switches.before[side.branch] < @switches.before[@map.places[side.branch].end]
}

pub fn Skeleton.port(self, side: Side) -> Port? {
  place = @map.places[side.branch]
  if side.branch == @position(side.switch) { place.own_port } else { place.parent_port }
}

// Returns the port of one switch that leads to another.
pub fn Skeleton.side_toward(self, from: Rank, to: Rank) -> Side {
  claim result.switch == from and @has_side(result)
  claim if from != to and to < @ends.size { @leads_to(result, @switches.positions[to]) }

  if not @is_above(from, to) { return Side { switch: from, branch: @position(from) } }
  var child = from + 1
  while @ends[child] <= to {
    invariant from < child <= to and every between in from + 1..child { @ends[between] <= child }

    proof subtrees_nest(self, child)
    child = @ends[child]
  }

  proof seat_is_nearest(self, child, from)
  proof wiring.inside_is_behind_port(@map.places, @seats[child].branch, @switches.positions[child])
  @seats[child]
}

// Returns the port of a switch that leads to any other position.
pub fn Skeleton.side_toward_position(self, from: Rank, to: Position) -> Side {
  claim result.switch == from
  claim if to != @switches.positions[from] and to < @map.places.size { @leads_to(result, to) }

  var branch = @position(from)
  if branch < to < @map.places[branch].end {
    branch += 1
    while @map.places[branch].end <= to {
      invariant 0 < branch <= to and @map.places[branch].parent == @switches.positions[from]

      branch = @map.places[branch].end
    }
  }

  Side { switch: from, branch }
}

// The rest of this file is words for claims about what's known.

pub spec fn Skeleton.is_true(self) -> Bool { rules.fits(@map, @tables) }

pub spec fn Skeleton.node(self, at: Int) -> Int {
  if @map.places.get(at) is some(place) { place.node } else { -1 }
}

// A switch's position, or -1 if there's no such rank.
pub spec fn Skeleton.at(self, switch: Int) -> Int {
  if @switches.positions.get(switch) is some(at) { at } else { -1 }
}

pub spec fn Skeleton.port_to(self, switch: Int, at: Int) -> Port? {
  @map.port_between(@node(@at(switch)), @node(at))
}

// The tables force the port of a switch behind which the device at this position is.
pub spec fn Skeleton.knows(self, switch: Int, at: Int) -> Bool {
  rules.knows(@map, @tables, @node(@at(switch)), @node(at))
}

// The switch knows the device, and has it on this port.
pub spec fn Skeleton.knows_on(self, switch: Int, port: Port, device: Int) -> Bool {
  at = @map.positions.get(device) else return false
  @knows(switch, at) and if @is_true() { @port_to(switch, at) == port }
}

// The switch knows the device, and this cable leads to it.
pub spec fn Skeleton.sees(self, side: Side, device: Int) -> Bool {
  at = @map.positions.get(device) else return false
  @has_side(side) and @knows(side.switch, at) and if @is_true() { @leads_to(side, at) }
}

// Every switch in the set knows the device.
pub spec fn Skeleton.all_know(self, set: [u64], device: Int) -> Bool {
  at = @map.positions.get(device) else return false
  every switch in 0..@ends.size {
    if matrix.holds(set, switch) { @knows(switch, at) }
  }
}

pub spec fn Skeleton.are_mutual(self, a: Int, b: Int) -> Bool {
  @knows(a, @at(b)) and @knows(b, @at(a))
}

// Each switch knows all that its row has. The columns stand for these positions.
pub spec fn Skeleton.vouches_for(self, known: Matrix, columns: [Position]) -> Bool {
  every switch in 0..@ends.size {
    every column, at in columns {
      if known.holds(switch, column) { @knows(switch, at) }
    }
  }
}

// Each pair in the matrix knows each other.
pub spec fn Skeleton.vouches_for_pairs(self, mutual: Matrix) -> Bool {
  every a in 0..@ends.size {
    every b in 0..@ends.size {
      if mutual.holds(a, b) { @are_mutual(a, b) }
    }
  }
}

// The pupil knows all that the teacher does within the arc.
pub spec fn Skeleton.can_teach(self, pupil: Int, teacher: Int, arc: Arc) -> Bool {
  0 <= teacher < @ends.size and every at in 0..@map.places.size {
    if arc.contains(at) and @knows(teacher, at) { @knows(pupil, at) }
  }
}
