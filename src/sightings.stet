// Works out which switches know each host, given which switches know each other.
//
// If two switches know each other, one learns all that the other has on its far ports. So most
// entries say nothing that one nearer to the host doesn't, and only the rest are kept.
import parallel
import ./evidence { Device, Port }
import ./matrix { Matrix }
import ./skeleton { Columns, Rank, Side, Skeleton }
import ./tables { Share, Tables }
import ./wiring { Sockets }

// The switch has the host behind this port.
pub data Sighting { host: Device, side: Side }

// A host's home is the lowest switch above it that has it in its table. That's the only entry that
// most hosts need. The lists have the others, with each host's together, in order of position.
pub type Sightings {
  homes: List<Side>,  // If a host has no home, this names one more than the last switch.
  pub readonly witnessed: List<Sighting>,  // These hosts may yet show one switch where another is.
  pub readonly spent: List<Sighting> = [],
}

// `mutual` has the pairs of switches that know each other.
pub fn Sightings.new(
  skeleton: Skeleton,
  tables: Tables,
  mutual: Matrix,
  take homes: List<Side>,
) -> Sightings {
  var witnessed = parallel
    .map(tables.shares(), share => far_sightings(skeleton, tables, mutual, homes, share))
    .flatten()
  witnessed.sort_by_int(sighting => skeleton.map.positions[sighting.host])
  Sightings { homes, witnessed }
}

pub fn find_homes(skeleton: Skeleton, tables: Tables) -> List<Side> {
  var homes =
    List.filled(tables.inventory.device_count, Side { switch: skeleton.count(), branch: 0 })
  var sockets = Sockets.new()
  for switch in 0..skeleton.count() {
    for run in tables.runs_of(skeleton.device(switch)) {
      side = side_of(skeleton, switch, run.port, edit sockets)
      if side.branch == skeleton.position(switch) { continue }
      for device in tables.devices(run) { homes[device] = side }
    }
  }

  homes
}

inline fn side_of(skeleton: Skeleton, switch: Rank, port: Port, edit sockets: Sockets) -> Side {
  at = skeleton.position(switch)
  if port == skeleton.map.places[at].own_port { return Side { switch, branch: at } }
  sockets.look_at(skeleton.map, at)
  Side { switch, branch: sockets.branch(port) else panic("the map agrees with the tables") }
}

// Returns the entries that a switch couldn't learn from the host's home.
fn far_sightings(
  skeleton: Skeleton,
  tables: Tables,
  mutual: Matrix,
  homes: [Side],
  share: Share,
) -> List<Sighting> {
  var found = List<Sighting>(), sockets = Sockets.new()
  var teachers = matrix.new_set(Int(skeleton.count()) + 1)
  for device in u32(share.from)..u32(share.to) {
    switch = skeleton.rank(device)
    at = skeleton.position(switch)

    // A switch above this one is no help with a host that it has on the port that leads here.
    teachers[..mutual.row(switch).size].copy_from(mutual.row(switch))
    matrix.add(edit teachers, switch)
    var upper = switch
    while upper != 0 {
      upper = skeleton.seats[upper].switch
      matrix.remove(edit teachers, upper)
    }

    for run in tables.runs_of(device) {
      for host in tables.devices(run) {
        home = homes[host]
        if matrix.has(teachers, home.switch) { continue }
        if host < skeleton.count() { continue }
        is_taught = home.switch < skeleton.count()
          and mutual.has(switch, home.switch)
          and not home.branch <= at < skeleton.map.places[home.branch].end
        if is_taught { continue }
        found.push(Sighting { host, side: side_of(skeleton, switch, run.port, edit sockets) })
      }
    }
  }

  found
}

pub inline fn Sightings.home(self, skeleton: Skeleton, host: Device) -> Side? {
  if @homes[host].switch < skeleton.count() { @homes[host] } else { none }
}

// Passes on all that's been kept, which implies every entry about a host.
pub inline fn Sightings.for_each(self, skeleton: Skeleton, visit: fn(Device, Side)) {
  for host in skeleton.count()..u32(@homes.size) {
    if @home(skeleton, host) is some(side) { visit(host, side) }
  }

  for sighting in @witnessed { visit(sighting.host, sighting.side) }
  for sighting in @spent { visit(sighting.host, sighting.side) }
}

inline fn for_each_host(sightings: [Sighting], visit: fn(Device, [Sighting])) {
  var start = 0
  for end in 1..=sightings.size {
    if end < sightings.size and sightings[end].host == sightings[start].host { continue }
    visit(sightings[start].host, sightings[start..end])
    start = end
  }
}

// Adds the switches that learn, from this one, where a host behind this port is.
inline fn add_pupils(edit set: [u64], skeleton: Skeleton, mutual: Matrix, side: Side) {
  (head, tail) = skeleton.switches.spans(skeleton.behind(side).opposite())
  _ = matrix.add_span(edit set, mutual.row(side.switch), head)
  _ = matrix.add_span(edit set, mutual.row(side.switch), tail)
}

// Sets `knowers` to the switches that know a host. Passes on the sightings that this needed.
pub inline fn find_knowers(
  edit knowers: [u64],
  skeleton: Skeleton,
  mutual: Matrix,
  home: Side?,
  others: [Sighting],
  keep: fn(Sighting),
) {
  knowers.fill(0)
  if home is some(side) {
    add_pupils(edit knowers, skeleton, mutual, side)
    matrix.add(edit knowers, side.switch)
  }

  for other in others { add_pupils(edit knowers, skeleton, mutual, other.side) }
  for other in others {
    if matrix.has(knowers, other.side.switch) { continue }
    matrix.add(edit knowers, other.side.switch)
    keep(other)
  }
}

// The hosts that may show one switch where another is, and which of them each switch knows.
pub data Witnesses { hosts: Columns, known: Matrix }

// Drops the sightings that aren't needed any more. If those that are left of a host are all by
// switches that know each other, it's spent: two switches that know it either know each other, or
// both know a switch that's in the same direction, which is as good a witness.
pub simd fn Sightings.review(edit self, skeleton: Skeleton, mutual: Matrix) -> Witnesses {
  var knowers = matrix.new_set(skeleton.count()), rows = List<u64>(), positions = List<u32>()
  var kept = List<Sighting>(), switches = List<Rank>()
  for_each_host(@witnessed.take(), (host, others) => {
    home = @home(skeleton, host)
    kept.clear()
    find_knowers(edit knowers, skeleton, mutual, home, others, sighting => kept.push(sighting))
    switches.clear()
    if home is some(side) { switches.push(side.switch) }
    for sighting in kept { switches.push(sighting.side.switch) }
    if is_clique(switches, mutual) {
      @spent.extend(kept)
    } else {
      @witnessed.extend(kept)
      positions.push(skeleton.map.positions[host])
      rows.extend(knowers)
    }
  })

  known = Matrix.of_rows(positions.size, skeleton.count(), rows).transposed()
  Witnesses { hosts: Columns.new(skeleton.map, positions), known }
}

// It's safe to keep a host that's spent, so a long list isn't tested.
inline fn is_clique(switches: [Rank], mutual: Matrix) -> Bool {
  if switches.size > 16 { return false }
  for index, switch in switches {
    if not switches[..index].all(other => mutual.has(switch, other)) { return false }
  }

  true
}

// Divides the hosts that have more to them than a home into parts, for a core to work on each.
pub fn Sightings.scattered_parts(self) -> List<[Sighting]> {
  var parts = List<[Sighting]>()
  for sightings in [@witnessed[..], @spent[..]] {
    var start = 0
    while start < sightings.size {
      var end = min(start + 1024, sightings.size)
      while end < sightings.size and sightings[end].host == sightings[end - 1].host { end += 1 }
      parts.push(sightings[start..end])
      start = end
    }
  }

  parts
}

// Passes on the switches that know each host of one of those parts.
pub inline fn Sightings.for_each_knowers(
  self,
  part: [Sighting],
  skeleton: Skeleton,
  mutual: Matrix,
  visit: fn(Device, [u64]),
) {
  var knowers = matrix.new_set(skeleton.count())
  for_each_host(part, (host, others) => {
    find_knowers(edit knowers, skeleton, mutual, @home(skeleton, host), others, _ => {})
    visit(host, knowers)
  })
}
