// Works out which switches know each host, given which switches know each other.
//
// If two switches know each other, one learns all that the other has on its far ports. So most
// entries say nothing that one nearer to the host doesn't, and only the rest are kept.
import parallel
import ./evidence { Device, Port }
import ./matrix { Matrix }
import ./skeleton as skeletons { Columns, Rank, Side, Skeleton }
import ./tables { Share }
import ./wiring { Sockets }

// The switch has the host behind this port.
pub data Sighting { host: Device, side: Side }

// A host's home is the lowest switch above it that has it in its table. That's the only entry that
// most hosts need. The lists have the others, with each host's together, in order of position.
pub type Sightings {
  homes: List<Side>,  // If a host has no home, this names one more than the last switch.
  pub readonly witnessed: List<Sighting>,  // These hosts may yet show one switch where another is.
  pub readonly spent: List<Sighting> = [],
}

pub spec fn are_seen(skeleton: Skeleton, sightings: [Sighting]) -> Bool {
  every sighting in sightings { skeleton.sees(sighting.side, sighting.host) }
}

pub spec fn are_homes(skeleton: Skeleton, homes: [Side]) -> Bool {
  homes.size == skeleton.map.inventory.device_count and every host, home in homes {
    home.switch >= skeleton.ends.size
      or (skeleton.sees(home, host) and home.branch != skeleton.at(home.switch))
  }
}

// All that's kept is in the tables.
pub spec fn Sightings.are_sound(self, skeleton: Skeleton) -> Bool {
  are_homes(skeleton, @homes) and are_seen(skeleton, @witnessed) and are_seen(skeleton, @spent)
}

// `mutual` has the pairs of switches that know each other.
pub fn Sightings.new(skeleton: Skeleton, mutual: Matrix, take homes: List<Side>) -> Sightings {
  claim if are_homes(skeleton, old homes) { result.are_sound(skeleton) }

  var witnessed = parallel
    .map(skeleton.tables.shares(), share => far_sightings(skeleton, mutual, homes, share))
    .flatten()
  witnessed.sort_by_int(sighting => skeleton.map.positions[sighting.host])
  Sightings { homes, witnessed }
}

pub fn find_homes(skeleton: Skeleton) -> List<Side> {
  claim are_homes(skeleton, result)

  tables = skeleton.tables
  var homes =
    List.filled(tables.inventory.device_count, Side { switch: skeleton.count(), branch: 0 })
  var sockets = Sockets.new()
  for switch in 0..skeleton.count() {
    for run in tables.runs_of(skeleton.device(switch)) {
      side = side_of(skeleton, switch, run.port, edit sockets)
      if side.branch == skeleton.position(switch) { continue }
      for device in tables.devices(run) {
        homes[device] = side
        proof skeletons.sees_its_entry(skeleton, side, run, device)
      }
    }
  }

  homes
}

inline fn side_of(skeleton: Skeleton, switch: Rank, port: Port, edit sockets: Sockets) -> Side {
  claim result.switch == switch and skeleton.has_side(result) and skeleton.port(result) == port

  at = skeleton.position(switch)
  if port == skeleton.map.places[at].own_port { return Side { switch, branch: at } }
  sockets.look_at(skeleton.map, at)
  branch = sockets.branch(port) else at
  if branch <= at
      or skeleton.map.places[branch].parent != at
      or skeleton.map.places[branch].parent_port != port {
    panic("the map agrees with the tables")
  }

  Side { switch, branch }
}

// Returns the entries that a switch couldn't learn from the host's home.
fn far_sightings(
  skeleton: Skeleton,
  mutual: Matrix,
  homes: [Side],
  share: Share,
) -> List<Sighting> {
  require homes.size == skeleton.map.inventory.device_count, share.to <= skeleton.ends.size
  claim are_seen(skeleton, result)

  tables = skeleton.tables
  var found = List<Sighting>(), sockets = Sockets.new()
  var teachers = matrix.new_set(Int(skeleton.count()) + 1)
  for device in u32(share.from)..u32(share.to) {
    switch = skeleton.rank(device)
    at = skeleton.position(switch)

    // A switch above this one is no help with a host that it has on the port that leads here.
    teachers[..mutual.row(switch).size].copy_from(mutual.row(switch))
    matrix.add(edit teachers, switch)
    var upper = switch
    while upper != 0 {
      upper = skeleton.seats[upper].switch
      matrix.remove(edit teachers, upper)
    }

    for run in tables.runs_of(device) {
      for host in tables.devices(run) {
        home = homes[host]
        if matrix.has(teachers, home.switch) { continue }
        if host < skeleton.count() { continue }
        is_taught = home.switch < skeleton.count()
          and mutual.has(switch, home.switch)
          and not home.branch <= at < skeleton.map.places[home.branch].end
        if is_taught { continue }
        side = side_of(skeleton, switch, run.port, edit sockets)
        proof skeletons.sees_its_entry(skeleton, side, run, host)
        found.push(Sighting { host, side })
      }
    }
  }

  found
}

pub inline fn Sightings.home(self, skeleton: Skeleton, host: Device) -> Side? {
  claim if @are_sound(skeleton) {
    host < skeleton.map.inventory.device_count
      and if result is some(side) {
        skeleton.sees(side, host) and side.branch != skeleton.at(side.switch)
      }
  }

  if @homes[host].switch < skeleton.count() { @homes[host] } else { none }
}

// Passes on all that's been kept, which implies every entry about a host.
pub inline fn Sightings.for_each(self, skeleton: Skeleton, visit: fn(Device, Side)) {
  for host in skeleton.count()..u32(@homes.size) {
    if @home(skeleton, host) is some(side) { visit(host, side) }
  }

  for sighting in @witnessed { visit(sighting.host, sighting.side) }
  for sighting in @spent { visit(sighting.host, sighting.side) }
}

// Returns the first sighting, and those that follow it of the same host.
pub inline fn of_first_host(sightings: [Sighting]) -> [Sighting] {
  claim 0 < result.size <= sightings.size and result == sightings[..result.size]
  claim every sighting in result { sighting.host == sightings[0].host }

  host = sightings[0].host
  sightings[..sightings.find_where(sighting => sighting.host != host) else sightings.size]
}

// Adds the switches that learn, from this one, where a host behind this port is.
inline fn add_pupils(edit set: [u64], skeleton: Skeleton, mutual: Matrix, side: Side) {
  claim if skeleton.has_side(side) {
    every pupil, at in skeleton.switches.positions {
      if matrix.holds(set, pupil) {
        matrix.holds(old set, pupil)
          or (mutual.holds(side.switch, pupil) and not skeleton.leads_to(side, at))
      }
    }
  }

  (head, tail) = skeleton.switches.spans(skeleton.behind(side).opposite())
  _ = matrix.add_span(edit set, mutual.row(side.switch), head)
  _ = matrix.add_span(edit set, mutual.row(side.switch), tail)
}

// Sets `knowers` to the switches that know a host, given its sightings apart from its home, and
// `needed` to those of them that this took.
pub inline fn Sightings.find_knowers(
  self,
  skeleton: Skeleton,
  mutual: Matrix,
  host: Device,
  others: [Sighting],
  edit knowers: [u64],
  edit needed: List<Sighting>,
) {
  spec is_given = @are_sound(skeleton)
    and skeleton.vouches_for_pairs(mutual)
    and every other in others { skeleton.sees(other.side, host) }
  claim if is_given { skeleton.all_know(knowers, host) }
  claim every sighting in needed { others.has(sighting) }
  claim if is_given and others.is_empty() and @home(skeleton, host) is some(side) {
    every switch in 0..skeleton.ends.size {
      if matrix.holds(knowers, switch) { skeleton.are_mutual(side.switch, switch) }
    }
  }

  knowers.fill(0)
  needed.clear()
  if @home(skeleton, host) is some(side) {
    proof if is_given { skeletons.passes_on(skeleton, side, host) }
    add_pupils(edit knowers, skeleton, mutual, side)
    matrix.add(edit knowers, side.switch)
  }

  spec from_home = knowers
  for other in others { add_pupils(edit knowers, skeleton, mutual, other.side) }

  for other in others {
    invariant if is_given { skeleton.all_know(knowers, host) }
    invariant if others.is_empty() { knowers == from_home }

    if matrix.has(knowers, other.side.switch) { continue }
    matrix.add(edit knowers, other.side.switch)
    needed.push(other)
  }
}

// The hosts that may show one switch where another is, and which of them each switch knows.
pub data Witnesses { hosts: Columns, known: Matrix }

// Drops the sightings that aren't needed any more. If those that are left of a host are all by
// switches that know each other, it's spent: two switches that know it either know each other, or
// both know a switch that's in the same direction, which is as good a witness.
pub simd fn Sightings.review(edit self, skeleton: Skeleton, mutual: Matrix) -> Witnesses {
  spec is_given = (old self).are_sound(skeleton) and skeleton.vouches_for_pairs(mutual)
  claim if is_given {
    @are_sound(skeleton) and skeleton.vouches_for(result.known, result.hosts.positions)
  }

  var knowers = matrix.new_set(skeleton.count()), rows = List<u64>(), positions = List<u32>()
  var kept = List<Sighting>(), switches = List<Rank>(), start: Size = 0
  earlier = @witnessed.take()
  while start < earlier.size {
    invariant knowers.size == skeleton.ends.size.ceil_div(64)
      and rows.size == positions.size * knowers.size
    invariant if is_given {
      @are_sound(skeleton) and are_rows_of_knowers(skeleton, rows, positions)
    }

    others = of_first_host(earlier[start..])
    start += others.size
    host = others[0].host
    @find_knowers(skeleton, mutual, host, others, edit knowers, edit kept)
    switches.clear()
    if @home(skeleton, host) is some(side) { switches.push(side.switch) }
    for sighting in kept { switches.push(sighting.side.switch) }
    if is_clique(switches, mutual) {
      @spent.extend(kept)
    } else {
      @witnessed.extend(kept)
      positions.push(skeleton.map.positions[host])
      rows.extend(knowers)
    }
  }

  known = Matrix.of_rows(positions.size, skeleton.count(), rows).transposed()
  Witnesses { hosts: Columns.new(skeleton.map, positions), known }
}

spec fn are_rows_of_knowers(skeleton: Skeleton, rows: [u64], positions: [u32]) -> Bool {
  every row, at in positions {
    every switch in 0..skeleton.ends.size {
      if matrix.row_holds(rows, skeleton.ends.size.ceil_div(64), row, switch) {
        skeleton.knows(switch, at)
      }
    }
  }
}

// It's safe to keep a host that's spent, so a long list isn't tested.
inline fn is_clique(switches: [Rank], mutual: Matrix) -> Bool {
  if switches.size > 16 { return false }
  for index, switch in switches {
    if not switches[..index].all(other => mutual.has(switch, other)) { return false }
  }

  true
}

// Divides the hosts that have more to them than a home into parts, for a core to work on each.
pub fn Sightings.scattered_parts(self) -> List<[Sighting]> {
  claim every part in result {
    every sighting in part { @witnessed.has(sighting) or @spent.has(sighting) }
  }

  var parts = List<[Sighting]>()
  for sightings in [@witnessed[..], @spent[..]] {
    var start = 0
    while start < sightings.size {
      var end = min(start + 1024, sightings.size)
      while end < sightings.size and sightings[end].host == sightings[end - 1].host { end += 1 }
      parts.push(sightings[start..end])
      start = end
    }
  }

  parts
}
