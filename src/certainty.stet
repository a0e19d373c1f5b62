// Works out which parts of a map the entries force.
//
// A switch *knows* a device if every tree that agrees with the entries has the device behind the
// same port. It knows what's in its table, and it can learn more in two ways:
// - If two switches know each other, each knows all that the other knows to be beyond it.
// - A switch can locate another by the devices that they both know.
// The map is one of those trees, so it gives the port, and all that's kept is whether it's known.
import parallel
import ./matrix { Matrix, Span }
import ./neighbors
import ./rules
import ./sightings { Sightings, Witnesses }
import ./skeleton as skeletons { Arc, Columns, Rank, Skeleton }
import ./tables { Tables }
import ./wiring { Position, Wiring }

pub type Knowledge {
  pub readonly skeleton: Skeleton,
  pub readonly known: Matrix,   // For each switch, the switches that it knows, with itself.
  pub readonly mutual: Matrix,  // The pairs of different switches that know each other.
  pub readonly sightings: Sightings,
}
  claim is_sound(@skeleton, @known) and @skeleton.vouches_for_pairs(@mutual)
  claim @sightings.are_sound(@skeleton)

// Each switch knows the switches in its row.
pub spec fn is_sound(skeleton: Skeleton, known: Matrix) -> Bool {
  skeleton.vouches_for(known, skeleton.switches.positions)
}

// The map must agree with the tables.
pub fn Knowledge.new(map: Wiring, tables: Tables) -> Knowledge {
  from map, tables
  claim identical(result.skeleton.map, map) and identical(result.skeleton.tables, tables)

  skeleton = Skeleton.new(map, tables)
  var mutual = Matrix.new(skeleton.count(), skeleton.count())
  var (known, homes) = parallel.both_complete(
    () => first_knowledge(skeleton, edit mutual),
    () => sightings.find_homes(skeleton),
  )

  var hosts = Sightings.new(skeleton, mutual, homes)
  targets = locatable(skeleton, tables)
  loop {
    invariant is_sound(skeleton, known) and skeleton.vouches_for_pairs(mutual)
    invariant hosts.are_sound(skeleton)

    witnesses = hosts.review(skeleton, mutual)
    var locator = Locator { skeleton, known, witnesses }

    // Where much is unknown, it's far quicker to let what neighbors find spread first.
    var count = locator.locate_above()
    if count < skeleton.count() / 32 + 1 { count += locator.locate_all(targets) }
    known = take locator.known
    if count == 0 {
      return Knowledge { skeleton, known, mutual, sightings: hosts }
    }

    share_all(edit known, edit mutual, skeleton)
  }
}

// Returns what the switches know of each other by the quickest means.
fn first_knowledge(skeleton: Skeleton, edit mutual: Matrix) -> Matrix {
  claim is_sound(skeleton, result) and skeleton.vouches_for_pairs(mutual)

  var known = switches_in_tables(skeleton)
  for (a, b) in neighbors.mutual_pairs(skeleton, known) {
    invariant is_sound(skeleton, known)

    known.add(a, b)
    known.add(b, a)
  }

  share_all(edit known, edit mutual, skeleton)
  known
}

simd fn switches_in_tables(skeleton: Skeleton) -> Matrix {
  claim is_sound(skeleton, result)

  tables = skeleton.tables
  var known = Matrix.new(skeleton.count(), skeleton.count())
  for device in 0..skeleton.count() {
    invariant is_sound(skeleton, known)

    switch = skeleton.rank(device)
    known.add(switch, switch)
    for run in tables.runs_of(device) {
      invariant is_sound(skeleton, known)

      var least = u32.max_value()
      for other in tables.devices(run) { least = min(least, other) }
      if least >= skeleton.count() { continue }
      for other in tables.devices(run) {
        invariant is_sound(skeleton, known)

        if other >= skeleton.count() { continue }
        proof rules.by_entry(skeleton.map, tables, device, run, other)
        known.add(switch, skeleton.rank(other))
      }
    }
  }

  known
}

// A switch can only be located by devices on two of its ports, and it never learns of a new port.
fn locatable(skeleton: Skeleton, tables: Tables) -> List<u64> {
  var set = matrix.new_set(skeleton.count())
  for device in 0..skeleton.count() {
    runs = tables.runs_of(device)
    if runs.any(run => run.port != runs[0].port) { matrix.add(edit set, skeleton.rank(device)) }
  }

  set
}

// Two switches that know each other, with none between them that both know. The pupil isn't above
// the teacher, and `beyond` is what's beyond the teacher.
data Link { pupil: Rank, teacher: Rank, beyond: Arc }

spec fn Link.is_sound(self, skeleton: Skeleton) -> Bool {
  skeleton.are_mutual(@pupil, @teacher) and skeleton.can_teach(@pupil, @teacher, @beyond)
}

// Returns the links in order of pupil. All that switches can teach each other passes along them.
simd fn find_links(skeleton: Skeleton, mutual: Matrix) -> List<Link> {
  spec is_given = skeleton.vouches_for_pairs(mutual)
  claim if is_given {
    every link in result { link.is_sound(skeleton) }
  }

  var links = List<Link>(), unlinked = matrix.new_set(skeleton.count())
  for pupil in 0..skeleton.count() {
    unlinked.copy_from(mutual.row(pupil))
    matrix.remove_span(edit unlinked, mutual.row(pupil), Span {
      from: pupil,
      to: skeleton.ends[pupil],
    })

    // Nearer switches come first: those above from the lowest, and then the rest from the top.
    var lower = pupil, rest = Span { from: 0, to: skeleton.count() }
    while matrix.first_in(rest, index => unlinked[index]) is some(first) {
      invariant if is_given {
        every link in links { link.is_sound(skeleton) }
      }

      invariant rest.to == skeleton.count() and are_left(skeleton, mutual, unlinked, pupil, lower)

      rest.from = first
      while lower != 0 and not matrix.has(unlinked, skeleton.seats[lower].switch) {
        invariant are_left(skeleton, mutual, unlinked, pupil, lower)

        proof skeletons.climbs_past_no_switch(skeleton, pupil, lower)
        lower = skeleton.seats[lower].switch
      }

      link = if lower == 0 {
        proof skeletons.teaches_its_subtree(skeleton, first, pupil)
        Link { pupil, teacher: first, beyond: skeleton.subtree(skeleton.position(first)) }
      } else {
        seat = skeleton.seats[lower]
        proof skeletons.climbs_past_no_switch(skeleton, pupil, lower)
        proof skeletons.teaches_what_is_beyond(skeleton, seat, pupil)
        Link { pupil, teacher: seat.switch, beyond: skeleton.behind(seat).opposite() }
      }

      links.push(link)
      matrix.remove(edit unlinked, link.teacher)
      (head, tail) = skeleton.switches.spans(link.beyond)
      matrix.remove_span(edit unlinked, mutual.row(link.teacher), head)
      matrix.remove_span(edit unlinked, mutual.row(link.teacher), tail)
    }
  }

  links
}

// The set only has switches that the pupil is mutual with. None is on the way up from it to
// `lower`.
spec fn are_left(skeleton: Skeleton, mutual: Matrix, set: [u64], pupil: Int, lower: Int) -> Bool {
  0 <= lower <= pupil < (skeleton.ends.get(lower) else 0) and every other, end in skeleton.ends {
    if matrix.holds(set, other) {
      mutual.holds(pupil, other) and not lower <= other <= pupil < end
    }
  }
}

// Has switches that know each other share what they know of other switches, until nothing is new.
simd fn share_all(edit known: Matrix, edit mutual: Matrix, skeleton: Skeleton) {
  spec is_given = is_sound(skeleton, old known)
  claim if is_given {
    is_sound(skeleton, known) and skeleton.vouches_for_pairs(mutual)
  }

  var has_learned = true
  while has_learned {
    invariant if is_given {
      is_sound(skeleton, known) and (has_learned or skeleton.vouches_for_pairs(mutual))
    }

    mutual.set_to_two_way_part(known)
    for switch in 0..skeleton.count() {
      invariant if is_given { skeleton.vouches_for_pairs(mutual) }

      mutual.remove(switch, switch)
    }

    links = find_links(skeleton, mutual)
    has_learned = false

    // A path goes up, then perhaps across, and then down.
    for link in reverse links {
      invariant if is_given { is_sound(skeleton, known) }

      if not skeleton.is_above(link.teacher, link.pupil) { continue }
      proof if is_given {
        skeletons.teaches_its_subtree(skeleton, link.pupil, link.teacher)
      }

      subtree = Span { from: link.pupil, to: skeleton.ends[link.pupil] }
      has_learned |= known.add_span(link.teacher, link.pupil, subtree)
    }

    for link in links {
      has_learned |= teach(edit known, skeleton, skeleton.switches, link)
    }
  }
}

inline fn teach(edit known: Matrix, skeleton: Skeleton, columns: Columns, link: Link) -> Bool {
  claim if link.is_sound(skeleton) and skeleton.vouches_for(old known, columns.positions) {
    skeleton.vouches_for(known, columns.positions)
  }

  (head, tail) = columns.spans(link.beyond)
  known.add_span(link.pupil, link.teacher, head) | known.add_span(link.pupil, link.teacher, tail)
}

// Returns true if the switch knows all the others, and they all know it.
pub fn Knowledge.is_sure(self, switch: Rank) -> Bool {
  matrix.count(@mutual.row(switch)) + 1 == @skeleton.count()
}

// Passes on each switch with the others that it knows, apart from those that a link teaches it.
pub simd fn Knowledge.for_each_untaught(self, visit: fn(Rank, Rank)) {
  skeleton = @skeleton
  links = find_links(skeleton, @mutual)
  var untaught = copy @known
  for Link { pupil, teacher, beyond } in links {
    (head, tail) = skeleton.switches.spans(beyond)
    matrix.remove_span(edit untaught.row(pupil), @known.row(teacher), head)
    matrix.remove_span(edit untaught.row(pupil), @known.row(teacher), tail)
    subtree = Span { from: pupil, to: skeleton.ends[pupil] }
    if skeleton.is_above(teacher, pupil) {
      matrix.remove_span(edit untaught.row(teacher), @known.row(pupil), subtree)
    }
  }

  for link in links {
    untaught.add(link.pupil, link.teacher)
    untaught.add(link.teacher, link.pupil)
  }

  for viewer in 0..skeleton.count() {
    var rest = Span { from: 0, to: skeleton.count() }
    while matrix.first_in(rest, index => untaught.row(viewer)[index]) is some(target) {
      rest.from = target + 1
      if target != viewer { visit(viewer, target) }
    }
  }
}

type Locator { skeleton: read Skeleton, known: Matrix, witnesses: Witnesses }
  claim is_sound(@skeleton, @known)
  claim @skeleton.vouches_for(@witnesses.known, @witnesses.hosts.positions)

// Compares each switch with those above it, up to one that it's mutual with. Like locate_all, it
// returns how many pairs learned something.
fn Locator.locate_above(edit self) -> Int {
  var count = 0
  for lower in 0..@skeleton.count() {
    var upper = lower
    while upper != 0 {
      upper = @skeleton.seats[upper].switch
      count += Int(@locate(upper, lower) | @locate(lower, upper) | @locate(upper, lower))
      if @known.has(upper, lower) and @known.has(lower, upper) { break }
    }
  }

  count
}

simd fn Locator.locate_all(edit self, targets: [u64]) -> Int {
  var count = 0
  for viewer in 0..@skeleton.count() {
    var rest = Span { from: 0, to: @skeleton.count() }
    while matrix.first_in(rest, index => targets[index] & ~@known.row(viewer)[index])
        is some(target) {
      rest.from = target + 1
      if not @skeleton.is_above(target, viewer)
          and @first_shared(viewer, viewer, @skeleton.subtree(@skeleton.position(target))) is none {
        rest.from = @skeleton.ends[target]
        continue
      }

      if not @locate(viewer, target) { continue }
      count += 1

      // This saves locating all that's beyond the target.
      if @known.has(target, viewer) or @locate(target, viewer) {
        back = @skeleton.side_toward(target, viewer)
        link = Link { pupil: viewer, teacher: target, beyond: @skeleton.behind(back).opposite() }
        proof if viewer != target { skeletons.teaches_what_is_beyond(@skeleton, back, viewer) }
        _ = teach(edit @known, @skeleton, @skeleton.switches, link)
        _ = teach(edit @witnesses.known, @skeleton, @witnesses.hosts, link)
      }
    }
  }

  count
}

// Has the viewer learn where the target is, if that's forced, and returns true if it's new.
fn Locator.locate(edit self, viewer: Rank, target: Rank) -> Bool {
  claim if result and max(viewer, target) < @skeleton.ends.size {
    @skeleton.knows(viewer, @skeleton.at(target))
  }

  if @known.has(viewer, target) or not @is_forced(viewer, target) { return false }
  @known.add(viewer, target)
  true
}

inline fn Locator.is_forced(self, viewer: Rank, target: Rank) -> Bool {
  claim if result and viewer < @skeleton.ends.size { @skeleton.knows(viewer, @skeleton.at(target)) }

  skeleton = @skeleton
  back = skeleton.side_toward(target, viewer)
  device = @first_shared(viewer, target, skeleton.behind(back).opposite()) else return false
  spec is_open = viewer != target and viewer < skeleton.ends.size and device != skeleton.at(target)
  proof if is_open { skeletons.shares_beyond(skeleton, back, viewer, device) }

  // The target is in the same direction as that device if it's known to lie between the device and
  // either the viewer, or another device that the viewer has on the same port.
  if @known.has(target, viewer) {
    proof if is_open { skeletons.knows_in_return(skeleton, viewer, target, device) }
    return true
  }

  (far, forth) =
    (skeleton.side_toward_position(target, device), skeleton.side_toward(viewer, target))
  (behind, beyond) = (skeleton.behind(far), skeleton.behind(forth).opposite())
  other = @first_shared(viewer, target, Arc { from: behind.to, to: beyond.from })
    else @first_shared(viewer, target, Arc { from: beyond.to, to: behind.from })
    else return false
  proof if is_open {
    skeletons.gaps_are_between(skeleton, forth, back, far)
    skeletons.locates_by_sides(skeleton, forth, far, device, other)
  }

  true
}

// Returns some switch or witness in the arc that both switches know.
inline fn Locator.first_shared(self, a: Rank, b: Rank, arc: Arc) -> Position? {
  claim if result is some(at) and max(a, b) < @skeleton.ends.size {
    arc.contains(at) and @skeleton.knows(a, at) and @skeleton.knows(b, at)
  }

  first_shared_in(@known, @skeleton.switches, a, b, arc)
    else first_shared_in(@witnesses.known, @witnesses.hosts, a, b, arc)
}

fn first_shared_in(known: Matrix, columns: Columns, a: Rank, b: Rank, arc: Arc) -> Position? {
  claim if result is some(at) {
    arc.contains(at) and any column, own in columns.positions {
      own == at and known.holds(a, column) and known.holds(b, column)
    }
  }

  (of_a, of_b) = (known.row(a), known.row(b))
  (head, tail) = columns.spans(arc)
  column = try (matrix.first_in(head, index => of_a[index] & of_b[index])
    else matrix.first_in(tail, index => of_a[index] & of_b[index]))
  columns.positions[column]
}
