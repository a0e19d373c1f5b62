// Lemmas about the switches of a map.
part of skeleton

proof fn subtrees_nest(skeleton: Skeleton, top: Int) {
  spec (ends, positions) = (skeleton.ends, skeleton.switches.positions)

  require 0 <= top < ends.size

  claim top < ends[top]
  claim every lower in top..ends[top] { ends[lower] <= ends[top] } by {
    wiring.inside_is_behind_port(skeleton.map.places, positions[top], positions[lower])
  }
}

// A switch hangs from the last of those that are above it.
pub proof fn seat_is_nearest(skeleton: Skeleton, lower: Int, upper: Int) {
  spec (ends, positions) = (skeleton.ends, skeleton.switches.positions)

  require 0 < lower < ends.size, 0 <= upper < ends.size

  spec seat = skeleton.seats[lower]
  claim seat.switch < lower < ends[seat.switch] and skeleton.leads_to(seat, positions[lower])
  claim seat.branch != positions[seat.switch]
  claim if upper < lower < ends[upper] { upper <= seat.switch }
}

// What a cable leads to is behind its port, and nothing else is if that has a name.
pub proof fn side_is_a_port(skeleton: Skeleton, side: Side, at: Int) {
  require skeleton.has_side(side), 0 <= at < skeleton.map.places.size

  spec (port, own) = (skeleton.port_to(side.switch, at), skeleton.switches.positions[side.switch])
  claim if skeleton.leads_to(side, at) { port == skeleton.port(side) }
  claim if port is not none and port == skeleton.port(side) { skeleton.leads_to(side, at) }

  far = if side.branch == own { skeleton.map.places[own].parent } else { side.branch }
  if side.branch > 0 { wiring.past_is_behind_port(skeleton.map, own, far, at) }
}

// A switch's cable leads to just one of a device and another switch, and it knows both. So if the
// other switch knows either it or the device, that one knows both.
pub proof fn learns_across(skeleton: Skeleton, side: Side, pupil: Int, at: Int) {
  spec (teacher, pupil_at) = (side.switch, skeleton.at(pupil))

  require skeleton.has_side(side), skeleton.knows(teacher, pupil_at), skeleton.knows(teacher, at)
  require if skeleton.is_true() {
    skeleton.leads_to(side, pupil_at) != skeleton.leads_to(side, at)
  }

  claim skeleton.knows(pupil, skeleton.at(teacher)) == skeleton.knows(pupil, at)

  side_is_a_port(skeleton, side, at)
  side_is_a_port(skeleton, side, pupil_at)
  if pupil != teacher {
    (a, b) = (skeleton.node(pupil_at), skeleton.node(skeleton.at(teacher)))
    rules.by_teaching(skeleton.map, skeleton.tables, a, b, skeleton.node(at))
  }
}

// Of two switches that know each other, one learns all that's behind the other's far ports.
pub proof fn teaches_what_is_beyond(skeleton: Skeleton, side: Side, pupil: Int) {
  require skeleton.leads_to(side, skeleton.at(pupil))
  claim if skeleton.are_mutual(side.switch, pupil) {
    skeleton.can_teach(pupil, side.switch, skeleton.behind(side).opposite())
  }

  prove every at in 0..skeleton.map.places.size {
    if skeleton.are_mutual(side.switch, pupil)
        and not skeleton.leads_to(side, at)
        and skeleton.knows(side.switch, at) {
      skeleton.knows(pupil, at)
    }
  } by {
    learns_across(skeleton, side, pupil, at)
  }
}

// That's its whole subtree, if it isn't above the pupil.
pub proof fn teaches_its_subtree(skeleton: Skeleton, teacher: Rank, pupil: Int) {
  require teacher < skeleton.ends.size, 0 <= pupil < skeleton.ends.size
  require not teacher <= pupil < skeleton.ends[teacher]

  spec at = skeleton.switches.positions[teacher]
  claim if skeleton.are_mutual(teacher, pupil) {
    skeleton.can_teach(pupil, teacher, skeleton.subtree(at))
  }

  teaches_what_is_beyond(skeleton, Side { switch: teacher, branch: at }, pupil)
}

// Going up from a switch to its seat passes no other switch that has this one below.
pub proof fn climbs_past_no_switch(skeleton: Skeleton, start: Int, lower: Int) {
  spec ends = skeleton.ends

  require 0 < lower <= start, lower < ends.size, start < ends[lower]

  spec seat = skeleton.seats[lower]
  claim seat.switch < lower
    and start < ends[seat.switch]
    and skeleton.leads_to(seat, skeleton.at(start))
  claim every other in seat.switch + 1..lower { ends[other] <= start }

  wiring.inside_is_behind_port(skeleton.map.places, seat.branch, skeleton.at(lower))
}

pub proof fn knows_its_entry(skeleton: Skeleton, switch: Rank, run: Run, device: Device) {
  spec (map, tables) = (skeleton.map, skeleton.tables)

  require switch < skeleton.ends.size, device < map.inventory.device_count
  require tables.listed_runs(skeleton.node(skeleton.at(switch))).has(run),
    tables.listed_devices(run).has(device)

  claim skeleton.knows_on(switch, run.port, device)

  rules.by_entry(map, tables, skeleton.node(skeleton.at(switch)), run, device)
}

// Both switches know a position that's beyond the target.
pub spec fn Skeleton.share_beyond(self, viewer: Int, target: Int, at: Int) -> Bool {
  0 <= viewer < @ends.size
    and 0 <= target < @ends.size
    and @knows(viewer, at)
    and @knows(target, at)
    and if @is_true() { @port_to(target, at) != @port_to(target, @at(viewer)) }
}

pub proof fn knows_in_return(skeleton: Skeleton, viewer: Int, target: Int, at: Int) {
  require skeleton.share_beyond(viewer, target, at)
  claim if skeleton.knows(target, skeleton.at(viewer)) {
    skeleton.knows(viewer, skeleton.at(target))
  }

  (a, b) = (skeleton.node(skeleton.at(viewer)), skeleton.node(skeleton.at(target)))
  if viewer != target and skeleton.knows(target, skeleton.at(viewer)) {
    rules.by_teaching(skeleton.map, skeleton.tables, a, b, skeleton.node(at))
  }
}

// They also both know another, which is on a different port of the target, and isn't beyond the
// viewer.
pub proof fn locates(skeleton: Skeleton, viewer: Int, target: Int, at: Int, other: Int) {
  require skeleton.share_beyond(viewer, target, at)
  require skeleton.knows(viewer, other), skeleton.knows(target, other)

  spec toward_target = skeleton.port_to(viewer, skeleton.at(target))
  claim if not skeleton.is_true()
      or (skeleton.port_to(target, other) != skeleton.port_to(target, at)
        and (skeleton.port_to(viewer, other) == toward_target
          or skeleton.share_beyond(viewer, target, other))) {
    skeleton.knows(viewer, skeleton.at(target))
  }

  (map, a, b) =
    (skeleton.map, skeleton.node(skeleton.at(viewer)), skeleton.node(skeleton.at(target)))
  if viewer != target and skeleton.is_true() {
    wiring.far_side_is_one_way(map, a, b, skeleton.node(at))
    wiring.far_side_is_one_way(map, a, b, skeleton.node(other))
    if skeleton.port_to(viewer, other) == toward_target
        and skeleton.port_to(target, other) != skeleton.port_to(target, at) {
      rules.by_locating(map, skeleton.tables, a, b, skeleton.node(at), skeleton.node(other))
    }
  }
}

pub proof fn sees_its_entry(skeleton: Skeleton, side: Side, run: Run, device: Device) {
  spec (map, tables) = (skeleton.map, skeleton.tables)

  require skeleton.has_side(side),
    skeleton.port(side) == run.port,
    device < map.inventory.device_count
  require tables.listed_runs(skeleton.node(skeleton.at(side.switch))).has(run)
  require tables.listed_devices(run).has(device)

  claim skeleton.sees(side, device)

  knows_its_entry(skeleton, side.switch, run, device)
  side_is_a_port(skeleton, side, map.positions[device])
}

// A switch teaches what it sees to those that it's mutual with on its other cables.
pub proof fn passes_on(skeleton: Skeleton, side: Side, device: Int) {
  require skeleton.sees(side, device)

  spec at = skeleton.map.positions[device]
  claim every pupil, own in skeleton.switches.positions {
    if skeleton.are_mutual(side.switch, pupil) and not skeleton.leads_to(side, own) {
      skeleton.knows(pupil, at)
    }
  } by {
    learns_across(skeleton, side, pupil, at)
  }
}

// The target's cable toward the viewer doesn't lead to a position that they both know.
pub proof fn shares_beyond(skeleton: Skeleton, back: Side, viewer: Int, at: Int) {
  require skeleton.leads_to(back, skeleton.at(viewer)), not skeleton.leads_to(back, at)
  require skeleton.knows(viewer, at),
    skeleton.knows(back.switch, at),
    at != skeleton.at(back.switch)
  claim skeleton.share_beyond(viewer, back.switch, at)

  side_is_a_port(skeleton, back, at)
  side_is_a_port(skeleton, back, skeleton.at(viewer))
}

// Two switches face each other by `forth` and `back`, and `far` is another cable of the second.
pub proof fn gaps_are_between(skeleton: Skeleton, forth: Side, back: Side, far: Side) {
  require skeleton.leads_to(forth, skeleton.at(back.switch)),
    skeleton.leads_to(back, skeleton.at(forth.switch))
  require skeleton.has_side(far), far.switch == back.switch, far != back, far.branch > 0

  spec (behind, beyond) = (skeleton.behind(far), skeleton.behind(forth).opposite())
  claim every at in 0..skeleton.map.places.size {
    if Arc { from: behind.to, to: beyond.from }.contains(at)
        or Arc { from: beyond.to, to: behind.from }.contains(at) {
      skeleton.leads_to(forth, at) and not skeleton.leads_to(far, at)
    }
  }

  (places, viewer, target) =
    (skeleton.map.places, skeleton.at(forth.switch), skeleton.at(back.switch))
  wiring.subtree_is_closed(places, far.branch)
  wiring.subtree_is_closed(places, back.branch)
  wiring.subtree_is_closed(places, viewer)
  if forth.branch <= target < places[forth.branch].end {
    wiring.inside_is_behind_port(places, forth.branch, target)
  }

  if back.branch <= viewer < places[back.branch].end {
    wiring.inside_is_behind_port(places, back.branch, viewer)
  }
}

// The viewer's cable toward the target leads to both positions, but one of the target's leads to
// just the first.
pub proof fn locates_by_sides(skeleton: Skeleton, forth: Side, far: Side, at: Int, other: Int) {
  spec (viewer, target) = (forth.switch, far.switch)

  require skeleton.share_beyond(viewer, target, at), skeleton.leads_to(far, at)
  require skeleton.knows(viewer, other),
    skeleton.knows(target, other),
    not skeleton.leads_to(far, other)
  require skeleton.leads_to(forth, skeleton.at(target)), skeleton.leads_to(forth, other)

  claim skeleton.knows(viewer, skeleton.at(target))

  side_is_a_port(skeleton, far, at)
  side_is_a_port(skeleton, far, other)
  side_is_a_port(skeleton, forth, other)
  side_is_a_port(skeleton, forth, skeleton.at(target))
  locates(skeleton, viewer, target, at, other)
}
