// Takes what the audit found about positions to the conditions in uniqueness.stet, about devices.
part of audit

// The audit passed with every cable certain, and both trees agree with the entries.
spec fn Audit.is_contested_by(self, rival: Wiring) -> Bool {
  @backs_every_mark()
    and not @is_certain[1..].has(false)
    and explains(@map, @tables, @frames)
    and explains(rival, @tables, @frames)
}

spec fn Audit.contest(self, rival: Wiring, anchor: Int) -> Contest {
  Contest { map: @map, rival, anchor }
}

spec fn Audit.node(self, at: Int) -> Int { @map.places.get(at)?.node else 0 }

spec fn Audit.is_switch(self, at: Int) -> Bool {
  0 <= at < @map.places.size and @map.is_switch_at(at)
}

// The far device is on the switch's cable, or on a hub at the end of it. `near` is the one of those
// two that it's attached to.
spec fn Audit.reaches(self, at: Int, near: Int, far: Int) -> Bool {
  @is_switch(at)
    and @map.is_attached(near, far)
    and not @map.is_hub_at(far)
    and far != at
    and (near == at or (@map.is_attached(at, near) and @map.is_hub_at(near)))
}

proof fn cable_is_pinned(audit: Audit, rival: Wiring, at: Position, other: Position) {
  require audit.is_contested_by(rival), audit.is_switch(at), audit.map.is_attached(at, other)
  claim audit.is_certain[max(at, other)] and audit.is_pinned(at, other)
  claim if audit.map.is_hub_at(other) { audit.is_whole(other) }
}

proof fn trees_agree_on_seen(audit: Audit, rival: Wiring, viewer: Int, at: Int) {
  require audit.is_contested_by(rival), audit.is_switch(viewer), audit.has_seen(viewer, at)

  spec (switch, device) = (audit.node(viewer), audit.node(at))
  claim rival.port_between(switch, device) == audit.map.port_between(switch, device)
}

// For a neighbor, being past its cable is the same as being beyond it.
proof fn past_is_beyond(
  audit: Audit,
  rival: Wiring,
  at: Position,
  near: Position,
  far: Position,
  to: Int,
) {
  require audit.is_contested_by(rival),
    audit.reaches(at, near, far),
    0 <= to < audit.map.places.size

  spec map = audit.map
  claim map.is_past(near, far, to)
    == is_beyond(map, audit.node(at), audit.node(far), audit.node(to))

  if audit.is_switch(far) {
    if near != at { wiring.cables_lead_apart(map, near, at, far, at) }
    cable_is_pinned(audit, rival, far, near)
    wiring.past_is_behind_port(map, far, near, at)
    wiring.past_is_behind_port(map, far, near, to)
  }
}

proof fn neighbor_is_toward(audit: Audit, rival: Wiring, anchor: Int, at: Position, to: Int) {
  require audit.is_contested_by(rival), audit.is_switch(at)
  require 0 <= to < audit.map.places.size, to != at, not audit.map.is_hub_at(to)

  spec map = audit.map
  claim map.port_between(audit.node(at), audit.node(to)) is not none
  claim audit.contest(rival, anchor).has_neighbor_toward(audit.node(at), audit.node(to))

  step = map.step_toward(at, to)
  cable_is_pinned(audit, rival, at, step)
  wiring.past_is_behind_port(map, at, step, to)
  (near, far) = if map.is_hub_at(step) { (step, map.step_toward(step, to)) } else { (at, step) }
  past_is_beyond(audit, rival, at, near, far, to)
}

// Returns a position that the viewer has seen past a cable.
spec fn Audit.seen_past(self, viewer: Int, near: Int, far: Int) -> Int {
  opaque

  claim if @sees_past(viewer, near, far) {
    @has_seen(viewer, result) and @map.is_past(near, far, result)
  }

  range_list(0, @map.places.size)
      .first_where(at => @has_seen(viewer, at) and @map.is_past(near, far, at))
    else 0
}

proof fn neighbor_is_held(
  audit: Audit,
  rival: Wiring,
  anchor: Int,
  at: Position,
  near: Position,
  far: Position,
) {
  require audit.is_contested_by(rival), audit.reaches(at, near, far)

  spec contest = audit.contest(rival, anchor)
  claim contest.holds(audit.node(at), audit.node(far))

  cable_is_pinned(audit, rival, at, if near == at { far } else { near })
  seen = audit.seen_past(at, near, far)
  trees_agree_on_seen(audit, rival, at, seen)
  past_is_beyond(audit, rival, at, near, far, seen)
}

proof fn way_is_agreed(
  audit: Audit,
  rival: Wiring,
  anchor: Int,
  viewer: Position,
  target: Position,
  way: Position,
) {
  require audit.is_contested_by(rival),
    audit.reaches(viewer, viewer, target),
    audit.is_switch(target)
  require audit.sees_way(viewer, target, way)

  spec seen = audit.seen_past(viewer, target, way)
  claim audit.contest(rival, anchor)
    .agree_beyond(audit.node(viewer), audit.node(target), audit.node(seen))

  trees_agree_on_seen(audit, rival, viewer, seen)
  wiring.cables_lead_apart(audit.map, target, way, viewer, seen)
  past_is_beyond(audit, rival, viewer, viewer, target, seen)
}

proof fn fork_is_agreed(
  audit: Audit,
  rival: Wiring,
  anchor: Int,
  viewer: Position,
  target: Position,
) {
  require audit.is_contested_by(rival),
    audit.reaches(viewer, viewer, target),
    audit.is_switch(target)

  spec map = audit.map
  spec is_agreed = audit.contest(rival, anchor).sees_fork(audit.node(viewer), audit.node(target))
  claim if audit.sees_fork(viewer, target) { is_agreed }

  if audit.has_seen(viewer, target) { trees_agree_on_seen(audit, rival, viewer, target) }
  prove every a in 0..map.places.size {
    every b in 0..a {
      if audit.sees_way(viewer, target, a) and audit.sees_way(viewer, target, b) { is_agreed }
    }
  } by {
    (first, second) = (audit.seen_past(viewer, target, a), audit.seen_past(viewer, target, b))
    way_is_agreed(audit, rival, anchor, viewer, target, u32(a))
    way_is_agreed(audit, rival, anchor, viewer, target, u32(b))
    cable_is_pinned(audit, rival, target, u32(b))
    wiring.cables_lead_apart(map, target, a, b, first)
    wiring.past_is_behind_port(map, target, u32(b), first)
    wiring.past_is_behind_port(map, target, u32(b), second)
  }
}

// Two switches on a hub have each seen something at or beyond a third member.
proof fn hub_is_between(
  audit: Audit,
  rival: Wiring,
  anchor: Int,
  at: Position,
  hub: Position,
  far: Position,
) {
  require audit.is_contested_by(rival), audit.reaches(at, hub, far), hub != at, audit.is_switch(far)

  spec map = audit.map
  spec is_agreed = audit.contest(rival, anchor).sees_between(audit.node(at), audit.node(far))
  claim is_agreed

  cable_is_pinned(audit, rival, at, hub)
  prove every third in 0..map.places.size {
    if map.is_attached(hub, third) and third != at and third != far { is_agreed }
  } by {
    seen = audit.seen_past(at, hub, third)
    trees_agree_on_seen(audit, rival, at, seen)
    wiring.cables_lead_apart(map, hub, third, at, seen)
    wiring.cables_lead_apart(map, hub, third, far, seen)
    past_is_beyond(audit, rival, at, hub, far, seen)
    past_is_beyond(audit, rival, far, hub, at, seen)
  }
}

proof fn neighbor_is_pinned(
  audit: Audit,
  rival: Wiring,
  anchor: Int,
  at: Position,
  near: Position,
  far: Position,
) {
  require audit.is_contested_by(rival), audit.reaches(at, near, far)

  spec contest = audit.contest(rival, anchor)
  claim contest.holds(audit.node(at), audit.node(far))
  claim if audit.is_switch(far) { contest.cannot_swap(audit.node(at), audit.node(far)) }

  neighbor_is_held(audit, rival, anchor, at, near, far)
  if audit.is_switch(far) and near == at {
    cable_is_pinned(audit, rival, min(at, far), max(at, far))

    // Either switch may be the one that sees the fork.
    fork_is_agreed(audit, rival, anchor, at, far)
    fork_is_agreed(audit, rival, anchor, far, at)
  } else if audit.is_switch(far) {
    hub_is_between(audit, rival, anchor, at, near, far)
    hub_is_between(audit, rival, anchor, far, near, at)
  }
}

proof fn pair_is_pinned(audit: Audit, rival: Wiring, anchor: Device, switch: Int, other: Int) {
  require audit.is_contested_by(rival), is_anchor(anchor, audit.tables, audit.frames)

  spec (map, contest) = (audit.map, audit.contest(rival, anchor))

  require contest.is_switch(switch), contest.is_device(other)

  claim contest.is_pinned_at(switch, other)

  (at, far) = (map.positions[switch], map.positions[other])
  if switch != anchor { trees_agree_on_seen(audit, rival, at, map.positions[anchor]) }
  if switch != other { neighbor_is_toward(audit, rival, anchor, at, far) }
  prove every near in 0..map.places.size {
    if audit.reaches(at, near, far) {
      contest.holds(switch, other)
        and (not contest.is_switch(other) or contest.cannot_swap(switch, other))
    }
  } by {
    neighbor_is_pinned(audit, rival, anchor, at, u32(near), far)
  }
}

proof fn rival_is_the_same(audit: Audit, rival: Wiring, anchor: Device) {
  require audit.is_contested_by(rival), is_anchor(anchor, audit.tables, audit.frames)

  spec (inventory, contest) = (audit.map.inventory, audit.contest(rival, anchor))
  claim audit.map.has_same_ports(rival)

  prove every switch in 0..inventory.switch_count {
    every other in 0..inventory.device_count { contest.is_pinned_at(switch, other) }
  } by {
    pair_is_pinned(audit, rival, anchor, switch, other)
  }

  prove every switch in 0..inventory.switch_count {
    every device in 0..inventory.device_count { contest.agree(switch, device) }
  } by {
    uniqueness.agree_on_all(contest, switch, device)
  }
}

pub proof fn no_other_tree_agrees(audit: Audit) {
  spec (map, tables, frames) = (audit.map, audit.tables, audit.frames)

  require audit.backs_every_mark(), explains(map, tables, frames)
  require every sender in frames.senders { sender < map.inventory.device_count }

  claim if has_anchor(tables, frames) and not audit.is_certain[1..].has(false) {
    every rival: Wiring {
      if explains(rival, tables, frames) { map.has_same_ports(rival) }
    }
  }

  prove if frames.senders.first() is some(sender) { is_anchor(sender, tables, frames) }
  prove every anchor: Device {
    every rival: Wiring {
      if is_anchor(anchor, tables, frames) and audit.is_contested_by(rival) {
        map.has_same_ports(rival)
      }
    }
  } by {
    rival_is_the_same(audit, rival, anchor)
  }
}
