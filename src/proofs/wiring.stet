// Lemmas about the shape of a tree of places.
part of wiring

// Walks along the children of `top`, from this one, to the one whose subtree has the position.
proof fn parent_is_inside(places: [Place], top: Int, child: Int, at: Int) {
  require is_tree(places)
  require 0 <= top < child <= at < places.size
  require at < places[top].end, places[child].parent == top
  claim places[at].parent >= top
  decreases at - child

  if at >= places[child].end {
    parent_is_inside(places, top, places[child].end, at)
  } else if at > child {
    parent_is_inside(places, child, child + 1, at)
  }
}

// All of a subtree is behind the port that it hangs from, and has its own subtree inside it.
pub proof fn inside_is_behind_port(places: [Place], top: Int, at: Int) {
  require is_tree(places)
  require 0 <= top <= at < places.size, at < places[top].end
  claim places[at].end <= places[top].end
  claim if top > 0 {
    port_toward(places, places[top].parent, at) == places[top].parent_port
  }

  decreases at

  if at > top {
    parent_is_inside(places, top, top + 1, at)
    inside_is_behind_port(places, top, places[at].parent)
  }
}

// All that's below a position has its parent in that subtree too.
pub proof fn subtree_is_closed(places: [Place], top: Int) {
  require is_tree(places), 0 <= top < places.size
  claim every at in top + 1..places[top].end { places[at].parent >= top } by {
    parent_is_inside(places, top, top + 1, at)
  }
}

// A frame leaves by the cable of the child whose subtree has its destination, or else by the
// uplink.
proof fn port_leads_behind(places: [Place], from: Int, to: Int) {
  require is_tree(places), 0 <= from < places.size, 0 <= to < places.size

  spec cable = cable_toward(places, from, to)
  claim if from < to < places[from].end {
    from < cable <= to
      and to < places[cable].end
      and places[cable].parent == from
      and port_toward(places, from, to) == places[cable].parent_port
  } else if from != to {
    cable == from and port_toward(places, from, to) == places[from].own_port
  }

  decreases to

  if to > 0 and from != to {
    parent = places[to].parent
    subtree_is_closed(places, from)
    if from <= parent < places[from].end { inside_is_behind_port(places, from, parent) }
    port_leads_behind(places, from, parent)
  }
}

// No position between a place and its parent has that place below it.
pub proof fn parent_is_nearest(places: [Place], at: Int) {
  require is_tree(places), 0 <= at < places.size
  claim every top in 0..at {
    if at < places[top].end { top <= places[at].parent }
  } by {
    subtree_is_closed(places, top)
  }
}

// From outside a subtree, all of it lies the same way.
proof fn subtree_is_one_way(places: [Place], from: Int, top: Int, to: Int) {
  require is_tree(places), 0 <= from < places.size, 0 <= top <= to < places.size
  require to < places[top].end, not top <= from < places[top].end
  claim port_toward(places, from, to) == port_toward(places, from, top)
  claim cable_toward(places, from, to) == cable_toward(places, from, top)
  decreases to

  if to > top {
    subtree_is_closed(places, top)
    subtree_is_one_way(places, from, top, places[to].parent)
  }
}

// The near node has all that's beyond the far one on the same port as the far one.
pub proof fn far_side_is_one_way(map: Wiring, near: Int, far: Int, node: Int) {
  spec count = map.positions.size

  require 0 <= near < count, 0 <= far < count, 0 <= node < count, near != far

  claim if map.port_between(far, node) != map.port_between(far, near) {
    map.port_between(near, node) == map.port_between(near, far)
  }

  (places, from, top, to) =
    (map.places, map.positions[near], map.positions[far], map.positions[node])
  port_leads_behind(places, top, from)
  port_leads_behind(places, top, to)
  if top < from < places[top].end {
    cable = cable_toward(places, top, from)
    inside_is_behind_port(places, cable, from)
  } else if top <= to < places[top].end {
    subtree_is_one_way(places, from, top, to)
  }
}

// All that's past a cable is behind its near end's port, and nothing else is if that has a name.
pub proof fn past_is_behind_port(map: Wiring, near: Position, far: Position, at: Int) {
  require map.is_attached(near, far), 0 <= at < map.places.size

  spec port = map.port_between(map.places[near].node, map.places[at].node)
  claim if map.is_past(near, far, at) { port == map.port_at(near, far) }
  claim if port is not none and port == map.port_at(near, far) { map.is_past(near, far, at) }

  unfold map.port_between(map.places[near].node, map.places[at].node)
  port_leads_behind(map.places, near, at)
  if port is some(named) {
    prove port != map.port_at(near, far) or is_plugged(map.places, max(near, far), near, named)
  }
}

// The position at the far end of the first cable on the way from one to another.
pub spec fn Wiring.step_toward(self, from: Position, to: Int) -> Position {
  opaque

  require from < @places.size, 0 <= to < @places.size, from != to
  claim @is_attached(from, result) and @is_past(from, result, to)

  proof port_leads_behind(@places, from, to)

  cable = cable_toward(@places, from, to)
  if cable == from { @places[from].parent } else { u32(cable) }
}

// What's past one of a position's cables isn't past another.
pub proof fn cables_lead_apart(map: Wiring, from: Int, a: Int, b: Int, at: Int) {
  require map.is_attached(from, a), map.is_attached(from, b), a != b, map.is_past(from, a, at)
  claim map.is_past(b, from, at) and not map.is_past(from, b, at)

  subtree_is_closed(map.places, a)
}

// There are as many nodes as places, and no two share one, so none is left over.
proof fn every_place_has_a_node(places: [Place], positions: [Position], at: Int) {
  require positions.size == places.size, 0 <= at < places.size
  require every node, own in positions { own < places.size and places[own].node == node }
  claim positions.get(places[at].node) == at

  if positions.get(places[at].node) != at {
    pigeonhole_in_range(positions.map(own => Int(own)) + [at], own => own, 0, places.size)
  }
}
