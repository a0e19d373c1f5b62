// Proves that a map is the only tree that agrees with the entries, if it's pinned at every switch
// and some device, the anchor, has been seen by them all. None of this runs.
//
// Hang both the map and a rival from the anchor. Going up from the leaves, each switch has all
// that's below it on the same ports in both. Then going down, it has all the rest on its uplink.
import ./wiring { Wiring }

pub spec data Contest { map: Wiring, rival: Wiring, anchor: Int }

pub spec fn Contest.is_device(self, device: Int) -> Bool {
  0 <= device < @map.inventory.device_count
}

pub spec fn Contest.is_switch(self, device: Int) -> Bool {
  0 <= device < @map.inventory.switch_count
}

// Both trees have the device behind the same port of the switch.
pub spec fn Contest.agree(self, switch: Int, device: Int) -> Bool {
  @rival.port_between(switch, device) == @map.port_between(switch, device)
}

// The device is the far one, or is behind one of its ports that face away from the near one.
pub spec fn is_beyond(tree: Wiring, near: Int, far: Int, device: Int) -> Bool {
  device == far
    or (far < tree.inventory.switch_count
      and tree.port_between(far, device) != tree.port_between(far, near))
}

pub spec fn Contest.agree_beyond(self, switch: Int, far: Int, device: Int) -> Bool {
  @is_device(device) and @agree(switch, device) and is_beyond(@map, switch, far, device)
}

// The trees agree on where the viewer has the target, or two devices behind its different ports.
pub spec fn Contest.sees_fork(self, viewer: Int, target: Int) -> Bool {
  @agree(viewer, target) or any a in 0..@map.inventory.device_count {
    any b in 0..@map.inventory.device_count {
      @agree_beyond(viewer, target, a)
        and @agree_beyond(viewer, target, b)
        and @map.port_between(target, a) != @map.port_between(target, b)
    }
  }
}

// They agree on where the viewer has a device that lies between it and the target, as on a hub.
pub spec fn Contest.sees_between(self, viewer: Int, target: Int) -> Bool {
  any device in 0..@map.inventory.device_count {
    @agree(viewer, device)
      and not is_beyond(@map, viewer, target, device)
      and not is_beyond(@map, target, viewer, device)
  }
}

pub spec fn Contest.has_neighbor_toward(self, switch: Int, device: Int) -> Bool {
  any neighbor in 0..@map.inventory.device_count {
    @map.are_neighbors(switch, neighbor) and is_beyond(@map, switch, neighbor, device)
  }
}

pub spec fn Contest.holds(self, switch: Int, neighbor: Int) -> Bool {
  any device in 0..@map.inventory.device_count { @agree_beyond(switch, neighbor, device) }
}

pub spec fn Contest.cannot_swap(self, a: Int, b: Int) -> Bool {
  @sees_fork(a, b) or @sees_fork(b, a) or (@sees_between(a, b) and @sees_between(b, a))
}

pub spec fn Contest.is_pinned_at(self, switch: Int, other: Int) -> Bool {
  @agree(switch, @anchor)
    and (other == switch
      or (@map.port_between(switch, other) is not none and @has_neighbor_toward(switch, other)))
    and if @map.are_neighbors(switch, other) {
      @holds(switch, other) and (not @is_switch(other) or @cannot_swap(switch, other))
    }
}

// What the proof starts from.
pub spec fn Contest.is_pinned(self) -> Bool {
  @rival.inventory == @map.inventory
    and @is_device(@anchor)
    and every switch in 0..@map.inventory.switch_count {
      every other in 0..@map.inventory.device_count { @is_pinned_at(switch, other) }
    }
}

// With the tree hung from the anchor, the lower device is the upper one or is below it.
spec fn is_under(tree: Wiring, anchor: Int, upper: Int, lower: Int) -> Bool {
  is_beyond(tree, anchor, upper, lower)
}

spec fn are_devices(tree: Wiring, a: Int, b: Int, c: Int, d: Int) -> Bool {
  count = tree.inventory.device_count
  0 <= a < count and 0 <= b < count and 0 <= c < count and 0 <= d < count
}

// Being under is an order, in which all that's above a device is in one line.
proof fn under_is_an_order(tree: Wiring, anchor: Int, a: Int, b: Int, device: Int) {
  require are_devices(tree, anchor, a, b, device)
  claim if a != b and is_under(tree, anchor, a, b) { not is_under(tree, anchor, b, a) }
  claim if is_under(tree, anchor, a, b) and is_under(tree, anchor, b, device) {
    is_under(tree, anchor, a, device)
  }

  claim if is_under(tree, anchor, a, device) and is_under(tree, anchor, b, device) {
    is_under(tree, anchor, a, b) or is_under(tree, anchor, b, a)
  }

  claim if a != b and is_under(tree, anchor, a, b) and is_under(tree, anchor, b, device) {
    tree.port_between(a, device) == tree.port_between(a, b)
  }

  if a != b {
    wiring.far_side_is_one_way(tree, a, b, device)
    wiring.far_side_is_one_way(tree, b, a, anchor)
  }
}

// How many of the first few devices are under one. The inductions go by this.
spec fn count_under(tree: Wiring, anchor: Int, upper: Int, limit: Int) -> Int {
  claim 0 <= result <= max(limit, 0)

  if limit <= 0 { return 0 }
  count_under(tree, anchor, upper, limit - 1) + Int(is_under(tree, anchor, upper, limit - 1))
}

proof fn lower_has_fewer(tree: Wiring, anchor: Int, upper: Int, lower: Int, limit: Int) {
  require are_devices(tree, anchor, upper, lower, lower), 0 <= limit <= tree.inventory.device_count
  require upper != lower, is_under(tree, anchor, upper, lower)
  claim count_under(tree, anchor, lower, limit) + Int(upper < limit)
    <= count_under(tree, anchor, upper, limit)
  decreases limit

  if limit > 0 {
    lower_has_fewer(tree, anchor, upper, lower, limit - 1)
    under_is_an_order(tree, anchor, upper, lower, limit - 1)
  }
}

spec fn Contest.device_count(self) -> Int { @map.inventory.device_count }

spec fn Contest.on_map(self, upper: Int, lower: Int) -> Bool {
  is_under(@map, @anchor, upper, lower)
}

spec fn Contest.on_rival(self, upper: Int, lower: Int) -> Bool {
  is_under(@rival, @anchor, upper, lower)
}

spec fn Contest.agree_below(self, switch: Int) -> Bool {
  every device in 0..@device_count() {
    if @on_map(switch, device) { @agree(switch, device) }
  }
}

spec fn Contest.agree_further_down(self, top: Int) -> Bool {
  every switch in 0..@map.inventory.switch_count {
    if switch != top and @on_map(top, switch) { @agree_below(switch) }
  }
}

spec fn Contest.is_child(self, switch: Int, child: Int) -> Bool {
  @is_device(child) and @map.are_neighbors(switch, child) and @on_map(switch, child)
}

// Returns the neighbor that a device lies beyond.
spec fn Contest.neighbor_toward(self, switch: Int, device: Int) -> Int {
  opaque

  claim if @has_neighbor_toward(switch, device) {
    @is_device(result)
      and @map.are_neighbors(switch, result)
      and is_beyond(@map, switch, result, device)
  }

  range_list(0, @device_count()).first_where(neighbor => {
    @map.are_neighbors(switch, neighbor) and is_beyond(@map, switch, neighbor, device)
  }) else 0
}

// Returns a device at or beyond the neighbor, on which the trees agree.
spec fn Contest.witness(self, switch: Int, neighbor: Int) -> Int {
  opaque

  claim if @holds(switch, neighbor) { @agree_beyond(switch, neighbor, result) }

  range_list(0, @device_count()).first_where(device => @agree_beyond(switch, neighbor, device))
    else 0
}

// A device below a switch is under one of its children. That child has a witness under it too,
// which is under them both in the rival.
proof fn through_a_child(contest: Contest, switch: Int, device: Int) {
  require contest.is_pinned(), contest.is_switch(switch), contest.is_device(device)
  require contest.agree_further_down(switch), device != switch, contest.on_map(switch, device)

  spec child = contest.neighbor_toward(switch, device)
  spec witness = contest.witness(switch, child)
  claim contest.is_child(switch, child) and contest.agree_beyond(switch, child, witness)
  claim contest.on_rival(child, device)
    and contest.on_rival(child, witness)
    and contest.on_rival(switch, witness)
  claim contest.map.port_between(switch, witness) == contest.map.port_between(switch, device)

  prove contest.is_pinned_at(switch, device) and contest.is_pinned_at(switch, child)
  prove not contest.is_switch(child) or contest.is_pinned_at(child, switch)
  wiring.far_side_is_one_way(contest.map, switch, child, device)
  wiring.far_side_is_one_way(contest.map, switch, child, witness)
  under_is_an_order(contest.map, contest.anchor, switch, child, device)
}

// If the rival had a child above its switch, what tells the two apart would put another child above
// that one, and so on forever.
proof fn child_is_not_above(contest: Contest, switch: Int, child: Int) {
  require contest.is_pinned(), contest.is_switch(switch), contest.is_child(switch, child)
  require contest.agree_further_down(switch)

  spec (map, rival, anchor) = (contest.map, contest.rival, contest.anchor)
  spec count = contest.device_count()
  claim not contest.on_rival(child, switch)

  decreases count - count_under(rival, anchor, child, count)

  prove contest.is_pinned_at(switch, child)
  if contest.on_rival(child, switch) {
    prove contest.is_pinned_at(child, switch)
    under_is_an_order(map, anchor, switch, child, child)

    // The child has seen nothing else that's under the switch.
    prove every device in 0..count {
      if contest.agree(child, device) and contest.on_map(switch, device) {
        contest.on_map(child, device)
      }
    } by {
      under_is_an_order(rival, anchor, child, switch, device)
      if device != switch and not contest.on_map(child, device) {
        through_a_child(contest, switch, device)
        other = contest.neighbor_toward(switch, device)
        under_is_an_order(rival, anchor, switch, other, contest.witness(switch, other))
        under_is_an_order(rival, anchor, switch, other, device)
        under_is_an_order(rival, anchor, child, other, switch)
        under_is_an_order(rival, anchor, child, other, device)
        if other != child and contest.on_rival(other, child) {
          lower_has_fewer(rival, anchor, other, child, count)
          child_is_not_above(contest, switch, other)
        }
      }
    }

    // The switch has only seen what's behind one of the child's ports.
    prove every device in 0..count {
      if contest.agree_beyond(switch, child, device) {
        device != child and map.port_between(child, device) == rival.port_between(child, switch)
      }
    } by {
      under_is_an_order(map, anchor, switch, child, device)
      under_is_an_order(rival, anchor, child, switch, device)
    }

    // So nothing tells the two apart, from either side.
    prove not contest.sees_fork(switch, child)
    prove every device in 0..count {
      if contest.agree_beyond(child, switch, device) { not contest.on_map(switch, device) }
    } by {
      wiring.far_side_is_one_way(map, child, switch, device)
    }

    prove not contest.sees_fork(child, switch)
    prove not contest.sees_between(child, switch)
  }
}

proof fn agree_on_all_below(contest: Contest, switch: Int) {
  require contest.is_pinned(), contest.is_switch(switch)

  spec (map, rival, anchor) = (contest.map, contest.rival, contest.anchor)
  spec count = contest.device_count()
  claim contest.agree_below(switch)

  decreases count_under(map, anchor, switch, count)

  prove every lower in 0..map.inventory.switch_count {
    if lower != switch and contest.on_map(switch, lower) { contest.agree_below(lower) }
  } by {
    lower_has_fewer(map, anchor, switch, lower, count)
    agree_on_all_below(contest, lower)
  }

  prove every device in 0..count {
    if device != switch and contest.on_map(switch, device) { contest.agree(switch, device) }
  } by {
    through_a_child(contest, switch, device)
    child = contest.neighbor_toward(switch, device)
    child_is_not_above(contest, switch, child)
    wiring.far_side_is_one_way(rival, switch, child, device)
    wiring.far_side_is_one_way(rival, switch, child, contest.witness(switch, child))
  }
}

// Neither of two switches on a hub can be under the other, as each has a witness under the other.
proof fn sibling_is_not_under(contest: Contest, switch: Int, sibling: Int) {
  require contest.is_pinned(), contest.is_switch(switch), contest.is_switch(sibling)
  require contest.map.are_neighbors(switch, sibling)
  require not contest.on_map(switch, sibling), not contest.on_map(sibling, switch)
  claim not contest.on_rival(switch, sibling)

  witness = contest.witness(switch, sibling)
  agree_on_all_below(contest, sibling)
  wiring.far_side_is_one_way(contest.map, switch, sibling, witness)
  under_is_an_order(contest.rival, contest.anchor, switch, sibling, witness)
}

pub proof fn agree_on_all(contest: Contest, switch: Int, device: Int) {
  require contest.is_pinned(), contest.is_switch(switch), contest.is_device(device)

  spec (map, rival, anchor) = (contest.map, contest.rival, contest.anchor)
  spec count = contest.device_count()
  claim contest.agree(switch, device)

  decreases count - count_under(map, anchor, switch, count)

  agree_on_all_below(contest, switch)
  neighbor = contest.neighbor_toward(switch, device)
  prove contest.is_pinned_at(switch, device)
  if not contest.on_map(switch, device) { prove contest.is_pinned_at(switch, neighbor) }
  if not contest.on_map(switch, device) and contest.is_switch(neighbor) {
    prove contest.is_pinned_at(neighbor, switch)
    wiring.far_side_is_one_way(map, switch, neighbor, device)
    agree_on_all_below(contest, neighbor)
    if contest.on_map(neighbor, switch) {
      lower_has_fewer(map, anchor, neighbor, switch, count)
      agree_on_all(contest, neighbor, device)
      wiring.far_side_is_one_way(rival, switch, neighbor, device)
      wiring.far_side_is_one_way(rival, switch, neighbor, anchor)
    } else {
      sibling_is_not_under(contest, switch, neighbor)
      sibling_is_not_under(contest, neighbor, switch)
      under_is_an_order(rival, anchor, switch, neighbor, device)
    }
  }
}
