// What it means for a switch to know where a device is, and proofs of the rules by which it learns.
// None of this runs.
import ./tables { Run, Tables }
import ./wiring { Wiring }

pub spec fn fits(tree: Wiring, tables: Tables) -> Bool {
  tree.inventory == tables.inventory and tree.explains_all(tables)
}

// Every tree that agrees with the tables has the device behind the same named port of the switch,
// or it's the switch itself. This says nothing if the map doesn't agree with them.
pub spec fn knows(map: Wiring, tables: Tables, switch: Int, device: Int) -> Bool {
  opaque
  spec count = map.inventory.device_count
  claim if result { 0 <= switch < count and 0 <= device < count }
  claim if 0 <= switch < count
      and 0 <= device < count
      and (switch == device or not fits(map, tables)) {
    result
  }

  claim if result and fits(map, tables) and switch != device {
    map.port_between(switch, device) is not none
  }

  0 <= switch < map.inventory.device_count
    and 0 <= device < map.inventory.device_count
    and if fits(map, tables) and switch != device {
      map.port_between(switch, device) is not none and every rival: Wiring {
        if fits(rival, tables) {
          rival.port_between(switch, device) == map.port_between(switch, device)
        }
      }
    }
}

// The switch is at one of the ends of the cable above a position, or is on a hub that is.
spec fn is_on_cable(map: Wiring, switch: Int, cable: Int) -> Bool {
  require 0 <= cable < map.places.size

  [cable, map.places[cable].parent].any(end => {
    end == switch or (map.is_attached(end, switch) and map.is_hub_at(end))
  })
}

// Each switch on a certain cable knows where every device is. So every tree that agrees with the
// tables has the same devices on that cable or its hub, in the same ports.
pub spec fn force_the_marks(map: Wiring, tables: Tables, is_certain: [Bool]) -> Bool {
  is_certain.size == map.places.size and every cable in 1..is_certain.size {
    every switch in 0..map.inventory.switch_count {
      if is_certain[cable] and is_on_cable(map, map.positions[switch], cable) {
        every device in 0..map.inventory.device_count { knows(map, tables, switch, device) }
      }
    }
  }
}

pub proof fn by_entry(map: Wiring, tables: Tables, switch: Int, run: Run, device: u32) {
  require 0 <= switch < tables.inventory.switch_count, device < map.inventory.device_count
  require map.inventory == tables.inventory
  require tables.listed_runs(switch).has(run), tables.listed_devices(run).has(device)
  claim knows(map, tables, switch, device)
  claim if fits(map, tables) { map.port_between(switch, device) == run.port }
}

// If a switch knows another and a device beyond it, the other has them both in one direction. So
// once it knows either, it knows both.
pub proof fn by_teaching(map: Wiring, tables: Tables, pupil: Int, teacher: Int, device: Int) {
  require pupil != teacher, knows(map, tables, teacher, pupil), knows(map, tables, teacher, device)
  require if fits(map, tables) {
    map.port_between(teacher, device) != map.port_between(teacher, pupil)
  }

  claim knows(map, tables, pupil, teacher) == knows(map, tables, pupil, device)

  prove every rival: Wiring {
    if fits(map, tables) and fits(rival, tables) {
      rival.port_between(pupil, device) == rival.port_between(pupil, teacher)
    }
  } by {
    wiring.far_side_is_one_way(rival, pupil, teacher, device)
  }
}

// If the target lies between two devices that the viewer has on one port, it's on that port too.
pub proof fn by_locating(map: Wiring, tables: Tables, viewer: Int, target: Int, a: Int, b: Int) {
  require knows(map, tables, viewer, a), knows(map, tables, target, a)
  require knows(map, tables, viewer, b), knows(map, tables, target, b)
  require if fits(map, tables) {
    map.port_between(viewer, a) == map.port_between(viewer, b)
      and map.port_between(target, a) != map.port_between(target, b)
  }

  claim knows(map, tables, viewer, target)

  if viewer != target and fits(map, tables) {
    prove every tree: Wiring {
      if fits(tree, tables) {
        tree.port_between(viewer, target) == map.port_between(viewer, a)
      }
    } by {
      wiring.far_side_is_one_way(tree, viewer, target, a)
      wiring.far_side_is_one_way(tree, viewer, target, b)
    }
  }
}
