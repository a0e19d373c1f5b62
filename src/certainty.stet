// Works out which parts of a map the entries force.
//
// A switch *knows* a device if every tree that agrees with the entries has the device behind the
// same port. It knows what's in its table, and it can learn more by comparing what it knows with
// what another switch does. The map is one of those trees, so it gives the port, and all that's
// kept is one bit for each switch and position.
import ./bits { Bits, Span }
import ./evidence { Entry }
import ./wiring { Wiring }

pub type Knowledge {
  map: read Wiring,
  known: List<Bits>,  // For each switch's position, the positions that it knows, with its own.
}

// A run of positions, which wraps around from the last to the first if `to` is less than `from`.
// All that's behind one port is an arc, and so is all that isn't.
data Arc { from: Size, to: Size }

fn Arc.opposite(self) -> Arc { Arc { from: @to, to: @from } }

// A switch as another one sees it. What's beyond it is itself, and all that's behind its ports that
// face away from the other.
data Facing { at: Size, beyond: Arc }

// The map must agree with the entries.
pub fn Knowledge.new(map: Wiring, entries: [Entry]) -> Knowledge {
  switches = map.positions[..map.inventory.switch_count].map(at => Size(at)).sorted()
  var known = List.filled(map.places.size, Bits.new(0))
  for at in switches {
    known[at] = Bits.new(map.places.size)
    known[at].add(at)
  }

  for entry in entries {
    known[map.positions[entry.switch]].add(map.positions[entry.device])
  }

  var knowledge = Knowledge { map, known }
  while knowledge.compare_all(switches) {}
  knowledge
}

// Compares each pair of switches, and returns true if any of them learned something.
fn Knowledge.compare_all(edit self, switches: [Size]) -> Bool {
  var has_learned = false
  for index, first in reverse switches {
    own = @subtree(first)
    var child = first + 1
    for second in switches[index + 1..] {
      var beyond_first = own
      if second < own.to {
        child = @child_toward(second, first_child: child)
        beyond_first = @subtree(child).opposite()
      }

      a = Facing { at: first, beyond: beyond_first }
      if @compare(a, Facing { at: second, beyond: @subtree(second) }) { has_learned = true }
    }
  }

  has_learned
}

fn Knowledge.compare(edit self, a: Facing, b: Facing) -> Bool {
  has_located = @locate(a, b) | @locate(b, a)
  if not (@knows(a.at, b.at) and @knows(b.at, a.at)) { return has_located }

  // All that one switch knows to be beyond it is behind the other's port that faces it.
  has_located | @learn_from(a.at, b) | @learn_from(b.at, a)
}

// Has the viewer learn where the target is, if that's forced, and returns true if it's new.
fn Knowledge.locate(edit self, viewer: Facing, target: Facing) -> Bool {
  if @knows(viewer.at, target.at) { return false }
  device = @first_shared(viewer.at, target.at, target.beyond) else return false

  // The target is in the same direction as that device if it's known to lie between the device and
  // either the viewer, or another device that the viewer has on the same port.
  if not @knows(target.at, viewer.at) {
    behind = @behind_port(target.at, toward: device)
    others = [
      Arc { from: behind.to, to: viewer.beyond.from },
      Arc { from: viewer.beyond.to, to: behind.from },
    ]

    if others.all(arc => @first_shared(viewer.at, target.at, arc) is none) { return false }
  }

  @known[viewer.at].add(target.at)
  true
}

fn Knowledge.first_shared(self, a: Size, b: Size, arc: Arc) -> Size? {
  (head, tail) = @spans(arc)
  @known[a].first_shared(@known[b], head) else @known[a].first_shared(@known[b], tail)
}

fn Knowledge.learn_from(edit self, learner: Size, teacher: Facing) -> Bool {
  (head, tail) = @spans(teacher.beyond)
  @known.edit_two(learner, teacher.at, (edit learned, edit taught) => {
    learned.add_span_of(taught, head) | learned.add_span_of(taught, tail)
  })
}

fn Knowledge.spans(self, arc: Arc) -> (Span, Span) {
  if arc.from <= arc.to {
    return (Span { from: arc.from, to: arc.to }, Span { from: 0, to: 0 })
  }

  (Span { from: 0, to: arc.to }, Span { from: arc.from, to: @map.places.size })
}

fn Knowledge.subtree(self, at: Size) -> Arc { Arc { from: at, to: @map.places[at].end } }

fn Knowledge.behind_port(self, switch: Size, toward: Size) -> Arc {
  own = @subtree(switch)
  if not own.from < toward < own.to { return own.opposite() }
  @subtree(@child_toward(toward, first_child: switch + 1))
}

// Looks along a row of siblings for the one whose subtree has the position.
fn Knowledge.child_toward(self, at: Size, first_child: Size) -> Size {
  var child = first_child
  while @map.places[child].end <= at { child = @map.places[child].end }
  child
}

pub fn Knowledge.knows(self, switch: Size, at: Size) -> Bool { @known[switch].has(at) }

// Returns, for each position, whether the cable to its parent is certain.
//
// A cable is certain if the switches at its ends know every device, and a hub's cables are if all
// the switches on that hub do. Each other device is then known to be behind one of their other
// ports, so it can't be in between or on the hub.
pub fn Knowledge.certain_cables(self) -> List<Bool> {
  map = @map
  var is_settled = List.filled_by(map.places.size, at => {
    not map.is_switch_at(at) or @known[at].count() == map.inventory.device_count
  })

  for at in 1..map.places.size {
    parent = map.places[at].parent
    if map.is_hub_at(at) and not is_settled[parent] { is_settled[at] = false }
    if map.is_hub_at(parent) and not is_settled[at] { is_settled[parent] = false }
  }

  List.filled_by(map.places.size, at => is_settled[at] and is_settled[map.places[at].parent])
}
