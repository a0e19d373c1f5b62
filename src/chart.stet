// Turns evidence into the map that's printed.
import ./certainty { Knowledge }
import ./conflict
import ./evidence { Evidence }
import ./solver { Retries }
import ./wiring { Wiring }

// `is_certain` is about the cable from each position to its parent.
pub type Chart { pub readonly map: Wiring, pub readonly is_certain: List<Bool> }

// The search ran out of retries before it found a tree or ruled them all out.
pub data Undecided {}

// Fails with a Conflict if no tree agrees with the evidence.
pub fn Chart.new(known: Evidence, max_retries: Size) -> Chart {
  claim if succeeds {
    every entry in known.entries { result.map.explains(entry) }
  }

  var retries = Retries { left: max_retries }
  map = match take solver.solve(known.inventory, known.entries, edit retries) {
    :solved(found) => found
    :contradictory => fail conflict.find(known, max_retries)
    :undecided => fail Undecided {}
  }

  if not map.agrees_with(known.entries.sorted_by(entry => entry.switch)) {
    panic("the map that was found disagrees with a table")
  }

  is_certain = Knowledge.new(map, known.entries).certain_cables()
  Chart { map, is_certain }
}
