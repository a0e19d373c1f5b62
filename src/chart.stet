// Turns evidence into the map that's printed.
import ./certainty { Knowledge }
import ./evidence { Device }
import ./plan
import ./solver { Retries }
import ./tables { Tables }
import ./wiring { Wiring }

pub type Chart {
  pub readonly map: Wiring,
  pub readonly is_certain: List<Bool>,      // For each position, the cable to its parent.
  pub readonly next_senders: List<Device>,  // The frames to send next, if there are any guesses.
}

// It's undecided if the search ran out of retries before it found a tree or ruled them all out.
pub type NoChart = contradictory(switches: List<Device>) | undecided

pub fn Chart.new(tables: Tables, max_retries: Size) -> Chart {
  tested claim if succeeds { result.map.explains_all(tables) }

  var retries = Retries { left: max_retries }
  map = match take solver.solve(tables, edit retries) {
    :solved(found) => found
    :contradictory(switches) => fail NoChart.contradictory(switches)
    :undecided => fail NoChart.undecided
  }

  if not map.agrees_with(tables) { panic("the map that was found disagrees with a table") }

  knowledge = Knowledge.new(map, tables)
  knowers = knowledge.known.transposed()
  doubts = knowledge.doubts(knowers)
  is_certain = doubts.certain_cables(knowledge.skeleton)
  next_senders = plan.next_senders(knowledge.skeleton, doubts.counts, knowers)
  Chart { map, is_certain, next_senders }
}
