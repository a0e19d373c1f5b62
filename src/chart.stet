// Turns evidence into the map that's printed.
import ./certainty { Knowledge }
import ./evidence { Device }
import ./frames { Frames }
import ./plan
import ./solver { Outcome, Retries }
import ./tables { Tables }
import ./wiring { Wiring }

pub type Chart {
  pub readonly map: Wiring,
  pub readonly is_certain: List<Bool>,      // For each position, the cable to its parent.
  pub readonly next_senders: List<Device>,  // The frames to send next, if there are any guesses.
}

// It's undecided if the search ran out of retries before it found a tree or ruled them all out.
pub type NoChart = contradictory(switches: List<Device>) | undecided

pub fn map_of(take outcome: Outcome) -> Wiring {
  match take outcome {
    :solved(map) => map
    :contradictory(switches) => fail NoChart.contradictory(switches)
    :undecided => fail NoChart.undecided
  }
}

// How sure a map is.
pub data Verdict { is_certain: List<Bool>, next_senders: List<Device> }

pub fn Verdict.new(knowledge: Knowledge) -> Verdict {
  knowers = knowledge.known.transposed()
  doubts = knowledge.doubts(knowers)
  Verdict {
    is_certain: doubts.certain_cables(knowledge.skeleton),
    next_senders: plan.next_senders(knowledge.skeleton, doubts.counts, knowers),
  }
}

// Every chart is made here, so none is printed without a check against all that was collected.
pub fn Chart.checked(
  take map: Wiring,
  take verdict: Verdict,
  tables: Tables,
  frames: Frames,
) -> Chart {
  tested claim result.map.explains_all(tables)

  if not (map.agrees_with(tables) and frames.agree_with(map)) {
    panic("the map that was found disagrees with a table")
  }

  Verdict { is_certain, next_senders } = take verdict
  Chart { map, is_certain, next_senders }
}

// Maps a branch from its tables alone.
pub fn Chart.new(tables: Tables, max_retries: Size) -> Chart {
  tested claim if succeeds { result.map.explains_all(tables) }

  var retries = Retries { left: max_retries }
  map = map_of(solver.solve(tables, edit retries))
  verdict = Verdict.new(Knowledge.new(map, tables))
  Chart.checked(map, verdict, tables, Frames.new())
}
