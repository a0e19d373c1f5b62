// Turns evidence into the map that's printed.
import ./audit { Audit, explains, has_anchor }
import ./certainty { Knowledge }
import ./doubts { Doubts }
import ./evidence { Device }
import ./frames { Frames }
import ./plan
import ./rules
import ./solver { Outcome }
import ./tables { Tables }
import ./wiring { Wiring }

pub type Chart {
  pub readonly map: Wiring,
  pub readonly is_certain: List<Bool>,      // For each position, the cable to its parent.
  pub readonly next_senders: List<Device>,  // The frames to send next, if there are any guesses.
}

// The map agrees with every entry, and each mark has passed the audit. If no frame was heard, each
// certain cable is forced. If every cable is certain and the switches have an address in common, as
// they do after a frame, no other tree agrees with the entries.
pub spec fn Chart.follows_from(self, tables: Tables, frames: Frames) -> Bool {
  explains(@map, tables, frames)
    and @is_certain.size == @map.places.size
    and Audit { map: @map, is_certain: @is_certain, tables, frames }.backs_every_mark()
    and (not frames.senders.is_empty() or rules.force_the_marks(@map, tables, @is_certain))
    and if has_anchor(tables, frames) and not @is_certain[1..].has(false) {
      every rival: Wiring {
        if explains(rival, tables, frames) { @map.has_same_ports(rival) }
      }
    }
}

// It's undecided if the search ran out of retries before it found a tree or ruled them all out.
pub type NoChart = contradictory(switches: List<Device>) | undecided

pub fn map_of(take outcome: Outcome) -> Wiring {
  match take outcome {
    :solved(map) => map
    :contradictory(switches) => fail NoChart.contradictory(switches)
    :undecided => fail NoChart.undecided
  }
}

// How sure a map is.
pub data Verdict {
  doubts: List<u32>,  // For each device, how many switches don't know it.
  is_certain: List<Bool>,
  next_senders: List<Device>,
}

pub fn Verdict.new(knowledge: Knowledge, has_heard_a_frame: Bool) -> Verdict {
  claim rules.force_the_marks(knowledge.skeleton.map, knowledge.skeleton.tables, result.is_certain)

  knowers = knowledge.known.transposed()
  var doubts = Doubts.new(knowledge, knowers)
  is_certain = doubts.certain_cables(knowledge.skeleton)
  next_senders = plan.next_senders(knowledge.skeleton, doubts.counts, knowers, has_heard_a_frame)
  Verdict { doubts: take doubts.counts, is_certain, next_senders }
}

// For a map of which every switch is known to know every device.
pub fn Verdict.settled(map: Wiring) -> Verdict {
  Verdict { doubts: [], is_certain: List.filled(map.places.size, true), next_senders: [] }
}

// Every chart is made here, so no map or mark is printed without a check against all that was
// collected.
pub fn Chart.checked(
  take map: Wiring,
  take verdict: Verdict,
  tables: Tables,
  frames: Frames,
) -> Chart {
  proved require if frames.senders.is_empty() {
    rules.force_the_marks(map, tables, verdict.is_certain)
  }

  claim result.follows_from(tables, frames)

  if not (map.agrees_with(tables) and frames.agree_with(map)) {
    panic("the map that was found disagrees with a table")
  }

  Verdict { is_certain, next_senders, .. } = take verdict
  marks = Audit { map, is_certain, tables, frames }
  if not marks.passes() { panic("a cable that was marked certain isn't forced") }
  proof audit.no_other_tree_agrees(marks)
  Chart { map, is_certain, next_senders }
}
