// Picks out the entries that make tables contradictory.
import ./evidence { Conflict, Device, Evidence }
import ./shrink { shrink }
import ./solver { Retries }
import ./tables { Tables }

// These switches' tables must be contradictory. No entry of the result can be left out, unless the
// retries run out, and then any that might be needed is kept.
pub fn find(known: Evidence, switches: [Device], max_retries: Size) -> Conflict {
  is_involved = Set.of(switches)
  entries = known.entries.filter(entry => is_involved.has(entry.switch))
  tables = Tables.new(known.inventory, entries) catch conflict { return conflict }

  // The earliest entries are the last to go, and while the anchor's remain, less is guessed.
  anchor = tables.anchor()
  suspects = entries.sorted_by(entry => entry.device != anchor)
  var retries = Retries { left: max_retries }, undecided_count = 0
  needed = shrink(suspects, kept => {
    outcome = solver.solve(known.inventory, kept, edit retries)
    if outcome is :undecided { undecided_count += 1 }
    outcome is :contradictory(_)
  })

  Conflict { entries: needed, ran_out_of_retries: undecided_count > 0 }
}
