// Picks out the entries that make tables contradictory.
import ./evidence { Conflict, Evidence }
import ./shrink { shrink }
import ./solver { Retries }
import ./tables { Tables }

// The evidence must be contradictory. No entry of the result can be left out, unless the retries
// run out, and then any that might be needed is kept.
pub fn find(known: Evidence, max_retries: Size) -> Conflict {
  tables = Tables.new(known.inventory, known.entries) catch conflict { return conflict }

  // The earliest entries are the last to go, and while the anchor's remain, nothing is guessed.
  anchor = tables.anchor()
  suspects = known.entries.filter(entry => entry.device == anchor)
    + known.entries.filter(entry => entry.device != anchor)
  var retries = Retries { left: max_retries }
  needed =
    shrink(suspects, kept => solver.solve(known.inventory, kept, edit retries) is :contradictory)
  Conflict { entries: needed }
}
