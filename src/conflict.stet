// Picks out the entries that make tables contradictory.
import ./evidence { Conflict, Device, Entry, Inventory, Port }
import ./shrink { shrink }
import ./solver { Retries }
import ./tables { Census, Tables }

// The entries must be contradictory. No entry of the result can be left out, unless the retries run
// out, and then any that might be needed is kept.
pub fn find(inventory: Inventory, entries: [Entry], max_retries: Size) -> Conflict {
  census = Census.new(Tables.of(inventory, entries.list())) catch impossible {
    return within_table(entries.filter(entry => entry.switch == impossible.switch))
  }

  // The earliest entries are the last to go, and while the anchor's remain, less is guessed.
  suspects = entries.sorted_by(entry => entry.device != census.anchor)
  var retries = Retries { left: max_retries }, ran_out_of_retries = false
  needed = shrink(suspects, kept => {
    outcome = solver.solve(Tables.of(inventory, kept.list()), edit retries)

    // Having none left isn't running out, unless a search needed another.
    if outcome is :undecided { ran_out_of_retries = true }
    outcome is :contradictory(_)
  })

  Conflict { entries: needed, ran_out_of_retries }
}

// Goes through an impossible table port by port, to its own address or one that's on two ports.
fn within_table(table: [Entry]) -> Conflict {
  var ports = Map<Device, Port>()
  for _, entries in table.group_by(entry => entry.port) {
    for entry in entries {
      if entry.device == entry.switch { return Conflict { entries: [entry] } }
      port = ports.get_or_insert(entry.device, entry.port)
      if port != entry.port {
        return Conflict { entries: [Entry { ..entry, port }, entry] }
      }
    }
  }

  panic("the table is possible")
}
