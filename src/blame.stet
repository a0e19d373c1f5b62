// Finds who's to blame when no tree agrees with the file's tables and the test frames.
import ./anchoring { Anchored }
import ./conflict
import ./evidence { Conflict, Device, Entry }
import ./frames { Frames }
import ./layout { Layout }
import ./suspects { Suspects }
import ./tables { Census, Tables }

// Returns the switches that the solver would blame, given every entry. A digest won't do for that,
// since what it derives from a stale entry may be false.
pub fn find_culprits(file: Tables, frames: Frames) -> List<Device> {
  proved require frames.any_heard()

  clash = frames.contradicted(file).first()?.switch
  census = Census.new(file) catch impossible {
    return [min(impossible.switch, clash else impossible.switch)]
  }

  if clash is some(switch) { return [switch] }
  Anchored { tables, stances } = Anchored.new(file, census, frames)
  order = layout.likely_order(stances, tables.inventory.switches())
  _ = Layout.new(tables, stances, order) catch stuck { return stuck.switches }
  panic("entries that imply a contradiction are contradictory")
}

// Narrows the culprits down to a few switches.
pub fn find_suspects(file: Tables, frames: Frames, culprits: [Device]) -> Suspects {
  proved require frames.any_heard()

  var switches = culprits.list()
  if switches.size > 1 {
    census = Census.new(file) catch _ { panic("an impossible table is blamed by itself") }
    Anchored { tables, stances } = Anchored.new(file, census, frames)
    switches = layout.narrow(tables, stances, switches)

    // With the key entries alone, that took every switch on the way from one suspect to another.
    whole_tables = Tables.of(file.inventory, entries_of(file, frames, switches))
    switches = layout.narrow(whole_tables, stances, switches)
  }

  heard = frames.entries_of(switch => switches.has(switch))
  from_file = file.entries_of(switch => switches.has(switch))
  Suspects.new(switches, heard, from_file)
}

// Narrows all of the culprits' entries down to one conflict.
pub fn find_conflict(
  file: Tables,
  frames: Frames,
  culprits: [Device],
  max_retries: Size,
) -> Conflict {
  conflict.find(file.inventory, entries_of(file, frames, culprits), max_retries)
}

// Returns all that these switches are known to have learned, in the order that it was collected.
pub fn entries_of(file: Tables, frames: Frames, switches: [Device]) -> List<Entry> {
  is_wanted = Set.of(switches)
  var entries = file.entries_of(switch => is_wanted.has(switch))
  is_sender = Set.of(frames.senders)
  collected = Set.of(entries.filter(entry => is_sender.has(entry.device)))
  for entry in frames.entries_of(switch => is_wanted.has(switch)) {
    if not collected.has(entry) { entries.push(entry) }
  }

  entries
}
