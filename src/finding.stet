// A conflict as it's reported, with where each of its entries came from.
import ./evidence { Conflict, Device, Entry }
import ./tables { Tables }

pub data Finding {
  conflict: Conflict,
  from_file: List<Entry>,        // The conflict's other entries were learned from test frames.
  set_aside: List<Device> = [],  // This is empty if the conflict ended the run.
}

// An entry that the file and a frame both give counts as the file's, until one of the run's earlier
// findings has set its address aside.
pub fn Finding.new(take conflict: Conflict, file: Tables, earlier: [Finding] = []) -> Finding {
  from_file = conflict.entries.filter(entry => {
    file.has(entry) and not earlier.any(finding => finding.set_aside.has(entry.device))
  })

  Finding { conflict, from_file }
}
