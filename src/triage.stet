// Goes on past conflicts. A conflict can't show which of its entries is stale, so it sets aside
// every device that may be to blame, and the survey is resumed without the file's entries for them.
import ./blame
import ./chart { Chart, NoChart }
import ./evidence { Conflict, Device, Inventory }
import ./finding { Finding }
import ./frames { Frames }
import ./name_order
import ./names { Names }
import ./roster { Roster }
import ./survey
import ./suspects { Suspects }
import ./tables { Tables }
import ./tester { Tester, broadcasters }

// The branch without the hosts that were left off, and its map.
pub data Placement { roster: Roster, tables: Tables, frames: Frames, chart: Chart }

// The search ran out of retries before it found a tree or ruled them all out.
pub data GaveUp {}

pub type Triage {
  file: read Tables,
  names: read Names,
  kept: Tables,  // The file's entries, but for those of the devices that were set aside.
  is_large: Bool,
  pub readonly findings: List<Finding> = [],
}
  // No device is set aside twice.
  claim every later in 0..@findings.size {
    every earlier in 0..later {
      every device in @findings[later].set_aside { not @findings[earlier].set_aside.has(device) }
    }
  }

// A branch that has room for more entries than this is large. Narrowing each conflict down from all
// of them would be slow, so once a frame has been heard, that's done a few switches at a time.
const max_small_entries = 4096

pub fn Triage.new(file: Tables, names: Names) -> Triage {
  Inventory { switch_count, device_count } = file.inventory
  Triage { file, names, kept: file, is_large: switch_count * device_count > max_small_entries }
}

// The limit on frames is for the whole run, and the retries start afresh after each conflict.
// Devices that were set aside, and that no doubt calls for, are asked last, in order of name.
pub fn Triage.run(
  edit self,
  edit tester: Tester,
  max_frames: Size,
  max_retries: Size,
) -> Placement {
  claim if succeeds { result.chart.follows_from(result.tables, result.frames) }
  claim if succeeds { result.roster.is_right_for(@kept, tester.frames) }
  claim if succeeds {
    result.chart.map.inventory.device_count == result.roster.placed.size
  }

  claim tester.asked.size <= max(max_frames, (old tester.asked).size)
  claim tester.asked == old tester.asked + broadcasters()
  claim tester.frames.has_kept(old tester.frames)

  // Only the limit keeps a device that was set aside from being asked for a frame.
  claim if succeeds and tester.asked.size < max_frames {
    every finding in @findings {
      every device in finding.set_aside { tester.asked.has(device) }
    }
  }

  loop {
    invariant tester.asked == old tester.asked + broadcasters()

    match take @resume_survey(edit tester, max_frames, max_retries) {
      :charted(found) => {
        // Dropping a device's entries may have hidden another conflict, which its frame will show.
        round = tester.not_yet_asked(@all_set_aside(), max_frames)
        if round.is_empty() { return @place(found, tester.frames, max_retries) }
        tester.ask(round)
      }
      :conflicting(found) => {
        addresses = @set_aside(found)
        @kept = @kept.without(addresses)
      }
      :suspected(suspects) => @clear(suspects, max_retries)
      :undecided => fail GaveUp {}
    }
  }
}

type Attempt = charted(Chart) | conflicting(Conflict) | suspected(Suspects) | undecided

fn Triage.resume_survey(self, edit tester: Tester, max_frames: Size, max_retries: Size) -> Attempt {
  claim if result is :charted(found) { found.follows_from(@kept, tester.frames) }
  claim tester.asked.size <= max(max_frames, (old tester.asked).size)
  claim tester.asked == old tester.asked + broadcasters()
  claim tester.frames.has_kept(old tester.frames)

  Attempt.charted(survey.run(@kept, edit tester, max_frames, max_retries)) catch reason {
    match reason {
      :contradictory(switches) if @is_large and tester.frames.any_heard() =>
        :suspected(blame.find_suspects(@kept, tester.frames, switches))
      :contradictory(switches) =>
        :conflicting(blame.find_conflict(@kept, tester.frames, switches, max_retries))
      :undecided => :undecided
    }
  }
}

// Returns the devices that were set aside, in order of name.
fn Triage.all_set_aside(self) -> List<Device> {
  claim every finding in @findings {
    every device in finding.set_aside { result.has(device) }
  }

  name_order.sorted(@names, @findings.flat_map(finding => finding.set_aside))
}

// Sets devices aside until these switches have no conflict left.
fn Triage.clear(edit self, take suspects: Suspects, max_retries: Size) {
  var dropped = List<Device>()
  while suspects.find_conflict(max_retries) is some(found) {
    addresses = @set_aside(found)
    suspects.drop(addresses)
    dropped.extend(addresses)
  }

  if dropped.is_empty() { panic("the suspects have a conflict") }
  @kept = @kept.without(dropped)
}

// Records the conflict, and returns the addresses whose entries have to be dropped.
fn Triage.set_aside(edit self, take found: Conflict) -> List<Device> {
  var finding = Finding.new(found, @file, @findings), addresses = List<Device>()
  for entry in finding.from_file { addresses.push_unique(entry.device) }
  if addresses.is_empty() { panic("the test frames conflict with each other") }

  finding.set_aside = addresses
  @findings.push(finding)
  addresses
}

// Testing has ended, with this chart of every device.
fn Triage.place(self, take whole: Chart, frames: Frames, max_retries: Size) -> Placement {
  proved require whole.follows_from(@kept, frames)
  claim result.chart.follows_from(result.tables, result.frames)
  claim result.roster.is_right_for(@kept, frames)
  claim result.chart.map.inventory.device_count == result.roster.placed.size
  claim broadcasters().is_empty()

  devices = Roster.new(@kept, frames)
  if devices.left_off.is_empty() {
    return Placement { roster: devices, tables: @kept, frames: frames, chart: whole }
  }

  (tables, placed_frames) = devices.renumber(@kept, frames)
  var tester = Tester.new(placed_frames)
  found = survey.run(tables, edit tester, 0, max_retries) catch _ {
    panic("hosts with no entry have no say in the search")
  }

  Placement { roster: devices, tables, frames: tester.frames, chart: found }
}

// Returns the senders that some switch learned on another port than one that the file gives. The
// run has to have found a map, and then they've all been set aside.
pub fn Triage.moved(self, frames: Frames) -> List<Device> {
  if @findings.is_empty() { return [] }
  Set.of(frames.contradicted(@file).map(entry => entry.device)).keys()
}
