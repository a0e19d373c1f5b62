// Goes on past conflicts. A conflict can't show which of its entries is stale, so it sets aside
// every device that may be to blame, and the survey is resumed without the file's entries for them.
import ./chart { Chart, NoChart }
import ./conflict
import ./evidence { Conflict, Device }
import ./frames { Frames }
import ./survey { Survey }
import ./tables { Tables }

pub data Finding { conflict: Conflict, set_aside: List<Device> }

// The search ran out of retries before it found a tree or ruled them all out.
pub data GaveUp {}

pub type Triage {
  file: read Tables,
  kept: Tables,  // The file's entries, but for those of the devices that were set aside.
  frames: Frames = Frames.new(),
  pub readonly senders: List<Device> = [],
  pub readonly findings: List<Finding> = [],
}
  // No device is asked twice.
  claim @senders.all_distinct(sender => sender)

pub fn Triage.new(file: Tables) -> Triage { Triage { file, kept: file } }

// The limit on frames is for the whole run, and the retries start afresh after each conflict.
pub fn Triage.run(edit self, max_frames: Size, max_retries: Size) -> Chart {
  loop {
    match take @resume_survey(max_frames, max_retries) {
      :charted(found) => return found
      :conflicting(found) => @set_aside(found)
      :undecided => fail GaveUp {}
    }
  }
}

type Attempt = charted(Chart) | conflicting(Conflict) | undecided

fn Triage.resume_survey(edit self, max_frames: Size, max_retries: Size) -> Attempt {
  var survey = Survey.resume(@kept, @frames, @senders)
  attempt = Attempt.charted(survey.run(max_frames, max_retries)) catch reason {
    match reason {
      :contradictory(switches) =>
        :conflicting(conflict.find(@kept.inventory, survey.entries_of(switches), max_retries))
      :undecided => :undecided
    }
  }

  (@frames, @senders) = (survey.frames, survey.senders)
  attempt
}

fn Triage.is_set_aside(self, device: Device) -> Bool {
  @findings.any(finding => finding.set_aside.has(device))
}

fn Triage.set_aside(edit self, take found: Conflict) {
  // Once a device is set aside, its entries are all from its frame, even if the file had the same.
  var addresses = List<Device>()
  for entry in found.entries {
    if @file.has(entry) and not @is_set_aside(entry.device) { addresses.push_unique(entry.device) }
  }

  if addresses.is_empty() { panic("the test frames conflict with each other") }
  @kept = @kept.without(addresses)
  @findings.push(Finding { conflict: found, set_aside: addresses })
}
