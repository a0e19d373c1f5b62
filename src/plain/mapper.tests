// The plain version of `wiremap map`. The real one has to give the same output and exit code,
// except with `--keep-going` on a branch that src/triage.stet calls large. There it may pick other
// conflicts once a frame has been heard, and all that follows from them may differ too.
//
// This folder is the mapper as it was before it was tuned. It starts each round from nothing, and
// shares no code with the real one. To change what the program does, change this first.
import ./branch { Branch }
import ./chart { Chart }
import ./conflict
import ./evidence { Device }
import ./network { Network, Simulator }
import ./report { Report }
import ./survey { Survey }
import ./triage

pub data Options {
  list: Bool,
  max_frames: Size?,
  max_retries: Size,
  keep_going: Bool = false,
  check: List<Text> = [],
}

// `problem` is how the message on standard error begins, after any warning that the file is cut
// off.
pub data Answer { exit_code: u8, output: Text = "", problem: Text = "", has_warning: Bool = false }

fn refusal(problem: Str) -> Answer { Answer { exit_code: 2, problem } }

pub fn map(file: [u8], options: Options) -> Answer {
  found = answer(file, options)
  Answer { ..found, has_warning: found.exit_code != 2 and not file.ends_with("\n") }
}

fn answer(file: [u8], options: Options) -> Answer {
  text = file.utf8() else return Answer { exit_code: 2, problem: "the file isn't UTF-8" }
  office = branch.parse(text) catch e { return Answer { exit_code: 2, problem: "{e}" } }
  var checks = List<Device>()
  for name in options.check {
    device = office.devices.find(name) else return refusal("can't check {name}")
    checks.push_unique(device)
  }

  if checks.size > 0 and office.real_wiring is none { return refusal("--check needs cable lines") }
  if options.max_frames is some(limit) and checks.size > limit {
    return refusal("--check needs {checks.size} test frame")
  }

  if options.keep_going { return triage.map(office, checks, options) }
  var survey = Survey.new(office.evidence)
  found = make_chart(office, edit survey, checks, options) catch reason {
    :contradictory(switches) = reason else return Answer { exit_code: 4, problem: "gave up" }
    entries = conflict.find(survey.known, switches, options.max_retries)
    output = report.frames_sent(office, survey.senders) + report.conflict_text(office, entries)
    return Answer { exit_code: 1, output }
  }

  written = Report.new(office, found)
  cables = if options.list { written.cable_list() } else { written.drawing() }
  output = "{report.frames_sent(office, survey.senders)}{cables}\n{written.summary()}"
  Answer { exit_code: 0, output }
}

fn make_chart(office: Branch, edit survey: Survey, checks: [Device], options: Options) -> Chart {
  real = office.real_wiring else return Chart.new(survey.known, options.max_retries)
  max_frames = options.max_frames else office.evidence.inventory.device_count
  with Network = Simulator.new(real, office.evidence.entries) {
    survey.run(max_frames, options.max_retries, checks)
  }
}
