// All of `wiremap map` between reading the file and printing.
import ./blame
import ./branch { Branch }
import ./chart { Chart }
import ./evidence { Device }
import ./finding { Finding }
import ./network { Deaf, Network, Simulator }
import ./roster { Roster }
import ./survey
import ./tables { Tables }
import ./tester { Tester }
import ./triage { GaveUp, Triage }
import ./wiring { Wiring }

pub data Request {
  checks: List<Device> = [],
  keep_going: Bool = false,
  max_frames: Size,
  max_retries: Size,
}

pub data Outcome { asked: List<Device>, findings: List<Finding> = [], ending: Ending }

pub type Ending =
  | mapped(chart: Chart, roster: Roster, moved: List<Device>)
  | stopped_at_conflict
  | gave_up

// Test frames go through a simulation of the real wiring, so without that, none can be sent.
pub fn run(office: Branch, take real_wiring: Wiring?, request: Request) -> Outcome {
  match take real_wiring {
    some(real) => with Network = Simulator.new(real) { investigate(office, request) }
    none => with Network = Deaf {} { investigate(office, Request { ..request, max_frames: 0 }) }
  }
}

fn investigate(office: Branch, request: Request) -> Outcome {
  if request.keep_going {
    map_past_conflicts(office, request)
  } else {
    map_until_conflict(office.tables, request)
  }
}

fn map_until_conflict(tables: Tables, request: Request) -> Outcome {
  var tester = Tester.new()
  chart = survey.run(
    tables,
    edit tester,
    request.max_frames,
    request.max_retries,
    request.checks,
  ) catch reason {
    :contradictory(switches) = reason else return Outcome { asked: tester.asked, ending: :gave_up }
    found = blame.find_conflict(tables, tester.frames, switches, request.max_retries)
    findings = [Finding.new(found, tables)]
    return Outcome { asked: tester.asked, findings, ending: :stopped_at_conflict }
  }

  ending = Ending.mapped(chart, Roster.of_everyone(tables.inventory), moved: [])
  Outcome { asked: tester.asked, ending }
}

fn map_past_conflicts(office: Branch, request: Request) -> Outcome {
  var triage = Triage.new(office.tables, office.devices)
  found = triage.run(request.max_frames, request.max_retries, request.checks) catch GaveUp(_) {
    return Outcome { asked: triage.tester.asked, findings: triage.findings, ending: :gave_up }
  }

  ending = Ending.mapped(found.chart, found.roster, triage.moved())
  Outcome { asked: triage.tester.asked, findings: triage.findings, ending }
}
