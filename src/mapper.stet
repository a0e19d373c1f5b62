// All of `wiremap map` between reading the file and printing.
import ./blame
import ./branch { Branch }
import ./chart { Chart }
import ./evidence { Device }
import ./finding { Finding }
import ./network { Deaf, Network, Simulator }
import ./roster { Roster }
import ./survey
import ./tables { Tables }
import ./tester { Tester, broadcasters, can_all_be_sent }
import ./triage { GaveUp, Triage }
import ./wiring { Wiring }

pub data Request {
  checks: List<Device> = [],
  keep_going: Bool = false,
  max_frames: Size,
  max_retries: Size,
}

pub data Outcome { asked: List<Device>, findings: List<Finding>, ending: Ending }

pub type Ending =
  | mapped(chart: Chart, roster: Roster, moved: List<Device>)
  | stopped_at_conflict
  | gave_up

// Test frames go through a simulation of the real wiring, so without that, none can be sent.
pub fn run(office: Branch, take real_wiring: Wiring?, request: Request) -> Outcome {
  // If the limit allows no frame, dropping the wiring saves a tenth of a large branch's memory.
  if take real_wiring is some(real) and request.max_frames > 0 {
    return with Network = Simulator.new(real) { investigate(office, request) }
  }

  with Network = Deaf {} { investigate(office, Request { ..request, max_frames: 0 }) }
}

fn investigate(office: Branch, request: Request) -> Outcome {
  claim result.asked == broadcasters()
  claim result.asked.all_distinct(device => device) and result.asked.size <= request.max_frames

  // The checks go out first and in order, even if the run ends in a conflict.
  claim if can_all_be_sent(request.checks, request.max_frames) {
    result.asked.starts_with(request.checks)
  }

  var tester = Tester.new()
  tester.ask(tester.not_yet_asked(request.checks, request.max_frames))
  if request.keep_going {
    map_past_conflicts(office, edit tester, request)
  } else {
    map_until_conflict(office.tables, edit tester, request)
  }
}

fn map_until_conflict(tables: Tables, edit tester: Tester, request: Request) -> Outcome {
  claim if result.ending is :mapped(chart, _, _) { chart.follows_from(tables, tester.frames) }

  var findings = List<Finding>()
  ending = {
    chart = survey.run(tables, edit tester, request.max_frames, request.max_retries)
    Ending.mapped(chart, Roster.of_everyone(tables.inventory), moved: [])
  } catch reason {
    match reason {
      :contradictory(switches) => {
        found = blame.find_conflict(tables, tester.frames, switches, request.max_retries)
        findings.push(Finding.new(found, tables))
        :stopped_at_conflict
      }
      :undecided => :gave_up
    }
  }

  Outcome { asked: tester.asked, findings, ending }
}

fn map_past_conflicts(office: Branch, edit tester: Tester, request: Request) -> Outcome {
  var triage = Triage.new(office.tables, office.devices)
  ending = {
    found = triage.run(edit tester, request.max_frames, request.max_retries)
    Ending.mapped(found.chart, found.roster, triage.moved(tester.frames))
  } catch GaveUp(_) {
    :gave_up
  }

  Outcome { asked: tester.asked, findings: triage.findings, ending }
}
