// wiremap map [FILE]
// wiremap generate
//
// Reads a branch's address tables, and prints how its switches are cabled.
import cli
import io
import system
import ./branch { Branch }
import ./chart { Chart }
import ./checks
import ./conflict
import ./evidence { Device }
import ./finding { Finding }
import ./generate { Recipe }
import ./input
import ./network { Deaf, Network, Simulator }
import ./report { Report }
import ./survey { Survey }
import ./triage { GaveUp, Placement, Triage }
import ./wiring { Wiring }

// Works out how a branch's switches are cabled, from their address tables.
type Command =
  | map(file: cli.FileOrDash?, MapOptions)  // print the map of a branch file, or of standard input
  | generate(Recipe)                        // print the file of a made-up branch

data MapOptions {
  list: Bool,                  // list the cables instead of drawing a tree
  keep_going: Bool,            // set aside the devices in each conflict, and map the rest
  check: List<Text>,           // first send a test frame from this switch or host
  max_frames: Size?,           // send at most N test frames
  max_retries: Size = 10_000,  // give up after N wrong guesses at which way a switch faces
}

Command is cli.Cli
MapOptions is cli.Cli { check as "--check NAME" }

table Exit    | code: u8 {
  done        | 0
  conflict    | 1
  bad_input   | 2
  lost_output | 3
  undecided   | 4
}

const gave_up =
  "gave up on finding a tree. Raise --max-retries, or have any one device send a broadcast"

const cut_off = "the last line has no line break, so the file may be cut off"

fn report_error(exit: Exit, message: Str) -> Exit {
  _ = io.report(exit.code, "wiremap: {system.unquoted_line(message)}")
  exit
}

fn print_with(exit: Exit, write: fn(fn([u8]) fails io.Error) fails io.Error) -> Exit {
  io.with_stdout(write) catch e {
    return report_error(:lost_output, "the output is incomplete: {e.text()}")
  }

  exit
}

fn print(text: Str, exit: Exit) -> Exit { print_with(exit, add => add(text)) }

// Without a simulated branch, there's nowhere to send frames.
fn make_chart(
  take real_wiring: Wiring?,
  edit survey: Survey,
  checked: [Device],
  options: MapOptions,
) -> Chart {
  max_frames = options.max_frames else survey.tables.inventory.device_count
  real = take real_wiring else return Chart.new(survey.tables, options.max_retries)
  with Network = Simulator.new(real) { survey.run(max_frames, options.max_retries, checked) }
}

fn MapOptions.style(self) -> report.Style {
  if @list { :list } else { :drawing }
}

fn run_triage(
  take real_wiring: Wiring?,
  edit triage: Triage,
  checked: [Device],
  options: MapOptions,
) -> Placement {
  real = take real_wiring else return with Network = Deaf {} { triage.run(0, options.max_retries) }

  max_frames = options.max_frames else real.inventory.device_count
  with Network = Simulator.new(real) { triage.run(max_frames, options.max_retries, checked) }
}

fn map_past_conflicts(
  office: Branch,
  take real_wiring: Wiring?,
  checked: [Device],
  options: MapOptions,
) -> Exit {
  var triage = Triage.new(office.tables, office.devices)
  outcome = some(run_triage(real_wiring, edit triage, checked, options)) catch GaveUp(_) { none }

  opening =
    report.frames_sent(office, triage.senders) + report.findings_text(office, triage.findings)
  has_conflict = not triage.findings.is_empty()
  found = take outcome else {
    if has_conflict and print(opening, :conflict) is :lost_output { return :lost_output }
    return report_error(:undecided, gave_up)
  }

  devices = office.devices.select(found.roster.placed)
  placed = Branch { devices, ports: office.ports, tables: found.tables, real_wiring: none }
  written = Report.new(placed, found.chart)
  print_with(if has_conflict { :conflict } else { :done }, add => {
    add(opening)
    written.write_cables(options.style(), add)
    add("\n{written.summary()}")
    add(report.closing_lines(office, found.roster.left_off, triage.moved()))
  })
}

fn run_map(file: cli.FileOrDash?, options: MapOptions) -> Exit {
  given = input.read_branch(io.reader_or_stdin(file?.path())) catch e {
    return report_error(:bad_input, "{e}")
  }

  var office = take given.office
  checked = checks.find_devices(office, options.check, options.max_frames) catch refusal {
    return report_error(:bad_input, refusal.message())
  }

  // A run that's refused gets no warning, so this comes after the last refusal.
  if given.ends_inside_a_line { io.print_error("wiremap: {cut_off}") }

  if options.max_frames == 0 { office.real_wiring = none }
  real_wiring = office.real_wiring.take()
  if options.keep_going {
    return map_past_conflicts(office, real_wiring, checked, options)
  }

  var survey = Survey.new(office.tables)
  found = make_chart(real_wiring, edit survey, checked, options) catch reason {
    return match reason {
      :contradictory(switches) => {
        entries =
          conflict.find(office.tables.inventory, survey.entries_of(switches), options.max_retries)
        findings = [Finding.new(entries, office.tables)]
        print(
          report.frames_sent(office, survey.senders) + report.findings_text(office, findings),
          :conflict,
        )
      }
      :undecided => report_error(:undecided, gave_up)
    }
  }

  written = Report.new(office, found)
  print_with(:done, add => {
    add(report.frames_sent(office, survey.senders))
    written.write_cables(options.style(), add)
    add("\n{written.summary()}")
  })
}

fn main() -> u8 {
  command = cli.read<Command>("wiremap") catch e { return cli.report(e) }
  exit = match command {
    :map(file, options) => run_map(file, options)
    :generate(recipe) => print(generate.branch_file(recipe), :done)
  }

  exit.code
}
