// wiremap map [FILE]
// wiremap generate
//
// Reads a branch's address tables, and prints how its switches are cabled.
import cli
import io
import system
import ./checks
import ./generate { Recipe }
import ./input
import ./mapper { Outcome, Request }
import ./report

// Works out how a branch's switches are cabled, from their address tables.
type Command =
  | map(file: cli.FileOrDash?, MapOptions)  // print the map of a branch file, or of standard input
  | generate(Recipe)                        // print the file of a made-up branch

data MapOptions {
  list: Bool,                  // list the cables instead of drawing a tree
  keep_going: Bool,            // set aside the devices in each conflict, and map the rest
  check: List<Text>,           // first send a test frame from this switch or host
  max_frames: Size?,           // send at most N test frames
  max_retries: Size = 10_000,  // give up after N wrong guesses at which way a switch faces
}

Command is cli.Cli
MapOptions is cli.Cli { check as "--check NAME" }

table Exit    | code: u8 {
  done        | 0
  conflict    | 1
  bad_input   | 2
  lost_output | 3
  undecided   | 4
}

const gave_up =
  "gave up on finding a tree. Raise --max-retries, or have any one device send a broadcast"

const cut_off = "the last line has no line break, so the file may be cut off"

fn report_error(exit: Exit, message: Str) -> Exit {
  _ = io.report(exit.code, "wiremap: {system.unquoted_line(message)}")
  exit
}

fn print_with(exit: Exit, write: fn(fn([u8]) fails io.Error) fails io.Error) -> Exit {
  io.with_stdout(write) catch e {
    return report_error(:lost_output, "the output is incomplete: {e.text()}")
  }

  exit
}

fn exit_for(outcome: Outcome) -> Exit {
  if outcome.ending is :gave_up { return :undecided }
  if outcome.findings.is_empty() { :done } else { :conflict }
}

fn run_map(file: cli.FileOrDash?, options: MapOptions) -> Exit {
  given = input.read_branch(io.reader_or_stdin(file?.path())) catch e {
    return report_error(:bad_input, "{e}")
  }

  var office = take given.office
  checked = checks.find_devices(office, options.check, options.max_frames) catch refusal {
    return report_error(:bad_input, refusal.message())
  }

  // A run that's refused gets no warning, so this comes after the last refusal.
  if given.ends_inside_a_line { io.print_error("wiremap: {cut_off}") }

  real_wiring = office.real_wiring.take()
  outcome = mapper.run(office, real_wiring, Request {
    checks: checked,
    keep_going: options.keep_going,
    max_frames: options.max_frames else office.tables.inventory.device_count,
    max_retries: options.max_retries,
  })

  style: report.Style = if options.list { :list } else { :drawing }
  exit = print_with(exit_for(outcome), add => report.write(office, outcome, style, add))
  if exit is :undecided { report_error(exit, gave_up) } else { exit }
}

pub fn main() -> u8 {
  command = cli.read<Command>("wiremap") catch e { return cli.report(e) }
  exit = match command {
    :map(file, options) => run_map(file, options)
    :generate(recipe) => print_with(:done, add => add(generate.branch_file(recipe)))
  }

  exit.code
}
