// wiremap map [FILE]
//
// Reads a branch's address tables, and prints how its switches are cabled.
import cli
import io
import system
import ./branch { Branch, InvalidBranch }
import ./chart { Chart, Undecided }
import ./evidence { Conflict }
import ./report { Report }

// Works out how a branch's switches are cabled, from their address tables.
type Command =
  | map(file: cli.FileOrDash?, MapOptions)  // print the map of a branch file, or of standard input

data MapOptions {
  list: Bool,                  // list the cables instead of drawing a tree
  max_retries: Size = 10_000,  // give up after N wrong guesses at which way a switch faces
}

Command is cli.Cli
MapOptions is cli.Cli

table Exit    | code: u8 {
  done        | 0
  conflict    | 1
  bad_input   | 2
  lost_output | 3
  undecided   | 4
}

fn report_error(exit: Exit, message: Str) -> Exit {
  _ = io.report(exit.code, "wiremap: {system.unquoted_line(message)}")
  exit
}

fn print(text: Str, exit: Exit) -> Exit {
  io.with_stdout(add => add(text)) catch e {
    return report_error(:lost_output, "the output is incomplete: {e.text()}")
  }

  exit
}

fn read_branch(file: cli.FileOrDash?) -> Branch {
  bytes = io.reader_or_stdin(file?.path()).read_all()
  text = bytes.utf8() else fail InvalidBranch { reason: "the file isn't UTF-8" }
  branch.parse(text)
}

fn run_map(file: cli.FileOrDash?, options: MapOptions) -> Exit {
  office = read_branch(file) catch e { return report_error(:bad_input, "{e}") }
  found = Chart.new(office.evidence, options.max_retries) catch e {
    return match e {
      Conflict(conflict) => print(report.conflict_text(office, conflict), :conflict)
      Undecided(_) => report_error(
        :undecided,
        "gave up on finding a tree. Raise --max-retries, or have any device send a broadcast and read the tables again",
      )
    }
  }

  written = Report.new(office, found)
  cables = if options.list { written.cable_list() } else { written.drawing() }
  print("{cables}\n{written.summary()}", :done)
}

fn main() -> u8 {
  command = cli.read<Command>("wiremap") catch e { return cli.report(e) }
  exit = match command {
    :map(file, options) => run_map(file, options)
  }

  exit.code
}
