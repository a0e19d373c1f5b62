// The warning for a file that ends inside a line.
import random
import server/scenarios { CommandResult, run_command, write_file }
import ../input { batch_size }
import ../samples
import ./tool { run_tool, warning, with_tool }

with scenarios

test "a map of a file that ends inside a line comes with a warning" {
  expected = """
    certain  sw 1 -- atm
    certain  sw 2 -- till-1

    1 switch, 2 hosts and 0 hubs, with 2 certain cables and 0 guesses.
    """
  expect run_tool("map --list", "table sw 1 atm\ntable sw 2 till-1")
    == CommandResult { stdout: "{expected}\n", stderr: warning }
}

test "a conflict in a file that ends inside a line comes with a warning" {
  expected = """
    No tree of cables agrees with all of these entries:
      table sw 1 till-1
      table sw 2 till-1
    """
  with_tool(() => {
    write_file("branch.txt", "table sw 1 till-1\r\ntable sw 2 till-1")
    expect run_command("map branch.txt")
      == CommandResult { exit_code: 1, stdout: "{expected}\n", stderr: warning }
  })
}

test "a file that ends inside a comment gets the warning too" {
  input = """
    table sw 1 atm
    table sw 2 till
    cable sw 1 atm
    cable sw 3 till
    # the end
    """
  expected = """
    certain  sw 1 -- atm
    certain  sw 2 -- till

    1 switch, 2 hosts and 0 hubs, with 2 certain cables and 0 guesses.
    """
  expect run_tool("map --list --keep-going", input)
    == CommandResult { stdout: "{expected}\n", stderr: warning }
}

// The answer is that of the same text with a line break, and the warning is all that's added.
fn expect_warning_if_cut(command: Str, file: Str) {
  whole = run_command(command, input: "{file}\n")
  expect not whole.stderr.contains("cut off")
  is_warned = not file.ends_with("\n") and whole.exit_code != 2
  expect run_command(command, input: file) == CommandResult {
    ..whole,
    stderr: if is_warned { warning + whole.stderr } else { whole.stderr },
  }
}

test "wherever a file is cut, only the warning tells" (seed: u32, keep_going: Bool) {
  var rng = random.new(seed)
  file = samples.branch_file(seed, max_switches: 4, moved_count: 1)
  options = ["", " --max-retries 0", " --check sw0", " --check nobody"][rng.below(4)]
  command = if keep_going { "map --keep-going{options}" } else { "map{options}" }
  with_tool(() => {
    for text in [file, file.lines().filter(line => not line.starts_with("cable")).join("\r\n")] {
      expect_warning_if_cut(command, text)
      for _ in 0..3 { expect_warning_if_cut(command, text[..rng.below(text.size)]) }
    }
  })
}

test "the warning doesn't depend on what the last line holds" {
  last = each("", " ", "\t", "\r", "\u{c}", "#", "# note", "host é", "table sw 2", "oops")
  with_tool(() => expect_warning_if_cut("map", "table sw 1 atm\n{last}"))
}

test "the warning doesn't depend on where a batch ends" {
  line = "table sw 1 atm\n"
  size = batch_size * each(1, 2) + each(-1, 0, 1)
  file = line + "#".repeat(size - line.size - 1) + each("\n", "#")
  with_tool(() => expect_warning_if_cut("map", file))
}
