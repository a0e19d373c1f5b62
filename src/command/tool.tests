// Runs the real main on a simulated machine, and has the samples that this folder's tests share.
import server/scenarios { CommandResult, run_command }
import ../main

pub const tables = """
  table core 1 server
  table core 10 till-1 till-2
  table core 2 atm-1 atm-2
  table counter 24 server
  table counter 1 till-1
  table counter 2 till-2
  """

// The printer is really on a hub, between the two switches.
pub const cables = """
  hub riser cupboard
  cable core 1 server
  cable core 2 cupboard
  cable cupboard atm-1
  cable cupboard atm-2
  cable core 10 riser
  cable riser printer
  cable riser counter 24
  cable counter 1 till-1
  cable counter 2 till-2
  table core 10 printer
  """

// Each of a, b and c is between the other two, but they lack the anchor, so that takes a search.
pub const needs_retries = "table a 1 b\ntable a 2 c\ntable b 1 a\ntable b 2 c\n"
  + "table c 1 a\ntable c 2 b\ntable d 1 x\ntable e 1 x\ntable f 1 x\ntable g 1 x"

pub const warning = "wiremap: the last line has no line break, so the file may be cut off\n"

// The machine has `tables` in a file called `in`.
pub fn with_tool(scene: fn()) {
  scenarios.run(main.main, autostart: false, files: [("in", "{tables}\n")], scene)
}

// Runs one command on a machine of its own.
pub fn run_tool(command: Str, input: Str = "") -> CommandResult {
  var result = CommandResult {}
  with_tool(() => result = run_command(command, input: input))
  result
}

// A line break is added to both texts, since a multi-line string doesn't end with one.
pub fn expect_output(command: Str, input: Str, output: Str, exit_code: Int = 0) {
  expect run_tool(command, "{input}\n") == CommandResult { exit_code, stdout: "{output}\n" }
}

pub fn expect_refusal(command: Str, input: Str, message: Str) {
  expect run_tool(command, input) == CommandResult { exit_code: 2, stderr: "wiremap: {message}\n" }
}

pub fn check_options(names: [Text]) -> Text { names.map(name => " --check {name}").join("") }
