// Worked examples of --check, and the checks that are refused.
import server/scenarios { CommandResult }
import ./tool { cables, expect_output, expect_refusal, run_tool, tables }

with scenarios

const tills = """
  table sw 1 atm
  table sw 2 till-1
  table sw 3 till-2
  cable sw 1 atm
  cable sw 2 till-1
  cable sw 3 till-2
  """

const swapped_tills = """
  table sw 1 atm
  table sw 2 till-1
  table sw 3 till-2
  cable sw 1 atm
  cable sw 2 till-2
  cable sw 3 till-1
  """

test "a device is checked even if its cable is certain" {
  expected = """
    Sent 1 test frame, from: till-1

             sw
    certain  ├─ 1 ── atm
    certain  ├─ 2 ── till-1
    certain  └─ 3 ── till-2

    1 switch, 3 hosts and 0 hubs, with 3 certain cables and 0 guesses.
    """
  expect_output("map --check till-1", tills, expected)
}

test "a check that finds a device on another port is a conflict" {
  expected = """
    Sent 1 test frame, from: till-1

    No tree of cables agrees with all of these entries:
      table sw 2 till-1
      table sw 3 till-1  # learned from a test frame
    """
  expect_output("map --check till-1", swapped_tills, expected, exit_code: 1)
}

test "checking both swapped tills puts them where they are" {
  expected = """
    Sent 2 test frames, from: till-2 till-1

    No tree of cables agrees with all of these entries:
      table sw 2 till-1
      table sw 3 till-1  # learned from a test frame
    Set aside: till-1

    No tree of cables agrees with all of these entries:
      table sw 2 till-2  # learned from a test frame
      table sw 3 till-2
    Set aside: till-2

    certain  sw 1 -- atm
    certain  sw 2 -- till-2
    certain  sw 3 -- till-1

    1 switch, 3 hosts and 0 hubs, with 3 certain cables and 0 guesses.
    Test frames show that these have moved: till-1 till-2
    """
  command = "map --keep-going --list --check till-2 --check till-1"
  expect_output(command, swapped_tills, expected, exit_code: 1)
}

test "checking one swapped till puts both on a hub that isn't there" {
  expected = """
    Sent 1 test frame, from: till-1

    No tree of cables agrees with all of these entries:
      table sw 2 till-1
      table sw 3 till-1  # learned from a test frame
    Set aside: till-1

    certain  sw 1 -- atm
    certain  sw 3 -- (hub 1)
    certain  (hub 1) -- till-1
    certain  (hub 1) -- till-2

    1 switch, 3 hosts and 1 hub, with 4 certain cables and 0 guesses.
    Test frames show that these have moved: till-1
    """
  expect_output("map --keep-going --list --check till-1", swapped_tills, expected, exit_code: 1)
}

test "more frames follow the checks, if doubt remains" {
  expected = """
    Sent 2 test frames, from: till-2 spare

    certain  sw 1 -- atm
    certain  sw 2 -- till-1
    certain  sw 3 -- till-2
    certain  sw 4 -- spare

    1 switch, 4 hosts and 0 hubs, with 4 certain cables and 0 guesses.
    """
  expect_output("map --list --check till-2", "{tills}\ncable sw 4 spare", expected)
}

test "a switch can be checked, and the checks go out together" {
  input = """
    table core 1 server
    table core 2 edge
    table edge 1 core server
    cable core 1 server
    cable core 10 edge 1
    """
  expected = """
    Sent 2 test frames, from: edge server

    No tree of cables agrees with all of these entries:
      table core 2 edge
      table core 10 edge  # learned from a test frame
    """
  expect_output("map --check edge --check server", input, expected, exit_code: 1)
}

test "checks are sent even if the tables already conflict" {
  expected = """
    Sent 1 test frame, from: atm

    No tree of cables agrees with all of these entries:
      table sw 3 till-2
      table sw 4 till-2
    """
  expect_output("map --check atm", "{tills}\ntable sw 4 till-2", expected, exit_code: 1)
}

test "a device can be checked even if no other switch hears it" {
  input = each("cable a b", "hub h\ncable a h", "switch a\nhub h\ncable a 1 h")
  command = each("map", "map --keep-going")
  without = run_tool(command, "{input}\n")
  expect run_tool("{command} --check a", "{input}\n")
    == CommandResult { stdout: "Sent 1 test frame, from: a\n\n{without.stdout}" }
}

test "only a switch or a host can be checked, by its exact name" {
  name = each("cupboard", "Till-1", "till", "till-1,till-2", "24", "table", "?")
  message = "can't check {name}: the file has no switch or host of that name"
  expect_refusal("map --check till-1 --check {name}", "{tables}\n{cables}", message)
}

test "a check needs cable lines" {
  command = each("map", "map --keep-going", "map --max-frames 0")
  input = "table sw 1 atm\ntable sw 2 till-1\ntable sw 3 till-2\n"
  message = "--check needs cable lines, since without them there's nowhere to send a frame"
  expect_refusal("{command} --check till-1", input, message)
}

test "checks that --max-frames has no room for are refused, and not skipped" {
  command = "{each("map", "map --keep-going")} --max-frames {each(0, 1)}"
  message = "--check needs 2 test frames, so raise --max-frames"
  expect_refusal("{command} --check atm --check till-1", swapped_tills, message)
}

test "each checked device counts once toward --max-frames" {
  command = "map --max-frames 2 --check till-2 --check atm --check till-2"
  result = run_tool(command, "{tills}\ncable sw 4 spare")
  expect result.exit_code == 0
  expect result.stdout.starts_with("Sent 2 test frames, from: till-2 atm\n")
  expect result.stdout.ends_with("To settle more, send a broadcast from: spare\n")
}

test "two checks don't fit in one frame, even if the tables are right" {
  input = "table sw 1 atm\ntable sw 2 till\ncable sw 1 atm\ncable sw 2 till\n"
  message = "--check needs 2 test frames, so raise --max-frames"
  expect_refusal("map --max-frames 1 --check atm --check till", input, message)
}

test "a check can use up the frame that would have kept a host on the map" {
  input = """
    table sw 1 atm
    table sw 2 till
    cable sw 1 atm
    cable sw 2 till
    cable sw 3 spare
    """
  expected = """
    Sent 1 test frame, from: till

    certain  sw 1 -- atm
    certain  sw 2 -- till

    1 switch, 2 hosts and 0 hubs, with 2 certain cables and 0 guesses.
    Left off the map: spare
    """
  expect_output("map --list --keep-going --max-frames 1 --check till --check till", input, expected)
}

test "a bad file is reported ahead of a bad check" {
  input = "switch a b\ncable a 1 b 1\ncable a 2 b 2\n"
  expect_refusal("map --check nobody", input, "line 3: this cable is part of a loop")
}
