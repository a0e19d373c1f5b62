// Whom --keep-going sets aside or leaves off, when no frame can be sent.
import server/scenarios { CommandResult }
import ./tool { expect_output, needs_retries, run_tool }

with scenarios

test "a switch that's set aside keeps the rest of its table" {
  input = """
    table sw 1 sw atm
    """
  expected = """
    No tree of cables agrees with all of these entries:
      table sw 1 sw
    Set aside: sw

    certain  sw 1 -- atm

    1 switch, 1 host and 0 hubs, with 1 certain cable and 0 guesses.
    """
  expect_output("map --keep-going --list", input, expected, exit_code: 1)
}

test "if --keep-going gives up, it still prints the conflicts so far" {
  expected = """
    No tree of cables agrees with all of these entries:
      table g 2 g
    Set aside: g
    """
  hard = "{needs_retries}\n"
  limit = "--max-retries {each(0, 1)}"
  without = run_tool("map {limit}", hard)
  expect run_tool("map --keep-going {limit}", hard) == without
  expect run_tool("map --keep-going {limit}", "{hard}table g 2 g\n")
    == CommandResult { exit_code: 4, stdout: "{expected}\n\n", stderr: without.stderr }
}

test "a host that's set aside is left off, if it can't send a frame" {
  input = """
    table sw 1 atm
    table sw 2 till
    table sw 3 till
    table sw 4 safe
    """
  expected = """
    No tree of cables agrees with all of these entries:
      table sw 2 till
      table sw 3 till
    Set aside: till

             sw
    certain  ├─ 1 ── atm
    certain  └─ 4 ── safe

    1 switch, 2 hosts and 0 hubs, with 2 certain cables and 0 guesses.
    Left off the map: till
    """
  expect_output("map --keep-going", input, expected, exit_code: 1)
}

test "conflicts and names are sorted as ports are" {
  input = """
    table sw 1 till-10 atm
    table sw 2 till-10
    table sw 3 till-9
    table sw 4 till-9
    table sw 5 safe
    hub shelf
    cable sw 1 shelf
    cable shelf atm
    cable shelf till-10
    cable sw 4 till-9
    cable sw 5 safe
    cable sw 6 spare
    """
  expected = """
    No tree of cables agrees with all of these entries:
      table sw 3 till-9
      table sw 4 till-9
    Set aside: till-9

    No tree of cables agrees with all of these entries:
      table sw 1 till-10
      table sw 2 till-10
    Set aside: till-10

    certain  sw 1 -- atm
    certain  sw 5 -- safe

    1 switch, 2 hosts and 0 hubs, with 2 certain cables and 0 guesses.
    Left off the map: spare till-9 till-10
    """
  expect_output("map --keep-going --list --max-frames 0", input, expected, exit_code: 1)
}

test "a host that's in no table is left off, and makes no cable a guess" {
  input = """
    host spare
    table core 1 server
    table core 2 edge till
    table edge 1 core server
    table edge 2 till
    """
  expected = """
    certain  core 1 -- server
    certain  core 2 -- edge 1
    certain  edge 2 -- till

    2 switches, 2 hosts and 0 hubs, with 3 certain cables and 0 guesses.
    Left off the map: spare
    """
  expect_output("map --keep-going --list", input, expected)
}

test "switches that are set aside stay on the map" {
  input = """
    table a 1 b pc2
    table a 2 pc1
    table b 1 a
    table b 2 pc1
    """
  expected = """
    No tree of cables agrees with all of these entries:
      table a 1 b
      table a 2 pc1
      table b 1 a
      table b 2 pc1
    Set aside: a b pc1

    guess    a 1 -- pc2
    guess    a ? -- b ?

    2 switches, 1 host and 0 hubs, with 0 certain cables and 2 guesses.
    To settle more, send a broadcast from: a
    Left off the map: pc1
    """
  expect_output("map --keep-going --list", input, expected, exit_code: 1)
}

test "--keep-going leaves nobody off a file with no switch" {
  input = each("host a", "host a b c", "cable a b")
  expect run_tool("map --keep-going", input) == run_tool("map", input)
}

test "with no switch, --keep-going puts the hosts on one hub" {
  input = """
    host atm safe till
    """
  expected = """
    certain  atm -- (hub 1)
    certain  (hub 1) -- safe
    certain  (hub 1) -- till

    0 switches, 3 hosts and 1 hub, with 3 certain cables and 0 guesses.
    """
  expect_output("map --list --keep-going", input, expected)
}

test "--keep-going may leave just a switch" {
  input = """
    switch sw
    host b a
    """
  expected = """
             sw

    1 switch, 0 hosts and 0 hubs, with 0 certain cables and 0 guesses.
    Left off the map: a b
    """
  expect_output("map --keep-going", input, expected)
}
