// The frames that --keep-going asks of those it set aside, and the moves that they show.
import server/scenarios
import ./tool { expect_output }

with scenarios

test "a host that's set aside is asked for a frame, which shows that it moved" {
  input = """
    table sw 1 atm
    table sw 2 till
    table sw 3 till
    table sw 4 safe
    cable sw 1 atm
    cable sw 3 till
    cable sw 4 safe
    """
  expected = """
    Sent 1 test frame, from: till

    No tree of cables agrees with all of these entries:
      table sw 2 till
      table sw 3 till
    Set aside: till

             sw
    certain  ├─ 1 ── atm
    certain  ├─ 3 ── till
    certain  └─ 4 ── safe

    1 switch, 3 hosts and 0 hubs, with 3 certain cables and 0 guesses.
    Test frames show that these have moved: till
    """
  expect_output("map --keep-going", input, expected, exit_code: 1)
}

test "a frame that shows a conflict is kept, and not sent again" {
  input = """
    table core 1 server
    table core 2 edge till printer
    table edge 1 core server
    table edge 2 till
    cable core 1 server
    cable core 2 edge 1
    cable edge 2 till
    cable core 3 printer
    """
  expected = """
    Sent 1 test frame, from: printer

    No tree of cables agrees with all of these entries:
      table core 2 printer
      table core 3 printer  # learned from a test frame
    Set aside: printer

             core
    certain  ├─ 1 ── server
    certain  ├─ 2 ── 1 edge
    certain  │     └─ 2 ── till
    certain  └─ 3 ── printer

    2 switches, 3 hosts and 0 hubs, with 4 certain cables and 0 guesses.
    Test frames show that these have moved: printer
    """
  expect_output("map --keep-going", input, expected, exit_code: 1)
}

test "of the devices that were set aside, only some have moved" {
  input = """
    table a 1 b
    table a 2 pc1
    table b 1 a
    table b 2 pc1
    cable a 1 b 1
    cable b 2 pc1
    """
  expected = """
    Sent 3 test frames, from: pc1 b a

    No tree of cables agrees with all of these entries:
      table a 1 b
      table a 2 pc1
      table b 1 a
      table b 2 pc1
    Set aside: a b pc1

    certain  a 1 -- b 1
    certain  b 2 -- pc1

    2 switches, 1 host and 0 hubs, with 2 certain cables and 0 guesses.
    Test frames show that these have moved: pc1
    """
  expect_output("map --keep-going --list", input, expected, exit_code: 1)
}

test "a switch's own address in its table doesn't show that it moved" {
  input = """
    table a 1 a b
    table b 1 a
    cable a 1 b 1
    """
  expected = """
    Sent 1 test frame, from: a

    No tree of cables agrees with all of these entries:
      table a 1 a
    Set aside: a

    certain  a 1 -- b 1

    2 switches, 0 hosts and 0 hubs, with 1 certain cable and 0 guesses.
    """
  expect_output("map --keep-going --list", input, expected, exit_code: 1)
}

test "an entry that was dropped, and then learned from a frame, sets nobody aside" {
  input = """
    switch s0 s1
    host h0
    host h1
    host h2
    table s1 2 s0
    table s0 1 h1
    table s1 2 h2
    table s0 1 s1
    table s0 3 h1
    table s1 1 h0
    cable s1 1 s0 1
    cable s0 2 h0 
    cable s0 3 h1 
    cable s1 2 h2 
    """
  expected = """
    Sent 4 test frames, from: h1 s1 h0 s0

    No tree of cables agrees with all of these entries:
      table s0 1 h1
      table s0 3 h1
    Set aside: h1

    No tree of cables agrees with all of these entries:
      table s0 1 s1
      table s0 3 h1  # learned from a test frame
      table s1 1 h1  # learned from a test frame
      table s1 2 s0
    Set aside: s0 s1

    certain  s0 1 -- s1 1
    certain  s1 2 -- h2
    certain  s0 2 -- h0
    certain  s0 3 -- h1

    2 switches, 3 hosts and 0 hubs, with 4 certain cables and 0 guesses.
    Test frames show that these have moved: h1 s0
    """
  expect_output("map --keep-going --list", input, expected, exit_code: 1)
}

const two_uplinks = """
  table a 1 b
  table a 3 b
  table a 2 till
  table b 1 a
  table b 2 till
  cable a 1 b 1
  cable a 2 till
  """

test "a switch that's set aside sends a frame, even if every cable is certain" {
  expected = """
    Sent 3 test frames, from: b till a

    No tree of cables agrees with all of these entries:
      table a 1 b  # learned from a test frame
      table a 2 till
      table b 1 a
      table b 2 till
    Set aside: a till

    No tree of cables agrees with all of these entries:
      table a 1 b
      table a 3 b
    Set aside: b

    certain  a 1 -- b 1
    certain  a 2 -- till

    2 switches, 1 host and 0 hubs, with 2 certain cables and 0 guesses.
    Test frames show that these have moved: b till
    """
  expect_output("map --keep-going --list", two_uplinks, expected, exit_code: 1)
}

test "the frame of a switch that's set aside can bring another conflict" {
  expected = """
    Sent 1 test frame, from: b

    No tree of cables agrees with all of these entries:
      table a 1 b  # learned from a test frame
      table a 2 till
      table b 1 a
      table b 2 till
    Set aside: a till

    No tree of cables agrees with all of these entries:
      table a 1 b
      table a 3 b
    Set aside: b

    guess    a 1 -- b ?

    2 switches, 0 hosts and 0 hubs, with 0 certain cables and 1 guess.
    To settle more, send a broadcast from: a
    Left off the map: till
    Test frames show that these have moved: b
    """
  expect_output("map --keep-going --list --max-frames 1", two_uplinks, expected, exit_code: 1)
}

const two_stale_switches = """
  table core 1 sw10 atm
  table core 5 sw10
  table core 2 sw9 till
  table core 6 sw9
  table core 3 server
  table sw10 1 core server
  table sw10 2 atm
  table sw9 1 core server
  table sw9 2 till
  cable core 1 sw10 1
  cable core 2 sw9 1
  cable core 3 server
  cable sw10 2 atm
  cable sw9 2 till
  """

test "devices that were set aside send together, sorted as ports are" {
  expected = """
    Sent 2 test frames, from: sw9 sw10

    No tree of cables agrees with all of these entries:
      table core 2 sw9
      table core 6 sw9
    Set aside: sw9

    No tree of cables agrees with all of these entries:
      table core 1 sw10
      table core 5 sw10
    Set aside: sw10

    certain  core 1 -- sw10 1
    certain  sw10 2 -- atm
    certain  core 2 -- sw9 1
    certain  sw9 2 -- till
    certain  core 3 -- server

    3 switches, 3 hosts and 0 hubs, with 5 certain cables and 0 guesses.
    Test frames show that these have moved: sw9 sw10
    """
  expect_output("map --keep-going --list", two_stale_switches, expected, exit_code: 1)
}

test "with room for only some that were set aside, the first ones send" {
  expected = """
    Sent 1 test frame, from: sw9

    No tree of cables agrees with all of these entries:
      table core 2 sw9
      table core 6 sw9
    Set aside: sw9

    No tree of cables agrees with all of these entries:
      table core 1 sw10
      table core 5 sw10
    Set aside: sw10

    certain  core 1 -- sw10 1
    certain  sw10 2 -- atm
    certain  core 2 -- sw9 1
    certain  sw9 2 -- till
    certain  core 3 -- server

    3 switches, 3 hosts and 0 hubs, with 5 certain cables and 0 guesses.
    Test frames show that these have moved: sw9
    """
  command = "map --keep-going --list --max-frames 1"
  expect_output(command, two_stale_switches, expected, exit_code: 1)
}

test "a device that was checked and set aside sends no second frame" {
  expected = """
    Sent 2 test frames, from: sw10 sw9

    No tree of cables agrees with all of these entries:
      table core 2 sw9
      table core 6 sw9
    Set aside: sw9

    No tree of cables agrees with all of these entries:
      table core 1 sw10
      table core 5 sw10
    Set aside: sw10

    certain  core 1 -- sw10 1
    certain  sw10 2 -- atm
    certain  core 2 -- sw9 1
    certain  sw9 2 -- till
    certain  core 3 -- server

    3 switches, 3 hosts and 0 hubs, with 5 certain cables and 0 guesses.
    Test frames show that these have moved: sw9 sw10
    """
  expect_output("map --keep-going --list --check sw10", two_stale_switches, expected, exit_code: 1)
}

test "a lone switch that's set aside sends a frame too" {
  expected = """
    Sent 1 test frame, from: sw

    No tree of cables agrees with all of these entries:
      table sw 1 sw
    Set aside: sw

    certain  sw 1 -- atm

    1 switch, 1 host and 0 hubs, with 1 certain cable and 0 guesses.
    """
  command = "map --keep-going --list"
  expect_output(command, "table sw 1 sw atm\ncable sw 1 atm", expected, exit_code: 1)
}
