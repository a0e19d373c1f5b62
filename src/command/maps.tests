// Worked examples of maps, with and without test frames.
import server/scenarios { CommandResult, run_command }
import ./tool { cables, expect_output, run_tool, tables, with_tool }

with scenarios

test "draws the tree, with its hidden hub" {
  expected = """
             core
    certain  ├─ 1 ── server
    certain  ├─ 2 ── (hub 1)
    certain  │     ├─── atm-1
    certain  │     └─── atm-2
    certain  └─ 10 ── 24 counter
    certain        ├─ 1 ── till-1
    certain        └─ 2 ── till-2

    2 switches, 5 hosts and 1 hub, with 7 certain cables and 0 guesses.
    """
  with_tool(() => {
    expect run_command("map in") == CommandResult { stdout: "{expected}\n" }
  })
}

test "lists the cables, and marks the guesses" {
  expected = """
    certain  core 1 -- server
    certain  core 2 -- (hub 1)
    certain  (hub 1) -- atm-1
    certain  (hub 1) -- atm-2
    guess    core 10 -- counter 24
    guess    counter 1 -- till-1
    guess    counter 2 -- till-2
    guess    counter ? -- printer

    2 switches, 6 hosts and 1 hub, with 4 certain cables and 4 guesses.
    To settle more, send a broadcast from: printer
    """
  expect_output("map --list", "{tables}\ntable core 10 printer", expected)
}

test "one test frame finds the hub between two switches" {
  expected = """
    Sent 1 test frame, from: printer

             core
    certain  ├─ 1 ── server
    certain  ├─ 2 ── (hub 1)
    certain  │     ├─── atm-1
    certain  │     └─── atm-2
    certain  └─ 10 ── (hub 2)
    certain        ├─── 24 counter
    certain        │     ├─ 1 ── till-1
    certain        │     └─ 2 ── till-2
    certain        └─── printer

    2 switches, 6 hosts and 2 hubs, with 9 certain cables and 0 guesses.
    """
  expect_output("map", "{tables}\n{cables}", expected)
}

test "a frame finds the hub between two switches that have learned each other" {
  input = """
    table core 1 server
    table core 2 edge till printer
    table edge 1 core server
    table edge 2 till
    hub riser
    cable core 1 server
    cable core 2 riser
    cable riser edge 1
    cable riser printer
    cable edge 2 till
    """
  expected = """
    Sent 1 test frame, from: printer

             core
    certain  ├─ 1 ── server
    certain  └─ 2 ── (hub 1)
    certain        ├─── 1 edge
    certain        │     └─ 2 ── till
    certain        └─── printer

    2 switches, 3 hosts and 1 hub, with 5 certain cables and 0 guesses.
    """
  expect_output("map -", input, expected)
}

test "with no frames, the real cables make no difference to the map" {
  expect run_tool("map --max-frames 0", "{tables}\n{cables}")
    == run_tool("map", "{tables}\ntable core 10 printer")
}

test "a certain cable may hide a repeater, and a hub may be several" {
  input = """
    table sw 1 a
    table sw 2 b c d
    hub repeater near far
    cable sw 1 repeater
    cable repeater a
    cable sw 2 near
    cable near b
    cable near far
    cable far c
    cable far d
    """
  expected = """
    certain  sw 1 -- a
    certain  sw 2 -- (hub 1)
    certain  (hub 1) -- b
    certain  (hub 1) -- c
    certain  (hub 1) -- d

    1 switch, 4 hosts and 1 hub, with 5 certain cables and 0 guesses.
    """
  expect_output("map --list", input, expected)
}

test "a test frame doesn't show a repeater" {
  input = """
    switch sw
    hub repeater
    cable sw 7 repeater
    cable repeater atm
    """
  expected = """
    Sent 1 test frame, from: atm

    certain  sw 7 -- atm

    1 switch, 1 host and 0 hubs, with 1 certain cable and 0 guesses.
    """
  expect_output("map --list", input, expected)
}

test "a switch can send a test frame" {
  result = run_tool("map --list", "switch a b\ncable a 1 b 2")
  expect result.stdout.starts_with("Sent 2 test frames, from: a b\n\ncertain  a 1 -- b 2\n")
}

test "a stale entry that conflicts with nothing is believed" {
  result = run_tool("map --list", "table sw 1 till\ncable sw 2 till")
  expect result.stdout.starts_with("certain  sw 1 -- till\n")
}
