// The order that a switch's ports are printed in.
import server/scenarios { run_command }
import ./tool { expect_output, with_tool }

with scenarios

test "an access switch's ports are drawn as they are on its front panel" {
  input = """
    table sw Gi0/2 core-b
    table sw Fa0/10 till-1
    table sw Fa0/1 atm-1
    table sw Gi0/1 core-a
    table sw Fa0/24 printer
    table sw Fa0/9 safe
    table sw Fa0/2 atm-2
    """
  expected = """
             sw
    certain  ├─ Fa0/1 ── atm-1
    certain  ├─ Fa0/2 ── atm-2
    certain  ├─ Fa0/9 ── safe
    certain  ├─ Fa0/10 ── till-1
    certain  ├─ Fa0/24 ── printer
    certain  ├─ Gi0/1 ── core-a
    certain  └─ Gi0/2 ── core-b

    1 switch, 7 hosts and 0 hubs, with 7 certain cables and 0 guesses.
    """
  expect_output("map", input, expected)
}

test "each number in a port's name goes by its value" {
  input = """
    table stack Te1/1/1 wan
    table stack Gi2/0/1 c
    table stack Po1 server
    table stack Gi1/0/48 b
    table stack Gi10/0/1 d
    table stack Gi1/0/5 a
    """
  expected = """
    certain  stack Gi1/0/5 -- a
    certain  stack Gi1/0/48 -- b
    certain  stack Gi2/0/1 -- c
    certain  stack Gi10/0/1 -- d
    certain  stack Po1 -- server
    certain  stack Te1/1/1 -- wan

    1 switch, 6 hosts and 0 hubs, with 6 certain cables and 0 guesses.
    """
  expect_output("map --list", input, expected)
}

test "a conflict's entries are in order of port" {
  input = """
    table sw Gi0/1 till
    table sw Fa0/24 till
    """
  expected = """
    No tree of cables agrees with all of these entries:
      table sw Fa0/24 till
      table sw Gi0/1 till
    """
  expect_output("map", input, expected, exit_code: 1)
}

test "hubs are numbered as they're drawn" {
  input = """
    table sw Gi0/1 a b
    table sw Fa0/12 c d
    """
  expected = """
             sw
    certain  ├─ Fa0/12 ── (hub 1)
    certain  │     ├─── c
    certain  │     └─── d
    certain  └─ Gi0/1 ── (hub 2)
    certain        ├─── a
    certain        └─── b

    1 switch, 4 hosts and 2 hubs, with 6 certain cables and 0 guesses.
    """
  expect_output("map", input, expected)
}

test "odd names of ports are in order, and ? is last" {
  input = """
    table sw uplink pc14
    table sw 1a pc4
    table sw 100000000000000000000 pc8
    table sw a pc11
    table sw 1 pc2
    table sw 10 pc6
    table sw a-1 pc13
    table sw 01 pc1
    table sw A pc10
    table sw 99999999999999999999 pc7
    table sw a7 pc12
    table sw 01a pc3
    table sw -1 pc9
    table sw 2 pc5
    host lost
    """
  expected = """
    guess    sw 01 -- pc1
    guess    sw 1 -- pc2
    guess    sw 01a -- pc3
    guess    sw 1a -- pc4
    guess    sw 2 -- pc5
    guess    sw 10 -- pc6
    guess    sw 99999999999999999999 -- pc7
    guess    sw 100000000000000000000 -- pc8
    guess    sw -1 -- pc9
    guess    sw A -- pc10
    guess    sw a -- pc11
    guess    sw a7 -- pc12
    guess    sw a-1 -- pc13
    guess    sw uplink -- pc14
    guess    sw ? -- lost

    1 switch, 15 hosts and 0 hubs, with 0 certain cables and 15 guesses.
    To settle more, send a broadcast from: lost
    """
  expect_output("map --list", input, expected)
}

test "a lower switch's ports are in order too, after a test frame" {
  input = """
    table core Gi0/1 till-1 till-2
    table core Fa0/20 server
    table edge Gi0/2 server
    table edge Gi0/1 till-2
    table edge Fa0/11 till-1
    cable core Gi0/1 edge Gi0/2
    cable core Fa0/20 server
    cable core Fa0/3 atm
    cable edge Gi0/1 till-2
    cable edge Fa0/11 till-1
    """
  expected = """
    Sent 1 test frame, from: atm

             core
    certain  ├─ Fa0/3 ── atm
    certain  ├─ Fa0/20 ── server
    certain  └─ Gi0/1 ── Gi0/2 edge
    certain        ├─ Fa0/11 ── till-1
    certain        └─ Gi0/1 ── till-2

    2 switches, 4 hosts and 0 hubs, with 5 certain cables and 0 guesses.
    """
  expect_output("map", input, expected)
}

fn map_words(text: Str, change: fn(Str) -> Text) -> List<Text> {
  text.lines().map(line => line.words().map(word => change(word)).join(" "))
}

// Calls port 1 Gi0/999, port 2 Gi0/998, and so on, which reverses their order.
fn with_ports_renamed(file: Str) -> Text {
  map_words(file, word => if word.to_int() is some(port) { "Gi0/{1000 - port}" } else { word })
    .join("\n")
}

// Returns the lines sorted, with the ports' first names back, and without the hubs' numbers.
fn without_order(output: Str) -> List<Text> {
  lines = map_words(output, word => {
    if word.strip_prefix("Gi0/")?.to_int() is some(number) { return "{1000 - number}" }
    if word.ends_with(")") { ")" } else { word }
  })

  lines.sorted()
}

test "the order of ports changes no cable, mark, frame or conflict" (seed: u32) {
  with_tool(() => {
    file = run_command("generate --hub-percent 20 --seed {seed}").stdout
    stale = "table sw2 90 sw3\ntable sw2 91 pc1\ntable sw3 90 sw2\ntable sw3 91 pc1\n"
    for input in [file, file + stale] {
      for command in ["map --list", "map --list --max-frames 0"] {
        plain = run_command(command, input: input)
        renamed = run_command(command, input: with_ports_renamed(input))
        expect plain.exit_code == (if input == file { 0 } else { 1 })
        expect renamed.exit_code == plain.exit_code
        expect without_order(renamed.stdout) == without_order(plain.stdout)
      }
    }
  })
}
