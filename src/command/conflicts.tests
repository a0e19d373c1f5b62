// Tables that no tree agrees with, and the search that finds that out or gives up.
import random
import server/scenarios { run_command }
import ../evidence { Entry }
import ../model
import ./tool { cables, expect_output, needs_retries, run_tool, tables, with_tool }

with scenarios

test "reports just the entries that conflict" {
  expected = """
    No tree of cables agrees with all of these entries:
      table core 1 server
      table core 2 atm-1
      table core 10 till-1
      table counter 1 till-1
      table counter 3 atm-1
      table counter 24 server
    """
  expect_output("map -", "{tables}\ntable counter 3 atm-1", expected, exit_code: 1)
}

test "a test frame can show that an entry was stale" {
  expected = """
    Sent 1 test frame, from: printer

    No tree of cables agrees with all of these entries:
      table core 3 printer  # learned from a test frame
      table core 10 printer
    """
  moved = cables.replace("cable riser printer", "cable core 3 printer")
  expect_output("map", "{tables}\n{moved}", expected, exit_code: 1)
}

test "says so when it gives up" {
  result = run_tool("map --max-retries 1", needs_retries)
  expect result.exit_code == 4 and result.stdout == "" and result.stderr.contains("gave up")
  expect run_tool("map", needs_retries).exit_code == 1
}

const ran_out =
  "The retries ran out, so some of these may not be needed. Try a higher --max-retries."

test "a conflict says so when the retries ran out before it was narrowed down" {
  input = "switch a b c\ntable b 1 a c\ntable b 2 x\ntable c 1 x\ntable c 2 a b"
  unfinished = """
    No tree of cables agrees with all of these entries:
      table b 1 a
      table b 1 c
      table b 2 x
      table c 1 x
      table c 2 a
      table c 2 b
    """
  finished = """
    No tree of cables agrees with all of these entries:
      table b 1 c
      table b 2 x
      table c 1 x
      table c 2 b
    """
  expect_output("map", input, finished, exit_code: 1)
  expect_output("map --max-retries 0", input, "{unfinished}\n{ran_out}", exit_code: 1)
}

test "retries that weren't needed didn't run out, even if there were none" {
  input = each(
    "table a 1 a",
    "table a 1 x\ntable a 2 x",
    "table a 1 b\ntable a 2 x\ntable b 1 a\ntable b 2 x",
  )
  result = run_tool("map --max-retries 0", input)
  expect result.exit_code == 1 and not result.stdout.contains(ran_out)
}

// Three or four switches have each learned some of six addresses, on any of three ports.
fn random_entries(edit rng: random.Rng) -> List<Entry> {
  var entries = List<Entry>()
  for switch in 0..u32(3 + rng.below(2)) {
    for device in u32(0)..6 {
      if device == switch or rng.below(5) < 2 { continue }
      entries.push(Entry { switch, port: u32(rng.below(3)), device })
    }
  }

  entries
}

fn line_of(entry: Entry) -> Text { "  table d{entry.switch} {entry.port} d{entry.device}" }

test "a conflict needs each of its entries, or says that it may not" (seed: u32) {
  var rng = random.new(seed), entries = random_entries(edit rng)
  while model.has_tree(entries) { entries = random_entries(edit rng) }
  input = entries.map(line_of).join("\n")
  with_tool(() => {
    for max_retries in [0, 1, 2, 3, 5, 8, 10_000] {
      result = run_command("map --max-retries {max_retries}", input: input)
      if max_retries < 10_000 and result.exit_code == 4 { continue }
      lines = result.stdout.lines()
      listed = entries.filter(entry => lines.has(line_of(entry)))
      expect result.exit_code == 1 and not model.has_tree(listed)
      if lines.last() == ran_out {
        expect max_retries < 10_000
      } else {
        expect listed.all(spared => model.has_tree(listed.filter(entry => entry != spared)))
      }
    }
  })
}

// Twelve switches in a row or a loop, not listed in that order. Each has learned its own 22 hosts
// and the switches next to it.
fn twelve_neighbors(is_loop: Bool) -> Text {
  var file = ""
  for index in 0..12 {
    at = index * 5 % 12
    for port in 1..=22 { file.add("table s{at} {port} pc{at}-{port}\n") }
    if at > 0 or is_loop { file.add("table s{at} 23 s{(at + 11) % 12}\n") }
    if at < 11 or is_loop { file.add("table s{at} 24 s{(at + 1) % 12}\n") }
  }

  file
}

test "a row of switches that know only their neighbors is mapped" {
  result = run_tool("map --list", twelve_neighbors(is_loop: false))
  expect result.exit_code == 0
  expect result.stdout.ends_with("0 hubs, with 275 certain cables and 0 guesses.\n")
  for at in 0..11 {
    expect result.stdout.contains("certain  s{at} 24 -- s{at + 1} 23\n")
  }
}

test "a loop of switches that know only their neighbors is a conflict" {
  result = run_tool("map", twelve_neighbors(is_loop: true))
  expect result.exit_code == 1 and not result.stdout.contains("pc")
}
