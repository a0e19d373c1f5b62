// Gives switches ports with all sorts of names, and reads their order back from what's printed.
import random { Rng }
import ./branch
import ./evidence { Conflict }
import ./survey { chart_without_frames }

// Takes the first run off a name that isn't empty.
fn take_run(edit name: List<Char>) -> List<Char> {
  size = name.find_where(char => char.is_digit() != name[0].is_digit()) else name.size
  rest = name.split_off(size)
  replace(edit name, rest)
}

// The rule in NOTES.md, a run at a time. It calls none of the report's code.
fn comes_before(a: Str, b: Str) -> Bool {
  var rest_a = a.char_list(), rest_b = b.char_list()
  while not rest_a.is_empty() and not rest_b.is_empty() {
    var run_a = take_run(edit rest_a), run_b = take_run(edit rest_b)
    if run_a[0].is_digit() != run_b[0].is_digit() { return run_a[0].is_digit() }
    if run_a[0].is_digit() {
      while run_a.size < run_b.size { run_a.insert(0, '0') }
      while run_b.size < run_a.size { run_b.insert(0, '0') }
    }

    if run_a != run_b { return run_a < run_b }
  }

  if rest_a.is_empty() != rest_b.is_empty() { return rest_a.is_empty() }
  a.char_list() < b.char_list()
}

fn Report.text(self, style: Style) -> Text {
  var bytes = List<u8>()
  @write_cables(style, part => bytes.extend(part))
  bytes.into_text() else panic("a report is UTF-8")
}

// Returns the upper port of each cable that's drawn just after this margin, which follows the mark.
fn drawn_ports(drawing: Str, margin: Str) -> List<Text> {
  drawing.lines().filter_map(line => {
    forked = try line["certain  ".size..].strip_prefix(margin)
    cable = try (forked.strip_prefix("├─ ") else forked.strip_prefix("└─ "))
    "{cable.cut(' ').0}"
  })
}

// In the list and in a conflict, a line's second word is the switch and its third is the port.
fn listed_ports(text: Str, switch: Str) -> List<Text> {
  text.lines().filter_map(line => {
    words = line.words().list()
    if words[1] == switch { "{words[2]}" } else { none }
  })
}

// Two switches each have a host in every one of these ports, except that one of core's leads to
// edge. The file's lines are shuffled.
fn expect_printed_in_order(names: Set<Text>, edit rng: Rng) {
  var ports = names.keys(), lines = List<Text>()
  link = rng.below(ports.size)
  for index, port in ports {
    lines.push("table core {port} {if index == link { "edge" } else { "pc{index}" }}")
    lines.push("table edge {port} till{index}")
  }

  // The uplink isn't one of the cables under edge, and a host in no table goes in a `?` port.
  lines.push("table edge uplink core\nhost lost")
  rng.shuffle(edit lines)
  office = branch.parse("switch core edge\n{lines.join("\n")}")
  chart = chart_without_frames(office.tables, max_retries: 100)
  written = Report.new(office.devices, office.ports, chart)

  ports.sort_with((a, b) => comes_before(a, b))
  expect listed_ports(written.text(:list), "core") == ports + ["?"]
  expect listed_ports(written.text(:list), "edge") == ports
  expect drawn_ports(written.text(:drawing), "") == ports + ["?"]
  expect drawn_ports(written.text(:drawing), "│     ") == ports

  finding = Finding.new(Conflict { entries: office.tables.entries() }, office.tables)
  conflict = findings_text(office, [finding])
  expect listed_ports(conflict, "core") == ports
  ports.push("uplink")
  ports.sort_with((a, b) => comes_before(a, b))
  expect listed_ports(conflict, "edge") == ports
}

// `/` and `:` are on either side of the digits, and the number is too large for a u64. The last
// three are digits of other scripts, and UTF-16 would put the last two the other way around.
const pieces: List<Text> = [
  "0", "1", "9", "18446744073709551616", "/", ":", "?", "A", "a", "٣", "０", "𝟘",
]

test "ports with any names are printed in order, whatever the order of the file" (seed: Int) {
  var rng = random.new(seed), names = Set<Text>()

  // With just a few pieces, names often begin alike.
  few = List.filled_by(4, _ => pieces[rng.below(pieces.size)])
  for _ in 0..1 + rng.below(40) {
    name = List.filled_by(1 + rng.below(7), _ => few[rng.below(few.size)]).join("")
    _ = names.add(if name == "?" { "??" } else { name })
  }

  expect_printed_in_order(names, edit rng)
}

test "every name of up to three pieces is printed in order" {
  var rng = random.new(1), names = Set<Text>()
  for first in pieces {
    for second in pieces + [""] {
      for third in pieces + [""] { _ = names.add("{first}{second}{third}") }
    }
  }

  _ = names.swap_remove("?")  // The file would be refused.
  expect_printed_in_order(names, edit rng)
}
