import random
import ./evidence { Entry }
import ./samples

fn problem(text: Str) -> Text {
  _ = parse(text) catch e { return "{e.line_number else 0}: {e.reason}" }
  "none"
}

fn texts(names: Names) -> List<Text> { List.filled_by(names.size(), at => names.text(u32(at))) }

test "switches are numbered first, wherever they're declared" {
  branch = parse("host atm\ntable core Gi0/1 till edge  # a comment\r\n\n  switch edge\n")
  expect texts(branch.devices) == ["core", "edge", "atm", "till"]
  expect texts(branch.ports) == ["Gi0/1"]
  expect branch.tables.inventory == Inventory { switch_count: 2, device_count: 4 }
  expect branch.tables.entries()
    == [Entry { switch: 0, port: 0, device: 3 }, Entry { switch: 0, port: 0, device: 1 }]
}

test problem {
  "\u{feff}table core 1"      => "none"
  ""                          => "0: there are no devices"
  "# nothing"                 => "0: there are no devices"
  "\nrouter a"                => "2: a line can't begin with router"
  "switch"                    => "1: expected switch NAME..."
  "host"                      => "1: expected host NAME..."
  "table core"                => "1: expected table SWITCH PORT ADDRESS..."
  "table core ? a"            => "1: a port can't be called ?"
  "host core\ntable core 1 a" => "1: core is a switch"
  "host a\u{1b}b"             => "1: a name can't have a control character"
}

test "cables join switches' ports, hosts and hubs" {
  branch = parse("cable h core 3\ncable h a\ncable b h\nswitch core\nhub h")
  expect texts(branch.devices) == ["core", "a", "b"]
  expect branch.real_wiring is some(real)
    and real.places.map(place => (place.node, place.parent)) == [(0, 0), (3, 0), (1, 1), (2, 1)]
  expect parse("switch core").real_wiring is none
}

test "cables have to make a tree" {
  ends = "expected a cable's two ends, each SWITCH PORT, HOST or HUB"
  expect problem("switch s\ncable {each("", "a", "a s", "s 1", "a b c")}") == "2: {ends}"
  expect problem("hub s\ntable s 1") == "1: s is a switch"
  expect problem("hub h\ntable s 1 h") == "2: h is a hub, which has no address"
  expect problem("switch s\ncable s 1 a\ncable s 1 b") == "3: that port or host already has a cable"
  expect problem("switch s t\ncable s 1 t 1\ncable s 2 t 2") == "3: this cable is part of a loop"
  expect problem("table s 1 a\ncable s 1 b") == "0: no cables lead from s to a"
  expect problem("switch s\nhub h\ncable s 1 b") == "0: no cables lead from s to h"
}

test "hosts are numbered as they're met, even after blocks that had no new ones" {
  var splitter = new_splitter()
  for lines in [
    "table s 1 a\n",
    "table s 1 a\n",
    "table s 1 a\nhost b\ntable s 2 s c b a\n",
    "table s 3 a d c",
  ] {
    splitter.add(splitter.draft(lines))
  }

  branch = from_words(splitter)
  expect texts(branch.devices) == ["s", "a", "b", "c", "d"]
  expect branch.tables.entries().map(entry => entry.device) == [1, 1, 1, 0, 3, 2, 1, 1, 4, 3]
}

// Unicode's characters that end a line, apart from LF.
const other_breaks: List<Text> = ["\r", "\u{b}", "\u{c}", "\u{85}", "\u{2028}", "\u{2029}"]

test "no line is read as part of the one before, or of its comment" (seed: u32) {
  var rng = random.new(seed)
  lines = samples.branch_file(seed, max_switches: 6).lines().map(line => "{line}") + ["switch sw0"]
  count = 1 + rng.below(lines.size - 1)
  (before, after) = (lines[..count].join("\r\n"), lines[count..].join("\n"))
  for comment in ["", " ", " # a note"] {
    for line_break in other_breaks {
      expect problem("{before}{comment}{line_break}{after}").starts_with("{count}: ")
    }
  }
}

// A terminal's log may have spare CRs, and a printed listing has form feeds between its pages.
test "a CR or a form feed beside a line feed changes nothing" (seed: u32) {
  file = samples.branch_file(seed, max_switches: 6)
  expected = parse(file)
  for line_end in ["\r\n", "\r\r\n", "\n\r", "\n\u{c}", "\r\n\u{c}\r\n", " # a note\r \r\n"] {
    branch = parse(file.replace("\n", line_end))
    expect texts(branch.devices) == texts(expected.devices)
    expect texts(branch.ports) == texts(expected.ports)
    expect branch.tables.entries() == expected.tables.entries()
  }
}

test "white space of any kind either parts two names or is refused" {
  for code in u32(0)..=0x10ffff {
    space = Char.of(code) else continue
    if not space.is_space() or space == '\n' { continue }
    file = "host a{space}b"
    if space is ' ' | '\t' {
      expect texts(parse(file).devices) == ["a", "b"]
    } else {
      expect problem(file).starts_with("1: ")
    }
  }
}

// Any printable ASCII but a space, with # far more often than its share.
fn random_word(edit rng: random.Rng) -> Text {
  var word = ""
  for _ in 0..1 + rng.below(12) {
    word.push_char(if rng.below(4) == 0 { '#' } else { Char(u8(33 + rng.below(94))) })
  }

  word
}

test "every word outside a comment is read whole, in every kind of line" (seed: u32) {
  var rng = random.new(seed)
  script = each("", "é")
  [core, edge, hub, till, atm, safe, port, uplink] =
    List.filled_by(8, index => "{index}{script}{random_word(edit rng)}") else panic("there are 8")
  lines = [
    "",
    "switch {core} {edge}",
    "host {till}",
    "hub {hub}",
    "table {core} {port} {atm} {till}",
    "cable {core} {port} {hub}",
    "cable {hub} {edge} {uplink}",
    "cable {hub} {atm}",
    "cable {hub} {till}",
    "cable {edge} {port} {safe}",
  ]

  var file = each("", "\u{feff}")
  has_comments = each(false, true)
  for line in lines {
    file.add(["", " ", "\t", "\u{c}"][rng.below(if has_comments { 4 } else { 3 })] + line)
    if has_comments and rng.below(3) > 0 {
      if not line.is_empty() { file.add([" ", "\t"][rng.below(2)]) }
      file.add("#{random_word(edit rng)} {random_word(edit rng)}")
    }

    file.add(["\n", "\r\n"][rng.below(2)])
  }

  expect problem(file) == "none"
  branch = parse(file)
  expect texts(branch.devices) == [core, edge, till, atm, safe]
  expect texts(branch.ports) == [port, uplink]
  expect branch.tables.entries().map(entry => entry.device) == [3, 2]
}
