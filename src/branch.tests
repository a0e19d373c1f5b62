import random
import ./evidence { Entry }
import ./samples

fn problem(text: Str) -> Text {
  _ = parse(text) catch e { return "{e.line_number else 0}: {e.reason}" }
  "none"
}

fn texts(names: Names) -> List<Text> { List.filled_by(names.size(), at => names.text(u32(at))) }

test "switches are numbered first, wherever they're declared" {
  branch = parse("host atm\ntable core Gi0/1 till edge  # a comment\r\n\n  switch edge\n")
  expect texts(branch.devices) == ["core", "edge", "atm", "till"]
  expect texts(branch.ports) == ["Gi0/1"]
  expect branch.tables.inventory == Inventory { switch_count: 2, device_count: 4 }
  expect branch.tables.entries()
    == [Entry { switch: 0, port: 0, device: 3 }, Entry { switch: 0, port: 0, device: 1 }]
}

test problem {
  "\u{feff}table core 1"      => "none"
  ""                          => "0: there are no devices"
  "# nothing"                 => "0: there are no devices"
  "\nrouter a"                => "2: a line can't begin with router"
  "switch"                    => "1: expected switch NAME..."
  "host"                      => "1: expected host NAME..."
  "table core"                => "1: expected table SWITCH PORT ADDRESS..."
  "table core ? a"            => "1: a port can't be called ?"
  "host core\ntable core 1 a" => "1: core is a switch"
  "host a\u{1b}b"             => "1: a name can't have a control character"
}

test "cables join switches' ports, hosts and hubs" {
  branch = parse("cable h core 3\ncable h a\ncable b h\nswitch core\nhub h")
  expect texts(branch.devices) == ["core", "a", "b"]
  expect branch.real_wiring is some(real)
    and real.places.map(place => (place.node, place.parent)) == [(0, 0), (3, 0), (1, 1), (2, 1)]
  expect parse("switch core").real_wiring is none
}

test "cables have to make a tree" {
  ends = "expected a cable's two ends, each SWITCH PORT, HOST or HUB"
  expect problem("switch s\ncable {each("", "a", "a s", "s 1", "a b c")}") == "2: {ends}"
  expect problem("hub s\ntable s 1") == "1: s is a switch"
  expect problem("hub h\ntable s 1 h") == "2: h is a hub, which has no address"
  expect problem("switch s\ncable s 1 a\ncable s 1 b") == "3: that port or host already has a cable"
  expect problem("switch s t\ncable s 1 t 1\ncable s 2 t 2") == "3: this cable is part of a loop"
  expect problem("table s 1 a\ncable s 1 b") == "0: no cables lead from s to a"
  expect problem("switch s\nhub h\ncable s 1 b") == "0: no cables lead from s to h"
}

test "hosts are numbered as they're met, even after blocks that had no new ones" {
  var splitter = new_splitter()
  for lines in [
    "table s 1 a\n",
    "table s 1 a\n",
    "table s 1 a\nhost b\ntable s 2 s c b a\n",
    "table s 3 a d c",
  ] {
    splitter.add(splitter.draft(lines))
  }

  branch = from_words(splitter)
  expect texts(branch.devices) == ["s", "a", "b", "c", "d"]
  expect branch.tables.entries().map(entry => entry.device) == [1, 1, 1, 0, 3, 2, 1, 1, 4, 3]
}

// Unicode's characters that end a line, apart from LF.
const other_breaks: List<Text> = ["\r", "\u{b}", "\u{c}", "\u{85}", "\u{2028}", "\u{2029}"]

test "no line is read as part of the one before, or of its comment" (seed: u32) {
  var rng = random.new(seed)
  lines = samples.branch_file(seed, max_switches: 6).lines().map(line => "{line}") + ["switch sw0"]
  count = 1 + rng.below(lines.size - 1)
  (before, after) = (lines[..count].join("\r\n"), lines[count..].join("\n"))
  for comment in ["", " ", " # a note"] {
    for line_break in other_breaks {
      expect problem("{before}{comment}{line_break}{after}").starts_with("{count}: ")
    }
  }
}

// A terminal's log may have spare CRs, and a printed listing has form feeds between its pages.
test "a CR or a form feed beside a line feed changes nothing" (seed: u32) {
  file = samples.branch_file(seed, max_switches: 6)
  expected = parse(file)
  for line_end in ["\r\n", "\r\r\n", "\n\r", "\n\u{c}", "\r\n\u{c}\r\n", " # a note\r \r\n"] {
    branch = parse(file.replace("\n", line_end))
    expect texts(branch.devices) == texts(expected.devices)
    expect texts(branch.ports) == texts(expected.ports)
    expect branch.tables.entries() == expected.tables.entries()
  }
}

test "white space of any kind either parts two names or is refused" {
  for code in u32(0)..=0x10ffff {
    space = Char.of(code) else continue
    if not space.is_space() or space == '\n' { continue }
    file = "host a{space}b"
    if space is ' ' | '\t' {
      expect texts(parse(file).devices) == ["a", "b"]
    } else {
      expect problem(file).starts_with("1: ")
    }
  }
}

// Any printable ASCII but a space, with # far more often than its share.
fn random_word(edit rng: random.Rng) -> Text {
  var word = ""
  for _ in 0..1 + rng.below(12) {
    word.push_char(if rng.below(4) == 0 { '#' } else { Char(u8(33 + rng.below(94))) })
  }

  word
}

test "every word outside a comment is read whole, in every kind of line" (seed: u32) {
  var rng = random.new(seed)
  script = each("", "é")
  [core, edge, hub, till, atm, safe, port, uplink] =
    List.filled_by(8, index => "{index}{script}{random_word(edit rng)}") else panic("there are 8")
  lines = [
    "",
    "switch {core} {edge}",
    "host {till}",
    "hub {hub}",
    "table {core} {port} {atm} {till}",
    "cable {core} {port} {hub}",
    "cable {hub} {edge} {uplink}",
    "cable {hub} {atm}",
    "cable {hub} {till}",
    "cable {edge} {port} {safe}",
  ]

  var file = each("", "\u{feff}")
  has_comments = each(false, true)
  for line in lines {
    file.add(["", " ", "\t", "\u{c}"][rng.below(if has_comments { 4 } else { 3 })] + line)
    if has_comments and rng.below(3) > 0 {
      if not line.is_empty() { file.add([" ", "\t"][rng.below(2)]) }
      file.add("#{random_word(edit rng)} {random_word(edit rng)}")
    }

    file.add(["\n", "\r\n"][rng.below(2)])
  }

  expect problem(file) == "none"
  branch = parse(file)
  expect texts(branch.devices) == [core, edge, till, atm, safe]
  expect texts(branch.ports) == [port, uplink]
  expect branch.tables.entries().map(entry => entry.device) == [3, 2]
}

// Puts some of the name's letters in capitals, and always its first.
fn respelled(name: Str, edit rng: random.Rng) -> Text {
  var spelling = ""
  for at in 0..name.size {
    letter = name[at..at + 1]
    is_capital = spelling == name[..at] or rng.below(2) == 0
    spelling.add(if is_capital { letter.upper_ascii() } else { letter })
  }

  spelling
}

test "a device that's respelled anywhere is refused, with both spellings" (seed: u32) {
  var rng = random.new(seed)
  file = samples.branch_file(seed, max_switches: 4)
  lines = file.lines().map(line => line.words().map(word => "{word}"))
  for row, words in lines {
    for column in 1..words.size {
      name = words[column]
      is_port = name.to_int() is not none
      if is_port or lines.sum(line => line.count(word => word == name)) == 1 { continue }
      spelling = respelled(name, edit rng)
      var changed = copy lines
      changed[row][column] = spelling
      message = problem(changed.map(line => line.join(" ")).join("\n"))
      expect message.words().has(name) and message.words().has(spelling)
    }
  }
}

test "two names clash just when they differ by the case of A to Z" {
  // After ASCII come two accented letters, two Cyrillic ones and the Kelvin sign.
  chars = List.filled_by(94, index => Char(u8(33 + index))) + "éÉаА\u{212a}".char_list()
  (small, capitals) = ("abcdefghijklmnopqrstuvwxyz", "ABCDEFGHIJKLMNOPQRSTUVWXYZ")
  pairs = List.filled_by(26, at => (Char(capitals[at]), Char(small[at])))
  stem = each("X", "a-long-Name-")
  for index, first in chars {
    for second in chars[index + 1..] {
      (one, other) = ("{stem}{first}", "{stem}{second}")
      clash = "0: the names {one} and {other} differ only in case"
      expect problem("host {one} {other}")
        == if pairs.has((first, second)) { clash } else { "none" }
    }
  }
}

const invisible_codes: List<Text> = [
  "00AD", "200B", "200C", "200D", "2060", "2061", "2062", "2063", "2064", "FEFF",
]

test "an invisible character is refused anywhere but in a comment" {
  code = each(invisible_codes)
  char = Char.of(u32(code.parse_digits(16) else panic("it's hex"))) else panic("it's a character")
  line = each("table s 1 a#1", "cable s 1 a", "switch t", "host a", "hub h", "")
  ending = each("", " # a note", "#")
  for at in 0..=line.size {
    changed = "{line[..at]}{char}{line[at..]}{ending}"
    refusal = "a word can't have the invisible character U+{code}"
    expect problem("switch s\n{changed}") == "2: {refusal}"
    expect problem("\u{feff}{changed}\nswitch s") == "1: {refusal}"
  }

  expect problem("switch s\n{line} #{char} a{char}") == "none"
}

test "no other character is called invisible" {
  for code in u32(0x80)..=0xffff {
    char = Char.of(code) else continue
    is_refused = problem("host a{char}").contains("invisible")
    expect is_refused == invisible_codes.has(Int(code).hex(4).upper_ascii())
  }
}
