// Reads a branch file. README.md describes its lines.
import ./evidence { Device, Entry, Evidence, Inventory, Port }

pub type Names { numbers: Map<Text, u32> = Map(), texts: List<Text> = [] }

pub fn Names.text(self, number: u32) -> Str { @texts[number] }

// Returns the name's number, which is the next one if the name is new.
fn Names.number(edit self, name: Str) -> u32 {
  if @numbers.get(name) is some(known) { return known }
  number = u32(@texts.size)
  @numbers[name] = number
  @texts.push(name)
  number
}

pub data Branch { devices: Names, ports: Names, evidence: Evidence }

pub data InvalidBranch { line_number: Int?, reason: Text }

pub InvalidBranch is Shown {
  fn text(self) -> Text {
    if @line_number is some(number) { "line {number}: {@reason}" } else { @reason }
  }
}

data Line { number: Int, keyword: Str, words: List<Str> }

fn Line.invalid(self, reason: Str) -> InvalidBranch {
  InvalidBranch { line_number: @number, reason }
}

// Returns the lines that say something, without their comments.
fn split_lines(text: Str) -> List<Line> {
  var lines = List<Line>()
  for index, raw in text.trim_prefix("\u{feff}").lines() {
    var words = raw.cut('#').0.words().list()
    if words.is_empty() { continue }
    line = Line { number: index + 1, keyword: words.remove(0), words }
    if not (is_printable(line.keyword) and line.words.all(is_printable)) {
      fail line.invalid("a name can't have a control character")
    }

    lines.push(line)
  }

  lines
}

fn is_printable(word: Str) -> Bool {
  for char in word.chars {
    if char.is_unsafe_to_print() { return false }
  }

  true
}

type Reader {
  devices: Names,
  ports: Names = Names {},
  switch_count: Size,
  entries: List<Entry> = [],
}

// Numbers the switches before anything else, since a table may name one before its own lines do.
fn Reader.new(lines: [Line]) -> Reader {
  var devices = Names {}
  for line in lines {
    declared = match line.keyword {
      "switch" => line.words[..]
      "table" => line.words.first_items(1)
      else => continue
    }

    for name in declared { _ = devices.number(name) }
  }

  Reader { switch_count: devices.texts.size, devices }
}

fn Reader.read(edit self, line: Line) {
  match line.keyword {
    "switch" | "host" if line.words.is_empty() =>
      fail line.invalid("expected {line.keyword} NAME...")
    "switch" => {}
    "host" => for name in line.words {
      if @devices.number(name) < @switch_count { fail line.invalid("{name} is a switch") }
    }
    "table" => @read_table(line)
    else => fail line.invalid("a line can't begin with {line.keyword}")
  }
}

fn Reader.read_table(edit self, line: Line) {
  if line.words.size < 2 { fail line.invalid("expected table SWITCH PORT ADDRESS...") }
  if line.words[1] == "?" { fail line.invalid("a port can't be called ?") }
  switch: Device = @devices.number(line.words[0])
  port: Port = @ports.number(line.words[1])
  for name in line.words[2..] {
    device = @devices.number(name)
    @entries.push(Entry { switch, port, device })
  }
}

pub fn parse(text: Str) -> Branch {
  lines = split_lines(text)
  var reader = Reader.new(lines)
  for line in lines { reader.read(line) }

  Reader { devices, ports, switch_count, entries } = take reader
  if devices.texts.is_empty() {
    fail InvalidBranch { line_number: none, reason: "there are no devices" }
  }

  inventory = Inventory { switch_count, device_count: devices.texts.size }
  Branch { devices, ports, evidence: Evidence { inventory, entries } }
}
