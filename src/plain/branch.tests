// Reads a branch file. README.md describes its lines.
import ./evidence { Device, Entry, Evidence, Inventory, Port }
import ./wiring { Cable, End, Wiring }

pub type Names { numbers: Map<Text, u32> = Map(), texts: List<Text> = [] }

pub fn Names.text(self, number: u32) -> Str { @texts[number] }

pub fn Names.find(self, name: Str) -> u32? { try @numbers.get(name) }

// Returns the name's number, which is the next one if the name is new.
fn Names.number(edit self, name: Str) -> u32 {
  if @numbers.get(name) is some(known) { return known }
  number = u32(@texts.size)
  @numbers[name] = number
  @texts.push(name)
  number
}

pub fn Names.select(self, numbers: [u32]) -> Names {
  var names = Names {}
  for number in numbers { _ = names.number(@text(number)) }
  names
}

pub data Branch {
  devices: Names,
  ports: Names,
  evidence: Evidence,
  real_wiring: Wiring?,  // This is only for the simulator, and the mapper never sees it.
}

pub data InvalidBranch { line_number: Int? = none, reason: Text }

pub InvalidBranch is Shown {
  fn text(self) -> Text {
    if @line_number is some(number) { "line {number}: {@reason}" } else { @reason }
  }
}

data Line { number: Int, keyword: Str, words: List<Str> }

fn Line.invalid(self, reason: Str) -> InvalidBranch {
  InvalidBranch { line_number: @number, reason }
}

// Returns the lines that say something, without their comments.
fn split_lines(text: Str) -> List<Line> {
  var lines = List<Line>()

  // `lines` drops a byte order mark from the start.
  for index, raw in text.lines() {
    var words = raw.words().list()
    if words.find_where(word => word.starts_with("#")) is some(comment) { words.truncate(comment) }
    number = index + 1
    for word in words { check_word(word, number) }
    if "\r\u{b}\u{c}\u{85}\u{2028}\u{2029}".char_list().any(end => raw.trim().contains("{end}")) {
      fail InvalidBranch { line_number: number, reason: "a line has to end with LF or CR LF" }
    }

    if not words.is_empty() { lines.push(Line { number, keyword: words.remove(0), words }) }
  }

  lines
}

const invisible = "\u{ad}\u{200b}\u{200c}\u{200d}\u{2060}\u{2061}\u{2062}\u{2063}\u{2064}\u{feff}"

fn check_word(word: Str, line_number: Int) {
  for char in word.chars {
    if char.is_unsafe_to_print() {
      fail InvalidBranch { line_number, reason: "a name can't have a control character" }
    }

    if char.is_space() {
      fail InvalidBranch { line_number, reason: "only plain spaces and tabs can separate words" }
    }

    if invisible.contains("{char}") {
      code = Int(char).hex(4).upper_ascii()
      fail InvalidBranch {
        line_number,
        reason: "a word can't have the invisible character U+{code}",
      }
    }
  }
}

type Reader {
  devices: Names,
  hubs: Names,
  switch_count: Size,
  ports: Names = Names {},
  entries: List<Entry> = [],
}

// Numbers the switches and hubs first, since a line may name one before it's declared.
fn Reader.new(lines: [Line]) -> Reader {
  var devices = Names {}, hubs = Names {}
  for line in lines {
    match line.keyword {
      "switch" => for name in line.words { _ = devices.number(name) }
      "table" => if line.words.first() is some(name) { _ = devices.number(name) }
      "hub" => for name in line.words { _ = hubs.number(name) }
      else => {}
    }
  }

  Reader { switch_count: devices.texts.size, devices, hubs }
}

fn Reader.is_switch(self, name: Str) -> Bool {
  @devices.numbers.get(name) is some(device) and device < @switch_count
}

// Any name that isn't a switch's or a hub's is a host's.
fn Reader.device(edit self, line: Line, name: Str) -> Device {
  if @hubs.numbers.has(name) { fail line.invalid("{name} is a hub, which has no address") }
  @devices.number(name)
}

fn Reader.port(edit self, line: Line, name: Str) -> Port {
  if name == "?" { fail line.invalid("a port can't be called ?") }
  @ports.number(name)
}

fn Reader.read(edit self, line: Line) {
  match line.keyword {
    "switch" | "host" | "hub" if line.words.is_empty() =>
      fail line.invalid("expected {line.keyword} NAME...")
    "switch" => {}
    "host" | "hub" => for name in line.words {
      if @is_switch(name) { fail line.invalid("{name} is a switch") }
      if line.keyword == "host" { _ = @device(line, name) }
    }
    "table" => @read_table(line)
    "cable" => _ = @read_cable(line)
    else => fail line.invalid("a line can't begin with {line.keyword}")
  }
}

fn Reader.read_table(edit self, line: Line) {
  if line.words.size < 2 { fail line.invalid("expected table SWITCH PORT ADDRESS...") }
  switch = @device(line, line.words[0])
  port = @port(line, line.words[1])
  for name in line.words[2..] {
    device = @device(line, name)
    @entries.push(Entry { switch, port, device })
  }
}

// Hubs are numbered after the devices, so the result is only right once every line has been read.
fn Reader.read_cable(edit self, line: Line) -> Cable {
  malformed = line.invalid("expected a cable's two ends, each SWITCH PORT, HOST or HUB")
  var ends = List<End>(), next = 0
  while line.words.get(next) is some(name) {
    next += 1
    if @hubs.numbers.get(name) is some(hub) {
      ends.push(End { node: u32(@devices.texts.size + hub) })
    } else if @is_switch(name) {
      port_name = line.words.get(next) else fail malformed
      next += 1
      ends.push(End { node: @device(line, name), port: @port(line, port_name) })
    } else {
      ends.push(End { node: @device(line, name) })
    }
  }

  [a, b] = ends else fail malformed
  Cable { a, b }
}

fn Reader.read_wiring(edit self, inventory: Inventory, cable_lines: [Line]) -> Wiring {
  cables = cable_lines.map(line => @read_cable(line))
  Wiring.new(inventory, @hubs.texts.size, cables) catch problem {
    fail match problem {
      :port_in_use(index) => cable_lines[index].invalid("that port or host already has a cable")
      :closes_loop(index) => cable_lines[index].invalid("this cable is part of a loop")
      :cut_off(node) => {
        names = @devices.texts + @hubs.texts
        InvalidBranch { reason: "no cables lead from {names[0]} to {names[node]}" }
      }
    }
  }
}

fn Reader.check_spellings(self) {
  var spellings = Map<Text, Text>()
  for name in @devices.texts + @hubs.texts {
    first = spellings.get_or_insert(name.lower_ascii(), name)
    if first != name {
      fail InvalidBranch { reason: "the names {first} and {name} differ only in case" }
    }
  }
}

pub fn parse(text: Str) -> Branch {
  lines = split_lines(text)
  var reader = Reader.new(lines)
  for line in lines {
    reader.read(line) catch problem {
      reader.check_spellings()
      fail problem
    }
  }

  reader.check_spellings()
  if reader.devices.texts.is_empty() { fail InvalidBranch { reason: "there are no devices" } }
  inventory = Inventory {
    switch_count: reader.switch_count,
    device_count: reader.devices.texts.size,
  }

  cable_lines = lines.filter(line => line.keyword == "cable")
  real_wiring = if cable_lines.is_empty() {
    none
  } else {
    some(reader.read_wiring(inventory, cable_lines))
  }

  Reader { devices, ports, entries, .. } = take reader
  Branch { devices, ports, evidence: Evidence { inventory, entries }, real_wiring }
}
