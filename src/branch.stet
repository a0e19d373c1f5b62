// Reads a branch file. README.md describes its lines.
import ./evidence { Device, Entry, Evidence, Inventory, Port }
import ./names { Names }
import ./wiring { Cable, End, Wiring }
import ./words { Block, Splitter }

pub data Branch {
  devices: Names,
  ports: Names,
  evidence: Evidence,
  real_wiring: Wiring?,  // This is only for the simulator, and the mapper never sees it.
}

pub data InvalidBranch { line_number: Int? = none, reason: Text }

pub InvalidBranch is Shown {
  fn text(self) -> Text {
    if @line_number is some(number) { "line {number}: {@reason}" } else { @reason }
  }
}

// A word of the file, by its number in the vocabulary.
type Word = u32

type Keyword = table | cable | switch | host | hub

// The words that Reader looks for. Each keyword's number is its position.
pub fn new_splitter() -> Splitter {
  Splitter.new(Keyword.all.map(keyword => "{keyword.name}") + ["?"])
}

const question_mark = Keyword.all.size

data Line { number: Int, first: Word, words: [Word] }

inline fn Line.keyword(self) -> Keyword? { try Keyword.all.get(@first) }

fn Line.invalid(self, reason: Str) -> InvalidBranch {
  InvalidBranch { line_number: @number, reason }
}

// Passes on the lines that say something.
inline fn for_each_line<E>(blocks: [Block], visit: fn(Line) fails E) {
  var number = 0
  for block in blocks {
    var start: u32 = 0
    for end in block.line_ends {
      number += 1
      if start < end {
        visit(Line { number, first: block.words[start], words: block.words[start + 1..end] })
      }

      start = end
    }
  }
}

// Numbers the words that play one part, in the order that they're met. `numbers` has one more than
// each word's number, or 0.
type Numbering { numbers: List<u32>, words: List<Word> = [] }

fn Numbering.new(vocabulary: Names) -> Numbering {
  Numbering { numbers: List.filled(vocabulary.size(), 0) }
}

inline fn Numbering.get(self, word: Word) -> u32? {
  if @numbers[word] == 0 { none } else { @numbers[word] - 1 }
}

inline fn Numbering.number(edit self, word: Word) -> u32 {
  if @get(word) is some(known) { return known }
  @words.push(word)
  @numbers[word] = u32(@words.size)
  u32(@words.size - 1)
}

type Reader {
  vocabulary: read Names,
  devices: Numbering,
  hubs: Numbering,
  ports: Numbering,
  switch_count: Size,
  entries: List<Entry> = [],
  cables: List<Cable> = [],  // Until the devices have been counted, hubs count down from last_node.
}

const last_node = u32.max_value()

// Numbers the switches and hubs first, since a line may name one before it's declared.
fn Reader.new(vocabulary: Names, blocks: [Block]) -> Reader {
  var devices = Numbering.new(vocabulary), hubs = Numbering.new(vocabulary)
  for_each_line(blocks, line => match line.keyword() {
    some(:switch) => for name in line.words { _ = devices.number(name) }
    some(:table) => if line.words.first() is some(name) { _ = devices.number(name) }
    some(:hub) => for name in line.words { _ = hubs.number(name) }
    else => {}
  })

  ports = Numbering.new(vocabulary)
  Reader { vocabulary, switch_count: devices.words.size, devices, hubs, ports }
}

inline fn Reader.is_switch(self, name: Word) -> Bool {
  @devices.get(name) is some(device) and device < @switch_count
}

// Any name that isn't a switch's or a hub's is a host's.
inline fn Reader.device(edit self, line: Line, name: Word) -> Device {
  if @hubs.get(name) is not none {
    fail line.invalid("{@vocabulary.text(name)} is a hub, which has no address")
  }

  @devices.number(name)
}

inline fn Reader.port(edit self, line: Line, name: Word) -> Port {
  if name == question_mark { fail line.invalid("a port can't be called ?") }
  @ports.number(name)
}

fn Reader.read(edit self, line: Line) {
  keyword =
    line.keyword() else fail line.invalid("a line can't begin with {@vocabulary.text(line.first)}")
  match keyword {
    :switch | :host | :hub if line.words.is_empty() =>
      fail line.invalid("expected {keyword.name} NAME...")
    :switch => {}
    :host | :hub => for name in line.words {
      if @is_switch(name) { fail line.invalid("{@vocabulary.text(name)} is a switch") }
      if keyword is :host { _ = @device(line, name) }
    }
    :table => @read_table(line)
    :cable => @read_cable(line)
  }
}

fn Reader.read_table(edit self, line: Line) {
  if line.words.size < 2 { fail line.invalid("expected table SWITCH PORT ADDRESS...") }
  switch = @device(line, line.words[0])
  port = @port(line, line.words[1])
  for name in line.words[2..] {
    device = @device(line, name)
    @entries.push(Entry { switch, port, device })
  }
}

const malformed_cable = "expected a cable's two ends, each SWITCH PORT, HOST or HUB"

fn Reader.read_cable(edit self, line: Line) {
  var ends = [End { node: 0 }; 2], count = 0, next = 0
  while next < line.words.size {
    name = line.words[next]
    next += 1
    end = if @hubs.get(name) is some(hub) {
      End { node: last_node - hub }
    } else if @is_switch(name) {
      if next == line.words.size { fail line.invalid(malformed_cable) }
      next += 1
      End { node: @device(line, name), port: @port(line, line.words[next - 1]) }
    } else {
      End { node: @device(line, name) }
    }

    if count < 2 { ends[count] = end }
    count += 1
  }

  if count != 2 { fail line.invalid(malformed_cable) }
  @cables.push(Cable { a: ends[0], b: ends[1] })
}

fn invalid_cable(blocks: [Block], index: Size, reason: Str) -> InvalidBranch {
  var numbers = List<Int>()
  for_each_line(blocks, line => if line.keyword() == :cable { numbers.push(line.number) })
  InvalidBranch { line_number: numbers[index], reason }
}

fn Reader.take_wiring(edit self, inventory: Inventory, blocks: [Block]) -> Wiring? {
  var cables = @cables.take()
  if cables.is_empty() { return none }
  count = u32(inventory.device_count)
  for edit cable in cables {
    if cable.a.node >= count { cable.a.node = count + (last_node - cable.a.node) }
    if cable.b.node >= count { cable.b.node = count + (last_node - cable.b.node) }
  }

  Wiring.new(inventory, @hubs.words.size, cables) catch problem {
    fail match problem {
      :port_in_use(index) => invalid_cable(blocks, index, "that port or host already has a cable")
      :closes_loop(index) => invalid_cable(blocks, index, "this cable is part of a loop")
      :cut_off(node) => {
        nodes = @vocabulary.select(@devices.words + @hubs.words)
        InvalidBranch { reason: "no cables lead from {nodes.text(0)} to {nodes.text(node)}" }
      }
    }
  }
}

// The splitter has to come from new_splitter, and to have been given the whole file.
pub fn from_words(take splitter: Splitter) -> Branch {
  (vocabulary, blocks) = splitter.finish() catch problem {
    fail match problem {
      :not_utf8 => InvalidBranch { reason: "the file isn't UTF-8" }
      :control_character(line_number) => InvalidBranch {
        line_number,
        reason: "a name can't have a control character",
      }
    }
  }

  var reader = Reader.new(vocabulary, blocks)
  for_each_line(blocks, line => reader.read(line))

  device_count = reader.devices.words.size
  if device_count == 0 { fail InvalidBranch { reason: "there are no devices" } }
  inventory = Inventory { switch_count: reader.switch_count, device_count }
  real_wiring = reader.take_wiring(inventory, blocks)
  Branch {
    devices: vocabulary.select(reader.devices.words),
    ports: vocabulary.select(reader.ports.words),
    evidence: Evidence { inventory, entries: reader.entries.take() },
    real_wiring,
  }
}

pub fn parse(text: Str) -> Branch {
  var splitter = new_splitter()
  splitter.add(text)
  from_words(splitter)
}
