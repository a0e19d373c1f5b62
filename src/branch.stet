// Reads a branch file. README.md describes its lines.
import parallel
import ./evidence { Device, Inventory, Port }
import ./names { Names }
import ./tables { Run, Tables }
import ./wiring { Cable, End, Wiring }
import ./words { Block, Splitter }

pub data Branch {
  devices: Names,
  ports: Names,
  tables: Tables,
  real_wiring: Wiring?,  // This is only for the simulator, and no survey ever sees it.
}

pub data InvalidBranch { line_number: Int? = none, reason: Text }

pub InvalidBranch is Shown {
  fn text(self) -> Text {
    if @line_number is some(number) { "line {number}: {@reason}" } else { @reason }
  }
}

// A word of the file, by its number in the vocabulary.
type Word = u32

type Keyword = table | cable | switch | host | hub

// The words that Reader looks for. Each keyword's number is its position.
pub fn new_splitter() -> Splitter {
  Splitter.new(Keyword.all.map(keyword => "{keyword.name}") + ["?"])
}

const question_mark = Keyword.all.size

inline fn keyword_of(word: Word) -> Keyword? { try Keyword.all.get(word) }

// Passes on the number, the keyword and the other words of each line that has a keyword.
inline fn for_each_line(blocks: [Block], visit: fn(Int, Keyword, [Word])) {
  var number = 0
  for block in blocks {
    var start: u32 = 0
    for end in block.line_ends {
      number += 1
      if start < end and keyword_of(block.words[start]) is some(keyword) {
        visit(number, keyword, block.words[start + 1..end])
      }

      start = end
    }
  }
}

// Numbers the words that play one part, in the order that they're met. `numbers` has one more than
// each word's number, or 0.
type Numbering { numbers: List<u32>, words: List<Word> = [] }

fn Numbering.new(vocabulary: Names) -> Numbering {
  Numbering { numbers: List.filled(vocabulary.size(), 0) }
}

inline fn Numbering.get(self, word: Word) -> u32? {
  if @numbers[word] == 0 { none } else { @numbers[word] - 1 }
}

inline fn Numbering.number(edit self, word: Word) -> u32 {
  if @get(word) is some(known) { return known }
  @words.push(word)
  @numbers[word] = u32(@words.size)
  u32(@words.size - 1)
}

type Reader {
  vocabulary: read Names,
  devices: Numbering,
  hubs: Numbering,
  ports: Numbering,
  switch_count: Size,
  is_a_switch_a_hub: Bool,
  line_number: Int = 0,
  runs: List<Run> = [],
  cables: List<Cable> = [],  // Until the devices have been counted, hubs count down from last_node.
}

const last_node = u32.max_value()

// Numbers the switches and hubs first, since a line may name one before it's declared.
fn Reader.new(vocabulary: Names, blocks: [Block]) -> Reader {
  from vocabulary

  var devices = Numbering.new(vocabulary), hubs = Numbering.new(vocabulary)
  var table_count: Size = 0, cable_count: Size = 0
  for_each_line(blocks, (_, keyword, words) => match keyword {
    :switch => for name in words { _ = devices.number(name) }
    :table => {
      table_count += 1
      if words.first() is some(name) { _ = devices.number(name) }
    }
    :hub => for name in words { _ = hubs.number(name) }
    :cable => cable_count += 1
    :host => {}
  })

  is_a_switch_a_hub = hubs.words.any(name => devices.get(name) is not none)
  ports = Numbering.new(vocabulary)
  var reader = Reader {
    vocabulary,
    switch_count: devices.words.size,
    is_a_switch_a_hub,
    devices,
    hubs,
    ports,
  }

  reader.runs.reserve_exact(table_count)
  reader.cables.reserve_exact(cable_count)
  reader
}

fn Reader.invalid(self, reason: Str) -> InvalidBranch {
  InvalidBranch { line_number: @line_number, reason }
}

inline fn Reader.is_switch(self, name: Word) -> Bool {
  @devices.get(name) is some(device) and device < @switch_count
}

// Any name that isn't a switch's or a hub's is a host's.
inline fn Reader.device(edit self, name: Word) -> Device {
  if @devices.get(name) is some(device) and not @is_a_switch_a_hub { return device }
  if @hubs.get(name) is not none {
    fail @invalid("{@vocabulary.text(name)} is a hub, which has no address")
  }

  @devices.number(name)
}

inline fn Reader.port(edit self, name: Word) -> Port {
  if name == question_mark { fail @invalid("a port can't be called ?") }
  @ports.number(name)
}

// The words that are a table's addresses are replaced with the devices' numbers, where they lie.
fn Reader.read_blocks(edit self, edit blocks: [Block]) {
  var done = List.filled(blocks.size, u32(0)), has_run_ahead = @is_a_switch_a_hub
  for index in 0..blocks.size {
    (device_count, run_count) = (@devices.words.size, @runs.size)
    @read_block(u32(index), edit blocks[index], done[index])

    // Devices are numbered as they're met. Once that seems to be over, all cores can go ahead.
    if not has_run_ahead and @devices.words.size == device_count and @runs.size > run_count {
      has_run_ahead = true
      parallel.each_index(blocks.size, later => {
        if later > index {
          done[later] = number_known_addresses(@devices, edit blocks[later])
        }
      })
    }
  }
}

// Replaces a block's addresses up to the first that has no number, and returns where it stopped.
fn number_known_addresses(devices: Numbering, edit block: Block) -> u32 {
  var from: u32 = 0
  for to in block.line_ends {
    start = replace(edit from, to)
    if to - start < 4 or keyword_of(block.words[start]) != :table { continue }
    for offset, edit word in block.words[start + 3..to] {
      word = devices.get(word) else return start + 3 + u32(offset)
    }
  }

  from
}

// The addresses before `done` have been replaced already.
fn Reader.read_block(edit self, index: u32, edit block: Block, done: u32) {
  var from: u32 = 0
  for to in block.line_ends {
    @line_number += 1
    start = replace(edit from, to)
    if start == to { continue }
    keyword = keyword_of(block.words[start])
      else fail @invalid("a line can't begin with {@vocabulary.text(block.words[start])}")
    words = block.words[start + 1..to]
    match keyword {
      :switch | :host | :hub => @read_names(keyword, words)
      :cable => @read_cable(words)
      :table => {
        if words.size < 2 { fail @invalid("expected table SWITCH PORT ADDRESS...") }
        switch = @device(words[0])
        run = Run { switch, port: @port(words[1]), block: index, from: start + 3, to }
        if words.size > 2 { @runs.push(run) }
        if done >= to { continue }
        for edit word in block.words[max(run.from, done)..to] { word = @device(word) }
      }
    }
  }
}

fn Reader.read_names(edit self, keyword: Keyword, names: [Word]) {
  if names.is_empty() { fail @invalid("expected {keyword.name} NAME...") }
  if keyword is :switch { return }
  for name in names {
    if @is_switch(name) { fail @invalid("{@vocabulary.text(name)} is a switch") }
    if keyword is :host { _ = @device(name) }
  }
}

const malformed_cable = "expected a cable's two ends, each SWITCH PORT, HOST or HUB"

inline fn Reader.read_cable(edit self, words: [Word]) {
  var ends = [End { node: 0 }; 2], count = 0, next = 0
  while next < words.size {
    name = words[next]
    next += 1
    end = if @hubs.get(name) is some(hub) {
      End { node: last_node - hub }
    } else if @is_switch(name) {
      if next == words.size { fail @invalid(malformed_cable) }
      next += 1
      End { node: @device(name), port: @port(words[next - 1]) }
    } else {
      End { node: @device(name) }
    }

    if count < 2 { ends[count] = end }
    count += 1
  }

  if count != 2 { fail @invalid(malformed_cable) }
  @cables.push(Cable { a: ends[0], b: ends[1] })
}

fn Reader.check_spellings(self) {
  (first, second) = @vocabulary.find_case_clash(@devices.words + @hubs.words) else return
  names = "{@vocabulary.text(first)} and {@vocabulary.text(second)}"
  fail InvalidBranch { reason: "the names {names} differ only in case" }
}

fn invalid_cable(blocks: [Block], index: Size, reason: Str) -> InvalidBranch {
  var numbers = List<Int>()
  for_each_line(blocks, (number, keyword, _) => if keyword is :cable { numbers.push(number) })
  InvalidBranch { line_number: numbers[index], reason }
}

// Keeps the words of just the blocks that have entries.
fn Reader.take_tables(edit self, inventory: Inventory, take blocks: List<Block>) -> Tables {
  var is_used = List.filled(blocks.size, false), kept = List<Frozen<List<Device>>>()
  for run in @runs { is_used[run.block] = true }
  for index, block in take blocks {
    kept.push(Frozen.of(if is_used[index] { take block.words } else { [] }))
  }

  Tables.new(inventory, kept, @runs.take())
}

fn Reader.take_wiring(edit self, inventory: Inventory, blocks: [Block]) -> Wiring? {
  var cables = @cables.take()
  if cables.is_empty() { return none }
  count = u32(inventory.device_count)
  for edit cable in cables {
    if cable.a.node >= count { cable.a.node = count + (last_node - cable.a.node) }
    if cable.b.node >= count { cable.b.node = count + (last_node - cable.b.node) }
  }

  Wiring.new(inventory, @hubs.words.size, cables) catch problem {
    fail match problem {
      :port_in_use(index) => invalid_cable(blocks, index, "that port or host already has a cable")
      :closes_loop(index) => invalid_cable(blocks, index, "this cable is part of a loop")
      :cut_off(node) => {
        nodes = @vocabulary.select(@devices.words + @hubs.words)
        InvalidBranch { reason: "no cables lead from {nodes.text(0)} to {nodes.text(node)}" }
      }
    }
  }
}

// The splitter has to come from new_splitter, and to have been given the whole file.
pub fn from_words(take splitter: Splitter) -> Branch {
  var (vocabulary, blocks) = splitter.finish() catch problem {
    fail match problem {
      :not_utf8 => InvalidBranch { reason: "the file isn't UTF-8" }
      :flawed(line_number, flaw) => InvalidBranch { line_number, reason: flaw.message() }
    }
  }

  var reader = Reader.new(vocabulary, blocks)
  reader.read_blocks(edit blocks) catch problem {
    // A switch that's in the wrong case is taken for a host, which makes its cable look malformed.
    reader.check_spellings()
    fail problem
  }

  reader.check_spellings()
  device_count = reader.devices.words.size
  if device_count == 0 { fail InvalidBranch { reason: "there are no devices" } }
  inventory = Inventory { switch_count: reader.switch_count, device_count }
  real_wiring = reader.take_wiring(inventory, blocks)
  Branch {
    devices: vocabulary.select(reader.devices.words),
    ports: vocabulary.select(reader.ports.words),
    tables: reader.take_tables(inventory, blocks),
    real_wiring,
  }
}

pub fn parse(text: Str) -> Branch {
  var splitter = new_splitter()
  splitter.begin(text)
  from_words(splitter)
}
