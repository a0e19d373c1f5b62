// Splits a file into lines and words, and replaces each word with a number.
import masks
import ./names { Dictionary, Key, Names }

// Some whole lines. Each line's words end where the next one's begin.
pub data Block { words: List<u32>, line_ends: List<u32> }

pub type Flaw = control_character | odd_space | invisible(Char) | inner_break

pub fn Flaw.message(self) -> Text {
  match self {
    :control_character => "a name can't have a control character"
    :odd_space => "only plain spaces and tabs can separate words"
    :invisible(char) =>
      "a word can't have the invisible character U+{Int(char).hex(4).upper_ascii()}"
    :inner_break => "a line has to end with LF or CR LF"
  }
}

pub type Problem = not_utf8 | flawed(line_number: Int, flaw: Flaw)

pub type Splitter {
  dictionary: Dictionary,
  blocks: List<Block> = [],
  line_count: Size = 0,
  problem: Problem? = none,
}

// These words get the first numbers. There has to be one, and the first has to be a short one.
pub fn Splitter.new(keywords: [Text]) -> Splitter {
  var dictionary = Dictionary.new(keywords[0])
  for keyword in keywords { _ = dictionary.number(keyword) }
  Splitter { dictionary }
}

pub fn Splitter.finish(take self) -> (Names, List<Block>) {
  if @problem is some(problem) { fail problem }
  Splitter { dictionary, blocks, .. } = take self
  (dictionary.into_names(), blocks)
}

const byte_order_mark = "\u{feff}"

// Takes the first lines of the file. Here and below, only the last line of the file may lack its
// line feed.
pub fn Splitter.begin(edit self, lines: [u8]) {
  @add(@draft(lines.strip_prefix(byte_order_mark) else lines))
}

// A block that lacks the words that weren't in the dictionary. Many can be drafted at once.
pub type Draft {
  block: Block = Block { words: [], line_ends: [] },
  new_words: List<(u32, Key)> = [],  // Each has its index in the block.
  new_long_words: List<u8> = [],     // These have the key 0, and each ends with a space.
  problem: Problem? = none,          // Its line is counted from the start of the block.
}

pub fn Draft.has_many_new_words(self) -> Bool { @new_words.size * 16 > @block.words.size }

pub fn Splitter.draft(self, lines: [u8]) -> Draft {
  if is_plain(lines) { return look_up_words(@dictionary, lines) }
  cleaned = clean(lines) catch problem { return Draft { problem } }
  look_up_words(@dictionary, cleaned)
}

// Drafts have to be added in the order of the file.
pub fn Splitter.add(edit self, take draft: Draft) {
  match draft.problem {
    some(:not_utf8) => @problem = :not_utf8
    some(:flawed(line, flaw)) => @problem = @problem else :flawed(@line_count + line, flaw)
    none => {}
  }

  var long_words = draft.new_long_words.words()
  for next, (index, key) in draft.new_words {
    if draft.new_words.get(next + 8) is some((_, later)) { @dictionary.prefetch(later) }
    draft.block.words[index] = if key != 0 {
      @dictionary.number_short(key)
    } else {
      @dictionary.number(long_words.next() else panic("each long word was kept"))
    }
  }

  @line_count += draft.block.line_ends.size
  @blocks.push(take draft.block)
}

// Returns the lines without their comments. The only control characters left are white space.
fn clean(lines: [u8]) -> List<u8> {
  text = lines.utf8() else fail Problem.not_utf8
  var cleaned = List<u8>(), line_number = 0
  for line in text.trim_suffix("\n").split('\n') {
    line_number += 1
    if find_flaw(line) is some(flaw) { fail Problem.flawed(line_number, flaw) }
    cleaned.extend(without_comment(line))
    cleaned.push('\n')
  }

  cleaned
}

// A # only begins a comment at the start of a word.
fn without_comment(line: Str) -> Str {
  var from = 0
  while line.bytes[from..].find('#') is some(offset) {
    at = from + offset
    if at == 0 or line[at - 1].is_space() { return line[..at] }
    from = at + 1
  }

  line
}

fn is_invisible(char: Char) -> Bool {
  char is '\u{ad}' | '\u{200b}'..='\u{200d}' | '\u{2060}'..='\u{2064}' | '\u{feff}'
}

// Finds what isn't safe to print, makes two words look like the same one, or makes a line look like
// more words or lines than it's read as.
fn find_flaw(line: Str) -> Flaw? {
  if is_plain(line) { return none }
  for char in without_comment(line).chars {
    if char is ' ' | '\t' | '\r' | '\u{c}' { continue }
    if char.is_unsafe_to_print() { return :control_character }
    if char.is_space() { return :odd_space }
    if is_invisible(char) { return :invisible(char) }
  }

  for char in line.trim().chars {
    if char is '\r' | '\u{b}' | '\u{c}' | '\u{85}' | '\u{2028}' | '\u{2029}' { return :inner_break }
  }

  none
}

// Plain text is printable ASCII, tabs, LF and CR LF, with no comments.
simd fn is_plain(text: [u8]) -> Bool {
  var odd = u8(text.starts_with("#"))
  for byte in text {
    is_white = (byte == '\n') | (byte == '\t') | (byte == '\r')
    odd |= u8(((byte < ' ') & (not is_white)) | (byte > '~'))
  }

  for at in 1..text.size {
    (before, byte) = (text[at - 1], text[at])
    odd |= u8(((before == '\r') & (byte != '\n')) | ((before <= ' ') & (byte == '#')))
  }

  odd == 0
}

simd fn count_words(text: [u8]) -> Size {
  var count: Size = 0
  for_each_64(text, (_, starts, _) => { count += starts.count_ones() })
  count
}

// Passes on the offset of each 64 bytes, and masks of those that begin a word and that end a line.
inline fn for_each_64(text: [u8], visit: fn(Int, u64, u64)) {
  var carry: u64 = 0, tail = [u8(' '); 64]
  whole_size = text.size & ~63
  tail[..text.size - whole_size].copy_from(text[whole_size..])
  for at in 0..text.size by 64 {
    bytes = if at < whole_size { text[at..at + 64] } else { tail[..] }
    in_word = masks.bitmask_x64(lane => bytes[lane] > ' ')
    visit(at, in_word & ~((in_word <<% 1) | carry), masks.bitmask_x64(lane => bytes[lane] == '\n'))
    carry = in_word >> 63
  }
}

const piece_size = 16 * 1024

// The text must be clean. It's taken a piece at a time, so that offsets are small however long a
// line is.
fn look_up_words(dictionary: Dictionary, text: [u8]) -> Draft {
  var words = List.filled(count_words(text), u32(0)), draft = Draft {}, from = 0, count = 0
  while from < text.size {
    var to = min(from + piece_size, text.size)
    while to < text.size and text[to] > ' ' { to += 1 }
    end = find_words(text[from..to], count, edit words, edit draft.block.line_ends)
    for start in count..end by 64 {
      draft.look_up(dictionary, text[from..], start, edit words[start..min(start + 64, end)])
    }

    (from, count) = (to, end)
  }

  if not (text.is_empty() or text.ends_with("\n")) { draft.block.line_ends.push(u32(words.size)) }
  draft.block.words = words
  draft
}

// Replaces some words' offsets with their numbers. `start` is the first one's index in the block.
inline fn Draft.look_up(
  edit self,
  dictionary: Dictionary,
  text: [u8],
  start: Int,
  edit words: [u32],
) {
  var missed = guess_words(dictionary, text, edit words)
  while missed != 0 {
    index = missed.trailing_zeros()
    missed &= missed - 1
    offset = words[index]
    key = short_key(text, offset) else 0
    known = if key != 0 {
      dictionary.find_short(key)
    } else {
      dictionary.find_long(word_at(text, offset))
    }

    if known is some(number) {
      words[index] = number
      continue
    }

    @new_words.push((u32(start + index), key))
    if key == 0 {
      @new_long_words.extend(word_at(text, offset))
      @new_long_words.push(' ')
    }
  }
}

// Fills in where each word begins, from index `first`, and returns the index after the last one.
simd fn find_words(text: [u8], first: Int, edit offsets: [u32], edit line_ends: List<u32>) -> Int {
  var count = first
  for_each_64(text, (at, starts, line_feeds) => {
    var feeds = line_feeds, rest = starts, next = count
    while feeds != 0 {
      line_ends.push(u32(count + (starts & ~feeds & (feeds - 1)).count_ones()))
      feeds &= feeds - 1
    }

    // A loop that stops at the last word would be mispredicted, so write a dozen whatever there
    // are. The spare ones are overwritten.
    if next <= offsets.size - 12 {
      for edit offset in offsets[next..next + 12] {
        offset = u32.wrap(at + rest.trailing_zeros())
        rest &= rest -% 1
      }

      next += 12
    }

    while rest != 0 {
      offsets[next] = u32(at + rest.trailing_zeros())
      rest &= rest - 1
      next += 1
    }

    count += starts.count_ones()
  })

  count
}

// Replaces most words' offsets with their numbers, and returns a mask of the others.
simd fn guess_words(dictionary: Dictionary, text: [u8], edit words: [u32]) -> u64 {
  require words.size <= 64

  var missed: u64 = 0
  for index, edit word in words {
    (number, is_right) = dictionary.guess(short_key(text, word) else 0)
    word = if is_right { number } else { word }
    missed |= u64(not is_right) << index
  }

  missed
}

const low_bits: u64 = 0x0101_0101_0101_0101
const high_bits: u64 = 0x8080_8080_8080_8080

inline fn eight_bytes(text: [u8], at: Int) -> u64 {
  if at <= text.size - 8 { text.load_le64(at) } else { text[at..].load_le64_padded() }
}

// Sets the top bit of each byte that can't be part of a word.
inline fn word_breaks(bytes: u64) -> u64 {
  ~(((bytes | high_bits) -% low_bits * u64('!')) | bytes) & high_bits
}

// Returns none if the word at this offset is a long one.
inline fn short_key(text: [u8], at: Int) -> Key? {
  bytes = eight_bytes(text, at)
  breaks = word_breaks(bytes)
  if breaks == 0 { return none }
  bytes & ((breaks ^ (breaks - 1)) >> 8)
}

inline fn word_at(text: [u8], at: Int) -> [u8] {
  var end = at
  while word_breaks(eight_bytes(text, end)) == 0 { end += 8 }
  text[at..end + word_breaks(eight_bytes(text, end)).trailing_zeros() / 8]
}
