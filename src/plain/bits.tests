// Sets of small numbers, compared 64 at a time. Unlike lib/bitset's, these have a fixed size, and
// can be compared or merged over just a span of their numbers.

// The numbers from `from` up to, but not including, `to`.
pub data Span { from: Size, to: Size }

// Sets that are used together must have been made with the same limit.
pub type Bits { words: List<u64> }

// Returns an empty set, with room for the numbers below the limit.
pub fn Bits.new(limit: Size) -> Bits { Bits { words: List.filled(limit.ceil_div(64), u64(0)) } }

pub inline fn Bits.has(self, number: Size) -> Bool {
  (@words[number >> 6] >> (number & 63)) & 1 == 1
}

pub inline fn Bits.add(edit self, number: Size) { @words[number >> 6] |= u64(1) << (number & 63) }

pub fn Bits.count(self) -> Int { @words.sum(word => word.count_ones()) }

pub fn Bits.add_all(edit self, other: Bits) {
  require other.words.size == @words.size

  for index in 0..@words.size { @words[index] |= other.words[index] }
}

pub fn Bits.has_any(self, other: Bits) -> Bool {
  require other.words.size == @words.size

  var common: u64 = 0
  for index in 0..@words.size { common |= @words[index] & other.words[index] }
  common != 0
}

// Returns the least number in the span that's in this set and not in the other.
pub fn Bits.first_not_in(self, other: Bits, span: Span) -> Size? {
  first_set_bit(span, index => @words[index] & ~other.words[index])
}

// Returns the least number in the span that's in both sets.
pub fn Bits.first_shared(self, other: Bits, span: Span) -> Size? {
  first_set_bit(span, index => @words[index] & other.words[index])
}

// Adds the other set's numbers that are in the span, and returns true if any of them was new.
pub fn Bits.add_span_of(edit self, other: Bits, span: Span) -> Bool {
  if span.from >= span.to { return false }
  last = (span.to - 1) >> 6
  var mask = bits_from(span.from & 63), gained: u64 = 0
  for index in (span.from >> 6)..=last {
    if index == last { mask &= bits_through((span.to - 1) & 63) }
    fresh = other.words[index] & ~@words[index] & mask
    @words[index] |= fresh
    gained |= fresh
    mask = u64.max_value()
  }

  gained != 0
}

inline fn first_set_bit(span: Span, word_at: fn(Int) -> u64) -> Size? {
  if span.from >= span.to { return none }
  last = (span.to - 1) >> 6
  var index = span.from >> 6
  var word = word_at(index) & bits_from(span.from & 63)
  while word == 0 {
    if index == last { return none }
    index += 1
    word = word_at(index)
  }

  found = index * 64 + word.trailing_zeros()
  if found < span.to { found } else { none }
}

inline fn bits_from(low: Int) -> u64 {
  require 0 <= low < 64

  u64.max_value() <<% low
}

inline fn bits_through(high: Int) -> u64 {
  require 0 <= high < 64

  u64.max_value() >> (63 - high)
}
