// Sets of small numbers, compared 64 at a time, and matrices that have a set in each row. A set is
// a slice of words, and sets that are used together must be the same size.

// The numbers from `from` up to, but not including, `to`.
pub data Span { from: u32, to: u32 }

pub spec fn Span.contains(self, number: Int) -> Bool { @from <= number < @to }

// What the bits mean, for claims.
pub spec fn holds(set: [u64], number: Int) -> Bool {
  number >= 0 and has_bit(set.get(number / 64) else 0, number % 64)
}

// Returns an empty set, with room for the numbers below the limit.
pub fn new_set(limit: Size) -> List<u64> { List.filled(limit.ceil_div(64), u64(0)) }

pub inline fn has(set: [u64], number: u32) -> Bool {
  claim result == holds(set, number)

  (set[number >> 6] >> (number & 63)) & 1 == 1
}

pub inline fn add(edit set: [u64], number: u32) {
  claim every n in 0..64 * set.size { holds(set, n) == (holds(old set, n) or n == number) }

  set[number >> 6] |= u64(1) << (number & 63)
}

pub inline fn remove(edit set: [u64], number: u32) {
  claim every n in 0..64 * set.size { holds(set, n) == (holds(old set, n) and n != number) }

  set[number >> 6] &= ~(u64(1) << (number & 63))
}

pub simd fn count(set: [u64]) -> Int { set.sum(word => word.count_ones()) }

// Returns the least number in the span whose bit is set in the words that `word_at` makes.
pub inline fn first_in(span: Span, word_at: fn(Int) -> u64) -> u32? {
  claim if result is some(found) {
    span.contains(found) and has_bit(word_at(found / 64), found % 64)
  }

  claim every n in span.from..(result else span.to) { not has_bit(word_at(n / 64), n % 64) }

  if span.from >= span.to { return none }
  last = (span.to - 1) >> 6
  var index = span.from >> 6
  var word = word_at(index) & bits_from(span.from & 63)
  while word == 0 {
    invariant span.from / 64 <= index <= last
    invariant every n in span.from..64 * index { not has_bit(word_at(n / 64), n % 64) }
    invariant every bit in 0..64 {
      has_bit(word, bit) == (has_bit(word_at(index), bit) and 64 * index + bit >= span.from)
    }

    if index == last { return none }
    index += 1
    word = word_at(index)
  }

  found = Int(index) * 64 + word.trailing_zeros()
  if found < span.to { u32(found) } else { none }
}

// Adds the other set's numbers that are in the span, and returns true if any of them was new.
pub inline fn add_span(edit set: [u64], other: [u64], span: Span) -> Bool {
  claim every n in 0..64 * set.size {
    holds(set, n) == (holds(old set, n) or (span.contains(n) and holds(other, n)))
  }

  claim result == (set != old set)

  update_span(edit set, other, span, is_adding: true)
}

// Removes the other set's numbers that are in the span.
pub inline fn remove_span(edit set: [u64], other: [u64], span: Span) {
  claim every n in 0..64 * set.size {
    holds(set, n) == (holds(old set, n) and not (span.contains(n) and holds(other, n)))
  }

  _ = update_span(edit set, other, span, is_adding: false)
}

inline fn update_span(edit set: [u64], other: [u64], span: Span, is_adding: Bool) -> Bool {
  claim every n in 0..64 * set.size {
    holds(set, n)
      == if span.contains(n) and holds(other, n) { is_adding } else { holds(old set, n) }
  }

  claim result == (set != old set)

  if span.from >= span.to { return false }
  (first, last) = (Int(span.from >> 6), Int((span.to - 1) >> 6))
  (head, tail) = (bits_from(span.from & 63), bits_through((span.to - 1) & 63))
  if first == last {
    return update_word(edit set[first], other[first] & head & tail, is_adding) != 0
  }

  var changed = update_word(edit set[first], other[first] & head, is_adding)
  edit middle = set[first + 1..last]
  others = other[first + 1..last]
  spec before = middle
  for index in 0..middle.size {
    invariant every at, word in middle {
      word == if at < index { updated(before[at], others[at], is_adding) } else { before[at] }
    }

    changed |= update_word(edit middle[index], others[index], is_adding)
  }

  (changed | update_word(edit set[last], other[last] & tail, is_adding)) != 0
}

inline fn updated(word: u64, bits: u64, is_adding: Bool) -> u64 {
  claim every bit in 0..64 {
    has_bit(result, bit) == if has_bit(bits, bit) { is_adding } else { has_bit(word, bit) }
  }

  if is_adding { word | bits } else { word & ~bits }
}

// Returns the bits that changed.
inline fn update_word(edit word: u64, bits: u64, is_adding: Bool) -> u64 {
  claim word == updated(old word, bits, is_adding) and (result != 0) == (word != old word)

  replace(edit word, updated(word, bits, is_adding)) ^ word
}

inline fn bits_from(low: Int) -> u64 {
  require 0 <= low < 64
  claim every bit in 0..64 { has_bit(result, bit) == (bit >= low) }

  u64.max_value() <<% low
}

inline fn bits_through(high: Int) -> u64 {
  require 0 <= high < 64
  claim every bit in 0..64 { has_bit(result, bit) == (bit <= high) }

  u64.max_value() >> (63 - high)
}

// The rows are padded with empty ones to a multiple of 64, so that it's made of square tiles.
pub type Matrix { width: u32, tiles_down: u32, words: List<u64> }
  where words.size == 64 * Int(tiles_down) * width

pub spec fn Matrix.row_count(self) -> Int { 64 * @tiles_down }

pub spec fn Matrix.column_count(self) -> Int { 64 * @width }

spec fn Matrix.word(self, row: Int, index: Int) -> u64 { @words.get(row * @width + index) else 0 }

pub spec fn Matrix.holds(self, row: Int, column: Int) -> Bool {
  0 <= row < @row_count()
    and 0 <= column < @column_count()
    and has_bit(@word(row, column / 64), column % 64)
}

pub fn Matrix.new(row_count: Size, column_count: Size) -> Matrix {
  claim every row in 0..result.row_count() {
    every column in 0..result.column_count() { not result.holds(row, column) }
  }

  Matrix.of_rows(
    row_count,
    column_count,
    new_set(row_count.round_up(64) * column_count.round_up(64)),
  )
}

// The words are rows of this width, one after another, and one of those has the column.
pub spec fn row_holds(words: [u64], width: Int, row: Int, column: Int) -> Bool {
  has_bit(words.get(row * width + column / 64) else 0, column % 64)
}

// Takes the rows' words, one row after another.
pub fn Matrix.of_rows(row_count: Size, column_count: Size, take words: List<u64>) -> Matrix {
  claim every row in 0..result.row_count() {
    every column in 0..result.column_count() {
      result.holds(row, column) == row_holds(old words, column_count.ceil_div(64), row, column)
    }
  }

  (width, tiles_down) = (column_count.ceil_div(64), row_count.ceil_div(64))
  words.grow_to(width * tiles_down * 64, 0)
  Matrix { width: u32(width), tiles_down: u32(tiles_down), words }
}

pub inline fn Matrix.row(self, row: u32) -> edit [u64] { @words.chunk(row, @width) }

pub inline fn Matrix.has(self, row: u32, column: u32) -> Bool {
  claim result == @holds(row, column)

  has(@row(row), column)
}

pub inline fn Matrix.add(edit self, row: u32, column: u32) {
  claim every r in 0..@row_count() {
    every c in 0..@column_count() {
      @holds(r, c) == ((old self).holds(r, c) or (r == row and c == column))
    }
  }

  add(edit @row(row), column)
}

pub inline fn Matrix.remove(edit self, row: u32, column: u32) {
  claim every r in 0..@row_count() {
    every c in 0..@column_count() {
      @holds(r, c) == ((old self).holds(r, c) and not (r == row and c == column))
    }
  }

  remove(edit @row(row), column)
}

// Adds to one row what another has in the span, and returns true if any of that was new.
pub inline fn Matrix.add_span(edit self, to: u32, from: u32, span: Span) -> Bool {
  claim every row in 0..@row_count() {
    every column in 0..@column_count() {
      @holds(row, column)
        == ((old self).holds(row, column)
          or (row == to and span.contains(column) and (old self).holds(from, column)))
    }
  }

  claim result == (self != old self)

  width = Int(@width)
  @words.edit_split(Int(max(to, from)) * width, (edit lower, edit upper) => {
    if to < from {
      add_span(edit lower.chunk(to, width), upper[..width], span)
    } else {
      add_span(edit upper[..width], lower.chunk(from, width), span)
    }
  })
}

pub fn Matrix.transposed(self) -> Matrix {
  claim result.row_count() == @column_count() and result.column_count() == @row_count()
  claim every row in 0..@row_count() {
    every column in 0..@column_count() { result.holds(column, row) == @holds(row, column) }
  }

  var flipped = Matrix.new(Int(@width) * 64, Int(@tiles_down) * 64)
  flipped.fill_from(self, is_two_way: false)
  flipped
}

// Keeps just the bits of a square matrix that its transpose has too.
pub fn Matrix.set_to_two_way_part(edit self, of: Matrix) {
  require of.width == of.tiles_down, @width == of.width, @tiles_down == of.tiles_down
  claim every row in 0..@row_count() {
    every column in 0..@column_count() {
      @holds(row, column) == (of.holds(row, column) and of.holds(column, row))
    }
  }

  @fill_from(of, is_two_way: true)
}

fn Matrix.fill_from(edit self, source: Matrix, is_two_way: Bool) {
  proved require @width == source.tiles_down, @tiles_down == source.width
  proved require not is_two_way or source.width == source.tiles_down
  claim every row in 0..@row_count() {
    every column in 0..@column_count() {
      @holds(row, column)
        == (source.holds(column, row) and (not is_two_way or source.holds(row, column)))
    }
  }

  if @words.is_empty() { return }
  width = Int(@width)
  band_size = 64 * width
  @words.parallel_chunks(band_size, (start, edit band) => {
    invariant every row in 0..64 * source.width {
      every index in 0..width {
        if row * width + index < start {
          is_filled(@words[row * width + index], source, row, index, is_two_way)
        }
      }
    }

    fill_band(source, start / band_size, is_two_way, edit band)
  })
}

// The word is what fill_from has to put at this index of a row.
spec fn is_filled(word: u64, source: Matrix, row: Int, index: Int, is_two_way: Bool) -> Bool {
  every bit in 0..64 {
    has_bit(word, bit)
      == (source.holds(64 * index + bit, row)
        and (not is_two_way or source.holds(row, 64 * index + bit)))
  }
}

inline fn fill_band(source: Matrix, column: Int, is_two_way: Bool, edit band: [u64]) {
  proved require 0 <= column < source.width, band.size == source.row_count()
  proved require not is_two_way or source.width == source.tiles_down
  claim every row in 0..64 {
    every index in 0..source.tiles_down {
      is_filled(band[row * source.tiles_down + index], source, 64 * column + row, index, is_two_way)
    }
  }

  transpose_column(source, column, edit band)
  if is_two_way {
    keep_shared(edit band, source.words.chunk(column, band.size))
  }
}

pub simd fn keep_shared(edit set: [u64], other: [u64]) {
  require other.size == set.size
  claim every index, word in set { word == (old set)[index] & other[index] }
  claim every n in 0..64 * set.size { holds(set, n) == (holds(old set, n) and holds(other, n)) }

  for index in 0..set.size { set[index] &= other[index] }
}

// Turns a column of tiles into a band of 64 rows.
simd fn transpose_column(source: Matrix, column: Int, edit band: [u64]) {
  proved require 0 <= column < source.width, band.size == source.row_count()
  claim every row in 0..64 {
    every index in 0..source.tiles_down {
      source.has_column_word(index, 64 * column + row, band[row * source.tiles_down + index])
    }
  }

  tiles_down = Int(source.tiles_down)
  var tile = [u64(0); 64]
  for index in 0..tiles_down {
    invariant every row in 0..64 {
      every done in 0..index {
        source.has_column_word(done, 64 * column + row, band[row * tiles_down + done])
      }
    }

    read_transposed(source, index, column, edit tile)
    spec before = band
    for row in 0..64 {
      invariant every other in 0..64 {
        every at in 0..tiles_down {
          band[other * tiles_down + at]
            == if at == index and other < row {
              tile[other]
            } else {
              before[other * tiles_down + at]
            }
        }
      }

      band[row * tiles_down + index] = tile[row]
    }
  }
}

// The word has a column's bits from one band of 64 rows.
spec fn Matrix.has_column_word(self, band: Int, column: Int, word: u64) -> Bool {
  every bit in 0..64 { has_bit(word, bit) == @holds(64 * band + bit, column) }
}

inline fn read_transposed(source: Matrix, band: Int, column: Int, edit tile: [u64; 64]) {
  proved require 0 <= column < source.width
  claim every row in 0..64 { source.has_column_word(band, 64 * column + row, tile[row]) }

  width = Int(source.width)
  rows = source.words.chunk(band, 64 * width)
  var in_any: u64 = 0, in_all = u64.max_value()
  for row in 0..64 {
    invariant every done in 0..row { tile[done] == source.word(64 * band + done, column) }
    invariant every done in 0..row {
      (in_any != 0 or tile[done] == 0)
        and (in_all != u64.max_value() or tile[done] == u64.max_value())
    }

    tile[row] = rows[row * width + column]
    in_any |= tile[row]
    in_all &= tile[row]
  }

  // Most tiles are empty or full.
  if in_any != 0 and in_all != u64.max_value() { transpose_tile(edit tile) }
}

inline fn transpose_tile(edit tile: [u64; 64]) {
  claim every row in 0..64 {
    every bit in 0..64 { has_bit(tile[row], bit) == has_bit((old tile)[bit], row) }
  }

  swap_corners(edit tile, 32, 0x0000_0000_ffff_ffff)
  swap_corners(edit tile, 16, 0x0000_ffff_0000_ffff)
  swap_corners(edit tile, 8, 0x00ff_00ff_00ff_00ff)
  swap_corners(edit tile, 4, 0x0f0f_0f0f_0f0f_0f0f)
  swap_corners(edit tile, 2, 0x3333_3333_3333_3333)
  swap_corners(edit tile, 1, 0x5555_5555_5555_5555)
}

// In each square of twice this size, swaps the two quarters that are off the diagonal.
inline fn swap_corners(edit tile: [u64; 64], size: Int, low_halves: u64) {
  require 1 <= size <= 32

  for pair in 0..32 {
    row = pair / size * 2 * size + pair % size
    difference = ((tile[row] >> size) ^ tile[row + size]) & low_halves
    tile[row] ^= difference <<% size
    tile[row + size] ^= difference
  }
}
