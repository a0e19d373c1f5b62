// Numbers the words of a file, so that nothing else has to compare text.

// Stands for a name. One of up to seven bytes is its own key, lowest byte first, since a name has
// no zero bytes. A longer one's key has its top bit set, then a hash, and then its index in a list.
pub type Key = u64

pub const max_short_size = 7
const long_flag: u64 = 1 << 63
const index_bits: u64 = 0xffff_ffff

pub type Names { keys: List<Key> = [], long_names: List<List<u8>> = [] }

pub fn Names.size(self) -> Size { @keys.size }

pub inline fn Names.write(self, number: u32, edit out: List<u8>) {
  key = @keys[number]
  if key >= long_flag { return out.extend(@long_names[key & index_bits]) }
  end = out.size + (key.bit_width() + 7) / 8
  out.put_le64(key)
  out.truncate(end)
}

pub fn Names.text(self, number: u32) -> Text {
  var bytes = List<u8>()
  @write(number, edit bytes)
  bytes.into_text() else panic("a name is UTF-8")
}

// Returns just these names, numbered in this order.
pub fn Names.select(self, numbers: [u32]) -> Names {
  var long_names = List<List<u8>>()
  keys = numbers.map(number => {
    key = @keys[number]
    if key < long_flag { return key }
    long_names.push(@long_names[key & index_bits])
    long_flag | u64(long_names.size - 1)
  })

  Names { keys, long_names }
}

// Returns the first two of these names that differ only in the case of A to Z.
pub fn Names.find_case_clash(self, numbers: [u32]) -> (u32, u32)? {
  // `spellings` has the first name that gave each lowercase one. A dictionary can't be empty, so it
  // begins with a space, which no name is.
  var lowercase = Dictionary.new(" "), spellings: List<u32> = [0], name = List<u8>()
  for number in @might_clash(numbers) {
    name.clear()
    @write(number, edit name)
    for edit byte in name { byte = byte.lower_ascii() }
    index = lowercase.number(name)
    if index == spellings.size { spellings.push(number) }
    if spellings[index] != number { return (spellings[index], number) }
  }

  none
}

// A capital differs from its small letter by just this bit, which is here in each of eight bytes.
const case_bits: u64 = 0x2020_2020_2020_2020

// Rules out most names cheaply. Those that clash have the same hash once their case is ignored, so
// one that's alone in its bucket clashes with nothing.
fn Names.might_clash(self, numbers: [u32]) -> List<u32> {
  bucket_bits = u64(numbers.size).bit_width() + 3
  buckets = numbers.map(number => {
    key = @keys[number]
    hash = if key < long_flag {
      key | case_bits
    } else {
      long_hash(@long_names[key & index_bits], case_bits)
    }

    Int((hash *% odd_multiplier) >> (64 - bucket_bits))
  })

  var counts = List.filled(1 << bucket_bits, u8(0)), suspects = List<u32>()
  for bucket in buckets { counts[bucket] = min(counts[bucket] + 1, 2) }
  for index, bucket in buckets {
    if counts[bucket] > 1 { suspects.push(numbers[index]) }
  }

  suspects
}

// A hash table of names. A slot has a name's number. A free one has 0, so a search for the first
// name finds it where any other search gives up, and that name needs no slot of its own.
pub type Dictionary { pub readonly names: Names, slots: List<u32>, shift: Int where 0 <= it < 64 }

pub fn Dictionary.new(first_name: [u8]) -> Dictionary {
  require 0 < first_name.size <= max_short_size

  names = Names { keys: [first_name.load_le64_padded()] }
  Dictionary { names, slots: List.filled(1 << 10, 0), shift: 64 - 10 }
}

const odd_multiplier: u64 = 0x9e37_79b9_7f4a_7c15

// Returns a long name's key, without its index.
fn long_hash(name: [u8], ignored_bits: u64 = 0) -> u64 {
  var hash = (name.load_le64(name.size - 8) | ignored_bits) *% odd_multiplier
  for at in 0..name.size - 8 by 8 {
    hash = (hash.rotate_left(29) ^ (name.load_le64(at) | ignored_bits)) *% odd_multiplier
  }

  (long_flag | (hash >> 1)) & ~index_bits
}

inline fn Dictionary.first_slot(self, hash: u64) -> Int { Int((hash *% odd_multiplier) >> @shift) }

inline fn Dictionary.search(self, hash: u64, matches: fn(Key) -> Bool) -> u32? {
  var slot = @first_slot(hash)
  loop {
    number = @slots[slot]
    if matches(@names.keys[number]) { return number }
    if number == 0 { return none }
    slot = (slot + 1) & (@slots.size - 1)
  }
}

pub inline fn Dictionary.prefetch(self, key: Key) { @slots.prefetch(@first_slot(key)) }

// Looks in just one slot, with no branch. Returns a number, and whether it's this short name's.
pub inline fn Dictionary.guess(self, key: Key) -> (u32, Bool) {
  number = @slots[@first_slot(key)]
  (number, @names.keys[number] == key)
}

pub inline fn Dictionary.find_short(self, key: Key) -> u32? { @search(key, other => other == key) }

pub fn Dictionary.find_long(self, name: [u8]) -> u32? {
  hash = long_hash(name)
  @search(hash, key => key & ~index_bits == hash and @names.long_names[key & index_bits] == name)
}

// These return the name's number, which is the next one if the name is new.
pub inline fn Dictionary.number_short(edit self, key: Key) -> u32 {
  @find_short(key) else @add(key)
}

pub fn Dictionary.number(edit self, name: [u8]) -> u32 {
  if name.size <= max_short_size { return @number_short(name.load_le64_padded()) }
  if @find_long(name) is some(number) { return number }
  @names.long_names.push(name.list())
  @add(long_hash(name) | u64(u32(@names.long_names.size - 1)))
}

fn Dictionary.add(edit self, key: Key) -> u32 {
  number = u32(@names.keys.size)
  @names.keys.push(key)
  if 2 * @names.keys.size <= @slots.size {
    @place(number)
  } else {
    @slots = List.filled(4 * @slots.size, 0)
    @shift -= 2
    for each_number in 1..=number { @place(each_number) }
  }

  number
}

inline fn Dictionary.place(edit self, number: u32) {
  key = @names.keys[number]
  var slot = @first_slot(if key < long_flag { key } else { key & ~index_bits })
  while @slots[slot] != 0 { slot = (slot + 1) & (@slots.size - 1) }
  @slots[slot] = number
}

pub fn Dictionary.into_names(take self) -> Names { take @names }
