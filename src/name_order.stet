// The order of ports' and devices' names. They're printed in it, and devices that were set aside
// are asked for their frames in it.
import ./names { Names }

// Returns these numbers in the order of their names.
pub fn sorted(names: Names, numbers: [u32]) -> List<u32> {
  claim every number in numbers { result.has(number) }

  numbers
    .map(number => (sort_key(names.text(number)), number))
    .sorted()
    .map(((_, number)) => number)
}

// Returns each name's place in the order.
pub fn ranks(names: Names) -> List<u32> {
  keys = List.filled_by(names.size(), number => sort_key(names.text(u32(number))))
  var numbers = List.filled_by(keys.size, number => u32(number))
  numbers.sort_by(number => keys[number][..])
  var places = List.filled(keys.size, u32(0))
  for place, number in numbers { places[number] = u32(place) }
  places
}

// These begin each part of a key, and are less than any byte of a name.
const end_mark: u8 = 0
const digits_mark: u8 = 1
const text_mark: u8 = 2

// Names go run by run, so that Fa0/9 is before Fa0/10, and that's before Gi0/1. A run is all
// digits, or has none. The whole name breaks a tie, as between 01 and 1.
pub fn sort_key(name: Str) -> List<u8> {
  var key = List<u8>()
  for run in name.bytes.chunks_by(byte => byte.is_digit()) {
    if run[0].is_digit() {
      // A number may be too long for any integer, but without its leading zeros, a longer one is
      // larger.
      digits = run[run.skip(0, "0")..]
      key.push(digits_mark)
      key.put_be32(u32(digits.size))
      key.extend(digits)
    } else {
      // UTF-8 bytes sort as their characters' codes do.
      key.push(text_mark)
      key.extend(run)
    }
  }

  key.push(end_mark)
  key.extend(name)
  key
}
