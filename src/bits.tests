fn bits_of(numbers: [u8]) -> Bits {
  var bits = Bits.new(256)
  for number in numbers { bits.add(number) }
  bits
}

fn Bits.numbers(self) -> List<Int> { all_numbers().filter(number => @has(number)) }

fn all_numbers() -> List<Int> { List.filled_by(256, number => number) }

fn check_span(left: [u8], right: [u8], span: Span) {
  in_left = all_numbers().map(number => left.has(u8(number)))
  in_right = all_numbers().map(number => right.has(u8(number)))
  inside = all_numbers().filter(number => span.has(number))
  var bits = bits_of(left)
  other = bits_of(right)
  expect bits.first_shared(other, span) == inside.first_where(n => in_left[n] and in_right[n])
  expect bits.first_not_in(other, span) == inside.first_where(n => in_left[n] and not in_right[n])
  expect bits.add_span_of(other, span) == inside.any(n => in_right[n] and not in_left[n])
  expect bits.numbers() == all_numbers().filter(n => in_left[n] or (in_right[n] and span.has(n)))
}

test "spans agree with plain lists" (
  left: List<u8>,
  right: List<u8>,
  both: List<u8>,
  from: u8,
  to: u8,
) {
  check_span(left + both, right + both, Span { from, to })
}

test "spans that begin and end at the edges of words" {
  span = Span { from: each(0, 1, 63, 64, 65, 128, 256), to: each(0, 63, 64, 65, 128, 255, 256) }
  check_span([0, 63, 64, 127, 255], [1, 62, 63, 65, 128, 254, 255], span)
}

test "whole sets agree with plain lists" (left: List<u8>, right: List<u8>) {
  var bits = bits_of(left)
  expect bits.has_any(bits_of(right)) == left.any(number => right.has(number))
  bits.add_all(bits_of(right))
  expect bits.numbers() == all_numbers().filter(number => (left + right).has(u8(number)))
  expect bits.count() == Set.of(left + right).size
}
