import random

fn set_of(numbers: [u8]) -> List<u64> {
  var set = new_set(256)
  for number in numbers { add(edit set, number) }
  set
}

fn all_numbers() -> List<u32> { List.filled_by(256, number => u32(number)) }

fn numbers_in(set: [u64]) -> List<u32> { all_numbers().filter(number => has(set, number)) }

fn check_span(left: [u8], right: [u8], span: Span) {
  in_left = all_numbers().map(number => left.has(u8(number)))
  in_right = all_numbers().map(number => right.has(u8(number)))
  in_span = all_numbers().map(number => span.from <= number < span.to)
  inside = all_numbers().filter(number => in_span[number])
  var set = set_of(left)
  other = set_of(right)
  expect count(set) == Set.of(left).size
  expect first_in(span, at => set[at] & other[at])
    == inside.first_where(n => in_left[n] and in_right[n])
  expect first_in(span, at => set[at] & ~other[at])
    == inside.first_where(n => in_left[n] and not in_right[n])
  expect add_span(edit set, other, span) == inside.any(n => in_right[n] and not in_left[n])
  expect numbers_in(set) == all_numbers().filter(n => in_left[n] or (in_right[n] and in_span[n]))
  remove_span(edit set, other, span)
  expect numbers_in(set)
    == all_numbers().filter(n => in_left[n] and not (in_right[n] and in_span[n]))
}

test "spans agree with plain lists" (
  left: List<u8>,
  right: List<u8>,
  both: List<u8>,
  from: u8,
  to: u8,
) {
  check_span(left + both, right + both, Span { from, to })
}

test "spans that begin and end at the edges of words" {
  span = Span { from: each(0, 1, 63, 64, 65, 128, 256), to: each(0, 63, 64, 65, 128, 255, 256) }
  check_span([0, 63, 64, 127, 255], [1, 62, 63, 65, 128, 254, 255], span)
}

fn random_matrix(row_count: u32, column_count: u32, percent: Int) -> Matrix {
  var rng = random.new(1), matrix = Matrix.new(row_count, column_count)
  for row in 0..row_count {
    for column in 0..column_count {
      if rng.below(100) < percent { matrix.add(row, column) }
    }
  }

  matrix
}

test "a transpose swaps rows and columns" {
  (row_count, column_count) = (u32(each(0, 1, 64, 130)), u32(each(0, 5, 65, 128)))
  matrix = random_matrix(row_count, column_count, percent: each(0, 50, 100))
  flipped = matrix.transposed()
  for row in 0..row_count {
    for column in 0..column_count { expect flipped.has(column, row) == matrix.has(row, column) }
  }
}

test "the two-way part has the bits that face each other" {
  matrix = random_matrix(130, 130, percent: 50)
  var two_way = random_matrix(130, 130, percent: 100)
  two_way.set_to_two_way_part(matrix)
  for a in 0..u32(130) {
    for b in 0..u32(130) {
      expect two_way.has(a, b) == (matrix.has(a, b) and matrix.has(b, a))
    }
  }
}
