import random

test "names of every size are numbered in order, and can be read back" (seed: Int) {
  var rng = random.new(seed), dictionary = Dictionary.new("7"), plain = Map<Text, u32>()
  plain["7"] = 0
  for _ in 0..1500 {
    name = "{"é".repeat(rng.below(3))}{"x".repeat(rng.below(3) * 6)}{rng.below(300)}"
    next = u32(plain.size)
    expect dictionary.number(name) == plain.get_or_insert(name, next)
  }

  backward = dictionary.names.select(plain.values().reversed())
  for name, number in plain {
    expect dictionary.names.text(number) == name
    expect backward.text(u32(plain.size - 1 - number)) == name
  }
}

test "among many names of every size, two that differ only in case are found" (seed: Int) {
  var rng = random.new(seed), dictionary = Dictionary.new("7")
  texts = List.filled_by(1 + rng.below(500), index => "{"x".repeat(rng.below(30))}é{index}Zz")
  var numbers = texts.map(text => dictionary.number(text))
  expect dictionary.names.find_case_clash(numbers + numbers) is none

  picked = rng.below(texts.size)
  var respelled = copy texts[picked].bytes
  letters = List.filled_by(respelled.size, at => at).filter(at => respelled[at].is_letter())
  respelled[letters[rng.below(letters.size)]] ^= 'a' - 'A'
  twin = dictionary.number(respelled)
  numbers.push(twin)
  expect dictionary.names.find_case_clash(numbers) == (numbers[picked], twin)
}
