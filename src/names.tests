import random

test "names of every size are numbered in order, and can be read back" (seed: Int) {
  var rng = random.new(seed), dictionary = Dictionary.new("7"), plain = Map<Text, u32>()
  plain["7"] = 0
  for _ in 0..1500 {
    name = "{"é".repeat(rng.below(3))}{"x".repeat(rng.below(3) * 6)}{rng.below(300)}"
    next = u32(plain.size)
    expect dictionary.number(name) == plain.get_or_insert(name, next)
  }

  backward = dictionary.names.select(plain.values().reversed())
  for name, number in plain {
    expect dictionary.names.text(number) == name
    expect backward.text(u32(plain.size - 1 - number)) == name
  }
}
