import random

fn split(batches: [List<u8>]) -> List<List<Text>> {
  var splitter = Splitter.new(["a"]), lines = List<List<Text>>()
  for batch in batches { splitter.add(splitter.draft(batch)) }
  (vocabulary, blocks) = splitter.finish()
  for block in blocks {
    var start: u32 = 0
    for end in block.line_ends {
      lines.push(block.words[start..end].map(word => vocabulary.text(word)))
      start = end
    }
  }

  lines
}

fn words_before_comment(line: Str) -> List<Text> {
  words = line.words().map(word => "{word}")
  words[..words.find_where(word => word.starts_with("#")) else words.size].list()
}

fn check_split(seed: Int, size: Size, scraps: [Text]) {
  var rng = random.new(seed), text = ""
  while text.size < size { text.add(scraps[rng.below(scraps.size)]) }
  text.add("end")
  cut = (text.bytes[..rng.below(text.size)].find_last('\n') else -1) + 1
  expect split([text.bytes[..cut].list(), text.bytes[cut..].list()])
    == text.lines().map(line => words_before_comment(line))
}

const plain_scraps: List<Text> = [
  "a",
  "!",
  "~",
  "pc1",
  "ATM#",
  "1234567",
  " ",
  " ",
  "\t",
  "\u{c}\n",
  "\r\n",
  "\n",
]

test "words are those that the library finds" (seed: Int, size: u8) {
  check_split(seed, size, plain_scraps + ["é", "𝟘", "#"])
}

test "long texts and long words are split the same way" {
  check_split(each(0..3), 3 * piece_size, each(plain_scraps, plain_scraps + ["é", "#"]))
  check_split(1, 4 * piece_size, ["x".repeat(piece_size + 1), " y\n"])
}

test "bytes that aren't UTF-8 are reported ahead of an earlier control character" {
  lines = [copy "a\n\n".bytes, copy "b # \u{0}\nc\u{7f}\n".bytes, copy "\u{1}\n".bytes]
  expect split(lines) fails :flawed(4, :control_character)
  expect split(lines + [[0xff]]) fails :not_utf8
}
