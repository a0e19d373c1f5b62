// Compares the command's output and exit code with those of the plain version.
import server/scenarios { run_command, write_file }
import ../generate { Recipe }
import ../input { batch_size }
import ../plain/mapper as plain
import ../samples
import ./tool { check_options, warning, with_tool }

with scenarios

fn expect_plain_answer(file: [u8], options: plain.Options) {
  var command = "map sample --max-retries {options.max_retries}{check_options(options.check)}"
  if options.list { command.add(" --list") }
  if options.keep_going { command.add(" --keep-going") }
  if options.max_frames is some(limit) { command.add(" --max-frames {limit}") }
  write_file("sample", file)
  result = run_command(command)
  expected = plain.map(file, options)
  expect result.exit_code == expected.exit_code and result.stdout == expected.output
  expect result.stderr.starts_with(warning) == expected.has_warning
  problem = result.stderr.trim_prefix(warning)
  expect problem.trim_prefix("wiremap: ").starts_with(expected.problem)
  expect problem.is_empty() == expected.problem.is_empty()
}

fn expect_plain_answers(file: [u8], pick: u8, keep_going: Bool = false, check: [Text] = []) {
  for max_frames in [none, some(0), some(1 + Int(pick) % 7)] {
    max_retries = [0, 3, 200][Int(pick) % 3]
    expect_plain_answer(file, plain.Options {
      list: pick % 2 == 0,
      max_frames,
      max_retries,
      keep_going,
      check,
    })
  }
}

test "generated branches get the plain version's answers" (seed: u32, pick: u8) {
  recipe = Recipe {
    switches: 1 + Int(seed) % 30,
    hosts: Int(seed) % 97,
    hub_percent: 5 + Int(seed) % 41,
    kept_percent: 50 + Int(pick) % 51,
    seed,
  }

  with_tool(() => expect_plain_answers(generate.branch_file(recipe), pick))
}

test "odd branches get the plain version's answers" (seed: u32, pick: u8) {
  with_tool(() => expect_plain_answers(samples.branch_file(seed, max_switches: 12), pick))
}

test "--keep-going gets the plain version's answers" (seed: u32, pick: u8) {
  file = samples.branch_file(seed, max_switches: 12, moved_count: Int(pick) % 5)
  with_tool(() => expect_plain_answers(file, pick, keep_going: true))
}

test "--check gets the plain version's answers" (seed: u32, pick: u8, keep_going: Bool) {
  file = samples.branch_file(seed, max_switches: 12, moved_count: Int(pick) % 5)
  with_tool(() => expect_plain_answers(file, pick, keep_going, samples.names_to_check(pick, file)))
}

test "checks on an impossible table get the plain version's answers" (
  seed: u32,
  pick: u8,
  keep_going: Bool,
) {
  file = samples.branch_file(seed, max_switches: 12, moved_count: 4)
  names = samples.names_to_check(pick, file)
  last = "sw{file.count("switch ") - 1}"
  impossible = "{file}\ntable {last} 98 {names[0]}\ntable {last} 99 {names[0]}"
  with_tool(() => expect_plain_answers(impossible, pick, keep_going, names))
}

test "a stale entry for the anchor gets the plain version's conflict" {
  file = """
    switch b d
    host pc1 pc2
    table e 1 a d
    table b 1 d c
    table a 5 d
    table c 2 d
    cable a 3 pc3
    cable a 2 b 1
    cable d 2 pc1
    cable e 2 pc4
    cable b 2 e 1
    cable c 3 pc2
    cable c 2 d 1
    cable b 3 c 1
    """
  with_tool(() => expect_plain_answers(file, pick: each(u8(0), 3), keep_going: each(false, true)))
}

test "tables of what's nearby get the plain version's answers" (seed: u32, pick: u8) {
  options = plain.Options { list: true, max_frames: none, max_retries: [0, 3, 200][Int(pick) % 3] }
  with_tool(() => expect_plain_answer(samples.nearby_tables(seed, max_switches: 20), options))
}

test "damaged files get the plain version's answers" (seed: u32) {
  options = plain.Options { list: true, max_frames: none, max_retries: 100 }
  with_tool(() => {
    for variant in 0..8 {
      expect_plain_answer(samples.damaged_file(Int(seed) * 8 + variant), options)
    }
  })
}

test "branches of over 64 switches get the plain version's answers" {
  set_time_limit(120s)
  recipe = Recipe { switches: 140, hosts: each(300, 1500), hub_percent: 15 }
  with_tool(() => expect_plain_answers(generate.branch_file(recipe), 2))
}

test "a file of several batches, with a line that's longer than one, is read whole" {
  padding = " ".repeat(batch_size)
  file = "table a 1 b{padding}{padding}c\n#{padding}\ntable a 2 d{padding}\n{each("", "oops")}"
  options = plain.Options { list: true, max_frames: none, max_retries: 0 }
  with_tool(() => expect_plain_answer(file, options))
}
