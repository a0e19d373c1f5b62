// Reads the drawings of made-up branches back, and checks them against their files.
import server/scenarios { run_command }
import ../generate { Recipe }
import ../readback
import ../samples
import ./tool { check_options, with_tool }

with scenarios

fn expect_true_drawings(file: Str) {
  for limit in ["", " --max-frames 0", " --max-frames 3"] {
    drawing = run_command("map{limit}", input: file)
    list = run_command("map --list{limit}", input: file)
    expect drawing.exit_code == list.exit_code
    if drawing.exit_code == 0 {
      readback.expect_true_drawing(file, drawing.stdout, list.stdout)
    }
  }
}

test "the drawing reads back as cables that agree with every entry" (seed: u32) {
  with_tool(() => expect_true_drawings(samples.branch_file(seed, max_switches: 12)))
}

test "--keep-going drops no entry or device without naming it" (seed: u32) {
  file = samples.branch_file(seed, max_switches: 12, moved_count: 3)
  with_tool(() => {
    for limit in ["", " --max-frames 0", " --max-frames 3"] {
      drawing = run_command("map --keep-going{limit}", input: file)
      list = run_command("map --keep-going --list{limit}", input: file)
      expect drawing.exit_code == Int(drawing.stdout.contains("Set aside: "))
      readback.expect_nothing_dropped_silently(file, drawing.stdout, list.stdout)
    }
  })
}

test "on a large branch, --keep-going drops nothing silently either" (seed: u32) {
  set_time_limit(120s)
  var next_seed = Int(seed), file = ""
  while file.count("switch ") * file.count("host ") <= 4096 or not file.contains("cable ") {
    file = samples.branch_file(next_seed, max_switches: 40, moved_count: 5)
    next_seed += 1
  }

  command = "map --keep-going{["", " --max-frames 5"][seed % 2]}"
  with_tool(() => {
    (drawing, list) =
      (run_command(command, input: file), run_command("{command} --list", input: file))
    expect drawing.exit_code == Int(drawing.stdout.contains("Set aside: "))
    readback.expect_nothing_dropped_silently(file, drawing.stdout, list.stdout)
  })
}

test "the drawing has each checked device where it really is" (seed: u32, pick: u8) {
  file = samples.branch_file(seed, max_switches: 12, moved_count: Int(pick) % 5)
  if not file.contains("cable ") { return }
  names = samples.names_to_check(pick, file)
  with_tool(() => {
    for command in ["map", "map --keep-going"] {
      drawing = run_command("{command}{check_options(names)}", input: file)
      list = run_command("{command} --list{check_options(names)}", input: file)
      senders = drawing.stdout.lines()[0].words().list()
      expect names.all(name => senders.has(name))
      if command == "map" and drawing.exit_code == 1 { continue }

      // This compares the way to each sender with the file's `cable` lines.
      readback.expect_nothing_dropped_silently(file, drawing.stdout, list.stdout)
    }
  })
}

test "a drawing of several pages reads back too" {
  set_time_limit(120s)
  file = generate.branch_file(Recipe { switches: 25, hosts: 1200, hub_percent: 15 })
  with_tool(() => expect_true_drawings(file))
}
