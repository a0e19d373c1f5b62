// The tests of what `map` prints are in the folder command, a subject to a file.
import server/scenarios { start_command }
import ./command/tool { run_tool, with_tool }

with scenarios

test "a generated branch can be mapped" {
  file = run_tool("generate --switches 5 --hosts 30 --seed 7").stdout
  result = run_tool("map", file)
  expect result.exit_code == 0 and result.stdout.ends_with(" and 0 guesses.\n")
  expect result.stdout.contains("5 switches, 30 hosts")
  expect run_tool("generate --switches 0").exit_code == 2
}

test "a reader that goes away ends the tool with 141" {
  with_tool(() => {
    process = start_command("map in")
    process.close_output()
    expect process.wait_for_exit(1m) == 141
  })
}
