// What a branch file may hold, and what gets it refused.
import server/scenarios { CommandResult, run_command, write_file }
import ./tool { expect_output, expect_refusal, with_tool }

with scenarios

test "input that can't be used exits with 2" {
  expect_refusal("map x", "", "\"x\": no such file or folder")
  expect_refusal("map", "host a\ntable core", "line 2: expected table SWITCH PORT ADDRESS...")

  expect_refusal("map", "", "there are no devices")
}

test "lines that end with just CR aren't mapped as one long line" {
  message = "line 1: a line has to end with LF or CR LF"
  expect_refusal("map", "table core 1 atm\rtable edge 2 till\r", message)
}

test "a no-break space doesn't make one name of two" {
  message = "line 2: only plain spaces and tabs can separate words"
  expect_refusal("map", "table core 1 safe\ntable core 2 atm\u{a0}till", message)
}

test "a # inside a name or a port is part of it" {
  input = "table core 1 ATM#1 ATM#2\ntable core Port#2 till #3 spare"
  expected = """
    certain  core 1 -- (hub 1)
    certain  (hub 1) -- ATM#1
    certain  (hub 1) -- ATM#2
    certain  core Port#2 -- till

    1 switch, 3 hosts and 1 hub, with 4 certain cables and 0 guesses.
    """
  expect_output("map --list", input, expected)
}

test "a # begins a comment at the start of any word" {
  file = "\u{feff}# High Street\r\n  #lobby\r\n"
    + "table sw#1 1 ATM#1\t#by the door\r\ntable sw#1 2 ATM#2\r\n"
    + "cable sw#1 1 ATM#1\r\ncable sw#1 2 ATM#2\r\ncable sw#1 3 safe# #\r\n"
  expected = """
    Sent 1 test frame, from: safe#

             sw#1
    certain  ├─ 1 ── ATM#1
    certain  ├─ 2 ── ATM#2
    certain  └─ 3 ── safe#

    1 switch, 3 hosts and 0 hubs, with 3 certain cables and 0 guesses.
    """
  with_tool(() => {
    write_file("branch.txt", file)
    expect run_command("map branch.txt") == CommandResult { stdout: "{expected}\n" }
  })
}

test "one device in two cases is refused, and can't hide a conflict" {
  address = "table a 1 b\ntable a 2 AA:01\ntable b 1 a\ntable b 2 aa:01\n"
  (upper, lower) = ("Branch-Edge-Switch-Upstairs", "branch-edge-switch-upstairs")
  expect_refusal("map", address, "the names AA:01 and aa:01 differ only in case")

  message = "the names {lower} and {upper} differ only in case"
  expect_refusal("map", "table core 1 {upper}\ntable {lower} 24 core\n", message)
}

test "a zero-width space is refused, and can't hide a conflict" {
  input = "table a 1 b\ntable a 2 pc\ntable b 1 a\ntable b 2 pc\u{200b}\n"
  expect_refusal("map", input, "line 4: a word can't have the invisible character U+200B")
}

test "ports, keywords, comments and other look-alikes clash with no device" {
  input = "table SW a Table\ntable SW A aa:01 # once AA:01, or pc\u{200b}\ntable SW sw aa-01"
  expected = """
    certain  SW A -- aa:01
    certain  SW a -- Table
    certain  SW sw -- aa-01

    1 switch, 3 hosts and 0 hubs, with 3 certain cables and 0 guesses.
    """
  expect_output("map --list", input, expected)
}
