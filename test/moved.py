#!/usr/bin/env python3
# Moves a switch after the tables were collected, and times --keep-going on the largest branch.
import re, sys

sys.dont_write_bytecode = True
from helpers import parse_cable, printed_cables, run, segments


def check_move(branch, switch, parent, seconds):
    """Plugs the switch's uplink into a spare port of another. The map has to be the real wiring."""
    moved, count = re.subn(f"^cable .* {switch} 1$", f"cable {parent} 999 {switch} 1", branch,
                           flags=re.MULTILINE)
    assert count == 1
    output = run("map --list --keep-going", moved, exit_code=1, seconds=seconds)
    real = segments(parse_cable(line) for line in moved.splitlines() if line.startswith("cable"))
    assert segments(printed_cables(output, "certain")) == real
    assert not printed_cables(output, "guess")


largest = run("generate --switches 2000 --hosts 50000")
check_move(largest, "sw2000", "sw1", seconds=10)
check_move(largest, "sw205", "sw1", seconds=30)
