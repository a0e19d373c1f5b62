#!/usr/bin/env python3
# Moves a switch after the tables were collected, and times --keep-going on large branches.
import random, re, sys

sys.dont_write_bytecode = True
from helpers import parse_cable, printed_cables, run, segments


def check_move(branch, switch, parent, seconds, options=""):
    """Plugs the switch's uplink into a spare port of another. The map has to be the real wiring."""
    moved, count = re.subn(f"^cable .* {switch} 1$", f"cable {parent} 999 {switch} 1", branch,
                           flags=re.MULTILINE)
    assert count == 1
    output = run(f"map --list --keep-going {options}", moved, exit_code=1, seconds=seconds)
    real = segments(parse_cable(line) for line in moved.splitlines() if line.startswith("cable"))
    assert segments(printed_cables(output, "certain")) == real
    assert not printed_cables(output, "guess")

    # A conflict stands by itself, and needs each of its entries.
    conflicts = re.findall(r"entries:\n((?:  table .*\n)+)Set aside", output)
    assert len(conflicts) == output.count("Set aside")
    for conflict in conflicts[::len(conflicts) // 5 + 1]:
        run("map", conflict, exit_code=1)
        for spared in conflict.splitlines(keepends=True):
            run("map", conflict.replace(spared, ""))


largest = run("generate --switches 2000 --hosts 50000")
check_move(largest, "sw2000", "sw1", seconds=10)
check_move(largest, "sw205", "sw1", seconds=30)

# The same goes for any switch, moved anywhere. A switch's parent always has a lower number, and the
# lowest have the most behind them. A check shows the move before any other frame has been sent.
rng = random.Random(1)
for seed, percent in enumerate([80, 50, 20, 95, 100, 5] * 2):
    branch = run(f"generate --switches 500 --hosts 10000 --kept-percent {percent} --seed {seed}")
    switch = rng.randint(10, rng.choice([30, 500]))
    options = f"--check sw{switch}" if seed >= 6 or percent > 80 else ""
    check_move(branch, f"sw{switch}", f"sw{rng.randint(1, switch - 1)}", 20, options)
