#!/usr/bin/env python3
# Moves a switch after the tables were collected, and times --keep-going on large branches.
import random, re, sys

sys.dont_write_bytecode = True
from helpers import check_conflict, names_after, printed_cables, real_cables, run, segments


def way_down(uplinks, device):
    """Returns the port toward the device of each switch above it. The others have it on port 1."""
    ports = {}
    while device in uplinks:
        device, port = uplinks[device]
        ports[device] = port
    return {name: port for name, port in ports.items() if port}


def check_move(branch, switch, parent, seconds, options=""):
    """Plugs the switch's uplink into a spare port of another. Returns true if the map is the real
    wiring, as it has to be unless a stale entry conflicted with nothing."""
    moved, count = re.subn(f"^cable .* {switch} 1$", f"cable {parent} 999 {switch} 1", branch,
                           flags=re.MULTILINE)
    assert count == 1
    output = run(f"map --list --keep-going {options}", moved, exit_code=1, seconds=seconds)
    assert not printed_cables(output, "guess")
    real = real_cables(moved)
    printed = printed_cables(output, "certain")
    real_uplinks, printed_uplinks = ({lower: upper for upper, (lower, _) in cables}
                                     for cables in (real, printed))
    ways = {device: way_down(real_uplinks, device) for device in real_uplinks}
    set_aside = set(names_after("Set aside", output))
    assert all(way_down(printed_uplinks, device) == ways[device] for device in set_aside)

    tables = [line.split()[1:] for line in moved.splitlines() if line.startswith("table")]
    stale = {device for owner, port, *devices in tables for device in devices
             if ways[device].get(owner, "1") != port}
    is_real = segments(printed) == segments(real)
    assert is_real == (stale <= set_aside)

    conflicts = re.findall(r"entries:\n((?:  table .*\n)+)Set aside", output)
    assert len(conflicts) == output.count("Set aside")
    for conflict in conflicts[::len(conflicts) // 5 + 1]:
        check_conflict(conflict.splitlines())
    return is_real


largest = run("generate --switches 2000 --hosts 50000")
assert check_move(largest, "sw2000", "sw1", seconds=10)
assert check_move(largest, "sw205", "sw1", seconds=30)

# The same goes for any switch, moved anywhere. A switch's parent always has a lower number, and the
# lowest have the most behind them. A check shows the move before any other frame has been sent.
rng = random.Random(1)
for seed, percent in enumerate([80, 50, 20, 95, 100, 5] * 2):
    branch = run(f"generate --switches 500 --hosts 10000 --kept-percent {percent} --seed {seed}")
    switch = rng.randint(10, rng.choice([30, 500]))
    options = f"--check sw{switch}" if seed >= 6 or percent > 80 else ""
    check_move(branch, f"sw{switch}", f"sw{rng.randint(1, switch - 1)}", 20, options)
