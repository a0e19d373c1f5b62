#!/usr/bin/env python3
# Maps branches of 5,200 to 52,000 devices with the built program, and checks the printed text
# against the branch file with code of its own.
import collections, random, re, sys

sys.dont_write_bytecode = True
from helpers import names_after, parse_cable, printed_cables, run, segments


def drawn_cables(output, marks):
    """Reads the drawing back. A row hangs from the last one before it that has a smaller margin."""
    lines = output.splitlines()
    path, cables = [next(line for line in lines if line.startswith(" ")).strip()], []
    for line in lines:
        row = re.fullmatch(r"(certain  |guess    )((?:[│ ] {5})*)[├└]─(.*?)── (.*)", line)
        if not row:
            continue
        mark, margin, upper_port, lower = row.groups()
        lower_port, name = lower.split() if " sw" in lower else ("", lower)
        depth = len(margin) // 6
        if mark.startswith(marks):
            cables.append([(path[depth], upper_port.strip()), (name, lower_port)])
        path[depth + 1:] = [name]
    return cables


def check_tree_agrees(cables, tables):
    neighbors = collections.defaultdict(list)
    for (a, a_port), (b, b_port) in cables:
        neighbors[a].append((b, a_port))
        neighbors[b].append((a, b_port))
    assert len(cables) == len(neighbors) - 1
    for switch, entries in tables.items():
        exits, pending = {switch: None}, list(neighbors[switch])
        while pending:
            node, port = pending.pop()
            exits[node] = port
            pending += [(other, port) for other, _ in neighbors[node] if other not in exits]
        assert len(exits) == len(neighbors)
        assert all(exits[device] == port for port, device in entries), switch


branch = run("generate --switches 500 --hosts 10000 --kept-percent 95")
lines = [line.split() for line in branch.splitlines()]
real = segments([parse_cable(" ".join(words)) for words in lines if words[0] == "cable"])
tables = collections.defaultdict(list)
for words in lines:
    if words[0] == "table":
        tables[words[1]] += [(words[2], device) for device in words[3:]]

# With test frames, the map is the real wiring, and under a tenth of the devices send one.
output = run("map --list", branch)
assert segments(printed_cables(output, "certain")) == real and not printed_cables(output, "guess")
assert int(re.match(r"Sent ([\d,]+) test", output)[1].replace(",", "")) < 1050

# With too few, it agrees with the tables, and what's certain is real.
for max_frames in (0, 300):
    output = run(f"map --list --max-frames {max_frames}", branch)
    check_tree_agrees(printed_cables(output, ("certain", "guess")), tables)
    assert segments(printed_cables(output, "certain")) <= real

    # The drawing has the same cables and marks, so it agrees with the tables too.
    drawing = run(f"map --max-frames {max_frames}", branch)
    for mark in ("certain", "guess"):
        assert drawn_cables(drawing, mark) == printed_cables(output, mark)

# Two switches that each have the other on one port, and the same host on another.
loop = "table sw40 91 sw70\ntable sw40 92 pc0\ntable sw70 91 sw40\ntable sw70 92 pc0\n"
tables_only = "".join(" ".join(words) + "\n" for words in lines if words[0] == "table")
conflict = run("map", tables_only + loop, exit_code=1).splitlines()[1:]
assert len(conflict) <= 12

# The entries that were printed conflict by themselves, and each one is needed.
run("map", "\n".join(conflict), exit_code=1)
for spared in conflict:
    run("map", "\n".join(line for line in conflict if line != spared))

# The largest branch is the real wiring too, given test frames.
branch = run("generate --switches 2000 --hosts 50000 --seed 2")
real = segments([parse_cable(line) for line in branch.splitlines() if line.startswith("cable")])
output = run("map --list", branch)
assert segments(printed_cables(output, "certain")) == real and not printed_cables(output, "guess")
drawing = run("map", branch)
assert segments(drawn_cables(drawing, "certain")) == real and not drawn_cables(drawing, "guess")

# A # in each host's name changes only the names, and one address in capitals gets the file refused.
assert run("map --list", branch.replace("pc", "pc#")) == output.replace("pc", "pc#")
assert run("map", branch.replace(" pc49999 ", " PC49999 ", 1), exit_code=2) == ""


def check_keep_going(switch_count, host_count, moved_count, limits):
    """Moves some hosts to spare ports, where only their new switches have learned them."""
    rng = random.Random(1)
    moved = {f"pc{host}": [f"sw{rng.randint(1, switch_count)}", f"spare{host}"]
             for host in rng.sample(range(1, host_count + 1), moved_count)}
    generated = run(f"generate --switches {switch_count} --hosts {host_count}")
    lines = [words for words in map(str.split, generated.splitlines())
             if not (words[0] == "cable" and words[-1] in moved)]
    lines += [[kind, *end, host] for host, end in moved.items() for kind in ("cable", "table")]
    branch = "".join(" ".join(words) + "\n" for words in lines)
    real = segments([parse_cable(" ".join(words)) for words in lines if words[0] == "cable"])
    for limit in limits:
        output = run(f"map --keep-going --list {limit}", branch, exit_code=1)
        set_aside = names_after("Set aside", output)
        assert len(set(set_aside)) == len(set_aside)
        for names in re.findall("^Set aside: (.*)", output, re.MULTILINE):
            assert moved.keys() & names.split()

        cables = printed_cables(output, ("certain", "guess"))
        hosts = [name for ends in cables for name, _ in ends if name.startswith("pc")]
        hosts += names_after("Left off the map", output)
        assert len(hosts) == len(set(hosts)) == host_count
        if limit:
            kept = collections.defaultdict(list)
            for words in lines:
                if words[0] == "table":
                    kept[words[1]] += [(words[2], pc) for pc in words[3:] if pc not in set_aside]
            check_tree_agrees(cables, kept)
        else:
            assert segments(cables) == real and not printed_cables(output, "guess")
            shown = names_after("Test frames show that these have moved", output)
            assert set(shown) == moved.keys() & set_aside


check_keep_going(200, 5000, 20, ["", "--max-frames 0", "--max-frames 30"])
check_keep_going(2000, 50000, 3, [""])


def check_swapped_hosts(switch_count, host_count, check_count):
    """Checks many devices, before and after 20 of those hosts trade places unknown to any table."""
    rng = random.Random(1)
    hosts = rng.sample([f"pc{host}" for host in range(1, host_count + 1)], check_count)
    checked = hosts + [f"sw{switch}" for switch in range(1, switch_count + 1)]
    options = " ".join(f"--check {name}" for name in checked)
    generated = run(f"generate --switches {switch_count} --hosts {host_count}")
    tables = [line for line in generated.splitlines() if not line.startswith("cable")]
    before = [line for line in generated.splitlines() if line.startswith("cable")]
    output = run(f"map --list {options}", generated)
    assert names_after("Sent .*, from", output)[:len(checked)] == checked
    assert segments(printed_cables(output, "certain")) == segments(map(parse_cable, before))

    # Hosts on one hub would trade places unseen, so each is from a different port or hub.
    seats = {line.split()[-1]: line.rsplit(" ", 1)[0] for line in before}
    moved = list({seats[host]: host for host in hosts}.values())[:20]
    successors = dict(zip(moved, moved[1:] + moved[:1]))
    after = [" ".join(successors.get(word, word) for word in line.split()) for line in before]
    branch = "\n".join(tables + after)
    assert "# learned from a test frame" in run(f"map {options}", branch, exit_code=1)
    output = run(f"map --keep-going --list {options}", branch, exit_code=1)
    assert segments(printed_cables(output, "certain")) == segments(map(parse_cable, after))
    for title in ("Set aside", "Test frames show that these have moved"):
        assert sorted(names_after(title, output)) == sorted(moved)


check_swapped_hosts(200, 5000, check_count=5000)
check_swapped_hosts(2000, 50000, check_count=100)
