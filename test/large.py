#!/usr/bin/env python3
# Maps branches of 5,200 to 52,000 devices with the built program, and checks the printed text
# against the branch file with code of its own.
import collections, random, re, sys

sys.dont_write_bytecode = True
from helpers import (check_conflict, names_after, parse_cable, printed_cables, real_cables, run,
                     segments)


def drawn_cables(output, marks):
    """Reads the drawing back. A row hangs from the last one before it that has a smaller margin."""
    lines = output.splitlines()
    path, cables = [next(line for line in lines if line.startswith(" ")).strip()], []
    for line in lines:
        row = re.fullmatch(r"(certain  |guess    )((?:[│ ] {5})*)[├└]─(.*?)── (.*)", line)
        if not row:
            continue
        mark, margin, upper_port, lower = row.groups()
        lower_port, name = lower.split() if " sw" in lower else ("", lower)
        depth = len(margin) // 6
        if mark.startswith(marks):
            cables.append([(path[depth], upper_port.strip()), (name, lower_port)])
        path[depth + 1:] = [name]
    return cables


def check_tree_agrees(cables, tables):
    neighbors = collections.defaultdict(list)
    for (a, a_port), (b, b_port) in cables:
        neighbors[a].append((b, a_port))
        neighbors[b].append((a, b_port))
    assert len(cables) == len(neighbors) - 1
    for switch, entries in tables.items():
        exits, pending = {switch: None}, list(neighbors[switch])
        while pending:
            node, port = pending.pop()
            exits[node] = port
            pending += [(other, port) for other, _ in neighbors[node] if other not in exits]
        assert len(exits) == len(neighbors)
        assert all(exits[device] == port for port, device in entries), switch


def table_entries(branch, without=()):
    """Returns each switch's entries, as pairs of a port and a device, but for those devices'."""
    tables = collections.defaultdict(list)
    for words in map(str.split, branch.splitlines()):
        if words[0] == "table":
            tables[words[1]] += [(words[2], name) for name in words[3:] if name not in without]
    return tables


def check_real_wiring(branch):
    """With test frames, the map is the real wiring."""
    output = run("map --list", branch)
    assert segments(printed_cables(output, "certain")) == segments(real_cables(branch))
    assert not printed_cables(output, "guess")


def check_frame_count(branch, fewer_than):
    output = run("map --list", branch)
    assert int(re.match(r"Sent ([\d,]+) test", output)[1].replace(",", "")) < fewer_than


def check_too_few_frames(branch, max_frames):
    """The map agrees with the tables, and what's certain is real."""
    output = run(f"map --list --max-frames {max_frames}", branch)
    check_tree_agrees(printed_cables(output, ("certain", "guess")), table_entries(branch))
    assert segments(printed_cables(output, "certain")) <= segments(real_cables(branch))

    # The drawing has the same cables and marks, so it agrees with the tables too.
    drawing = run(f"map --max-frames {max_frames}", branch)
    for mark in ("certain", "guess"):
        assert drawn_cables(drawing, mark) == printed_cables(output, mark)


def check_added_conflict(branch):
    """Gives two switches each other on one port, and the same host on another."""
    loop = "table sw40 91 sw70\ntable sw40 92 pc0\ntable sw70 91 sw40\ntable sw70 92 pc0\n"
    tables_only = "".join(f"{line}\n" for line in branch.splitlines() if line.startswith("table"))
    conflict = run("map", tables_only + loop, exit_code=1).splitlines()[1:]
    assert len(conflict) <= 12
    check_conflict(conflict)


def check_real_drawing(branch):
    drawing = run("map", branch)
    assert segments(drawn_cables(drawing, "certain")) == segments(real_cables(branch))
    assert not drawn_cables(drawing, "guess")


def check_respelled_names(branch):
    """A # in each host's name changes only the names, and one in capitals gets the file refused."""
    output = run("map --list", branch)
    assert run("map --list", branch.replace("pc", "pc#")) == output.replace("pc", "pc#")
    assert run("map", branch.replace(" pc49999 ", " PC49999 ", 1), exit_code=2) == ""


def check_keep_going(switch_count, host_count, moved_count, limits):
    """Moves some hosts to spare ports, where only their new switches have learned them."""
    rng = random.Random(1)
    moved = {f"pc{host}": [f"sw{rng.randint(1, switch_count)}", f"spare{host}"]
             for host in rng.sample(range(1, host_count + 1), moved_count)}
    generated = run(f"generate --switches {switch_count} --hosts {host_count}")
    lines = [words for words in map(str.split, generated.splitlines())
             if not (words[0] == "cable" and words[-1] in moved)]
    lines += [[kind, *end, host] for host, end in moved.items() for kind in ("cable", "table")]
    branch = "".join(" ".join(words) + "\n" for words in lines)
    real = segments(real_cables(branch))
    for limit in limits:
        output = run(f"map --keep-going --list {limit}", branch, exit_code=1)
        set_aside = names_after("Set aside", output)
        assert len(set(set_aside)) == len(set_aside)
        for names in re.findall("^Set aside: (.*)", output, re.MULTILINE):
            assert moved.keys() & names.split()

        cables = printed_cables(output, ("certain", "guess"))
        hosts = [name for ends in cables for name, _ in ends if name.startswith("pc")]
        hosts += names_after("Left off the map", output)
        assert len(hosts) == len(set(hosts)) == host_count
        if limit:
            check_tree_agrees(cables, table_entries(branch, without=set_aside))
        else:
            assert segments(cables) == real and not printed_cables(output, "guess")
            shown = names_after("Test frames show that these have moved", output)
            assert set(shown) == moved.keys() & set_aside


def check_swapped_hosts(switch_count, host_count, check_count):
    """Checks many devices, before and after 20 of those hosts trade places unknown to any table."""
    rng = random.Random(1)
    hosts = rng.sample([f"pc{host}" for host in range(1, host_count + 1)], check_count)
    checked = hosts + [f"sw{switch}" for switch in range(1, switch_count + 1)]
    options = " ".join(f"--check {name}" for name in checked)
    generated = run(f"generate --switches {switch_count} --hosts {host_count}")
    tables = [line for line in generated.splitlines() if not line.startswith("cable")]
    before = [line for line in generated.splitlines() if line.startswith("cable")]
    output = run(f"map --list {options}", generated)
    assert names_after("Sent .*, from", output)[:len(checked)] == checked
    assert segments(printed_cables(output, "certain")) == segments(map(parse_cable, before))

    # Hosts on one hub would trade places unseen, so each is from a different port or hub.
    seats = {line.split()[-1]: line.rsplit(" ", 1)[0] for line in before}
    moved = list({seats[host]: host for host in hosts}.values())[:20]
    successors = dict(zip(moved, moved[1:] + moved[:1]))
    after = [" ".join(successors.get(word, word) for word in line.split()) for line in before]
    branch = "\n".join(tables + after)
    assert "# learned from a test frame" in run(f"map {options}", branch, exit_code=1)
    output = run(f"map --keep-going --list {options}", branch, exit_code=1)
    assert segments(printed_cables(output, "certain")) == segments(map(parse_cable, after))
    for title in ("Set aside", "Test frames show that these have moved"):
        assert sorted(names_after(title, output)) == sorted(moved)


medium = run("generate --switches 500 --hosts 10000 --kept-percent 95")
check_real_wiring(medium)
check_frame_count(medium, fewer_than=1050)  # That's a tenth of the devices.
check_too_few_frames(medium, max_frames=0)
check_too_few_frames(medium, max_frames=300)
check_added_conflict(medium)

largest = run("generate --switches 2000 --hosts 50000 --seed 2")
check_real_wiring(largest)
check_real_drawing(largest)
check_respelled_names(largest)

check_keep_going(200, 5000, 20, ["", "--max-frames 0", "--max-frames 30"])
check_keep_going(2000, 50000, 3, [""])
check_swapped_hosts(200, 5000, check_count=5000)
check_swapped_hosts(2000, 50000, check_count=100)
