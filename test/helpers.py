# Runs the built program, and reads what it prints, for the scripts in this folder.
import collections, os, re, subprocess


def run(arguments, text="", exit_code=0, seconds=120):
    done = subprocess.run([os.environ["PROGRAM"], *arguments.split()], input=text, text=True,
                          capture_output=True, timeout=seconds)
    assert done.returncode == exit_code, (arguments, done.returncode, done.stderr)
    return done.stdout


def parse_cable(text):
    """Returns the two ends, each a name and a port, which is empty for a host or a hub."""
    ends = re.findall(r"(sw\d+) (\S+)|(pc\d+|hub\d+|\(hub \d+\))", text)
    assert len(ends) == 2, text
    return [(switch or other, port) for switch, port, other in ends]


def printed_cables(output, marks):
    return [parse_cable(line) for line in output.splitlines() if line.startswith(marks)]


def segments(cables):
    """Returns the sets of ends that one cable or one hub joins, so that hubs' names don't matter."""
    joined = collections.defaultdict(set)
    for index, ends in enumerate(cables):
        hub = next((name for name, _ in ends if "hub" in name), index)
        joined[hub].update(end for end in ends if end[0] != hub)
    return {frozenset(ends) for ends in joined.values()}


def names_after(title, output):
    return " ".join(re.findall(f"^{title}: (.*)", output, re.MULTILINE)).split()


def real_cables(branch):
    return [parse_cable(line) for line in branch.splitlines() if line.startswith("cable")]


def check_conflict(entries):
    """Feeds a conflict's lines back in. They conflict by themselves, and each one is needed."""
    run("map", "".join(f"{line}\n" for line in entries), exit_code=1)
    for spared in entries:
        run("map", "".join(f"{line}\n" for line in entries if line != spared))
