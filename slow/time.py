#!/usr/bin/env python3
# Times builds on generated branches, and checks that they all print the same.
#   slow/time.py PROGRAM...
import os, statistics, subprocess, sys, tempfile, time

SIZES = [(200, 5000), (1000, 20000), (2000, 50000), (2000, 5000)]
SEEDS = [1, 2, 3]


def measure(programs, arguments):
    """Returns each program's median time in ms and peak memory in MB. They take turns, since the
    machine's speed drifts."""
    runs = [subprocess.run(["/usr/bin/time", "-f", "%M", program, *arguments], capture_output=True,
                           check=True) for program in programs]
    assert len({run.stdout for run in runs}) == 1, "the outputs differ"
    times = [[] for _ in programs]
    while sum(map(sum, times)) < 0.5 * len(programs):
        for program, own in zip(programs, times):
            start = time.perf_counter()
            subprocess.run([program, *arguments], stdout=subprocess.DEVNULL, check=True)
            own.append(time.perf_counter() - start)
    peaks = [int(run.stderr) / 1024 for run in runs]
    return [(statistics.median(own) * 1000, peak) for own, peak in zip(times, peaks)]


programs = sys.argv[1:] or [os.environ["PROGRAM"]]
with tempfile.TemporaryDirectory() as folder:
    for switches, hosts in SIZES:
        files = [f"{folder}/{seed}" for seed in SEEDS]
        for seed, file in zip(SEEDS, files):
            with open(file, "w") as out:
                recipe = f"generate --switches {switches} --hosts {hosts} --seed {seed}"
                subprocess.run([programs[0], *recipe.split()], stdout=out, check=True)
        for title, options in [("frames", []), ("tables", ["--max-frames", "0"])]:
            line = f"{switches:5} x {hosts:5} {title}"
            for results in zip(*(measure(programs, ["map", *options, file]) for file in files)):
                times, peaks = zip(*results)
                line += f" | {statistics.mean(times):7.1f} ms {max(peaks):6.1f} MB"
            print(line, flush=True)
