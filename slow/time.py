#!/usr/bin/env python3
# Times builds on generated branches, and checks that they all print the same.
#   slow/time.py PROGRAM...
import hashlib, os, subprocess, sys, tempfile, time

SIZES = [(200, 5000), (1000, 20000), (2000, 50000), (2000, 5000)]
SEEDS = [1, 2, 3]


def measure(command):
    """Returns the median time in ms, the peak memory in MB, and a hash of the output."""
    done = subprocess.run(["/usr/bin/time", "-f", "%M", *command], capture_output=True, check=True)
    times = []
    while sum(times) < 0.5:
        start = time.perf_counter()
        subprocess.run(command, stdout=subprocess.DEVNULL, check=True)
        times.append(time.perf_counter() - start)
    median = sorted(times)[len(times) // 2]
    return median * 1000, int(done.stderr) / 1024, hashlib.sha256(done.stdout).digest()


programs = sys.argv[1:] or [os.environ["PROGRAM"]]
with tempfile.TemporaryDirectory() as folder:
    for switches, hosts in SIZES:
        files = [f"{folder}/{seed}" for seed in SEEDS]
        for seed, file in zip(SEEDS, files):
            with open(file, "w") as out:
                recipe = f"generate --switches {switches} --hosts {hosts} --seed {seed}"
                subprocess.run([programs[0], *recipe.split()], stdout=out, check=True)
        for title, options in [("frames", []), ("tables", ["--max-frames", "0"])]:
            line, outputs = f"{switches:5} x {hosts:5} {title}", set()
            for program in programs:
                times, peaks, hashes = zip(*(measure([program, "map", *options, f]) for f in files))
                line += f" | {sum(times) / len(times):7.1f} ms {max(peaks):6.1f} MB"
                outputs.add(hashes)
            print(line, flush=True)
            assert len(outputs) == 1, "the outputs differ"
