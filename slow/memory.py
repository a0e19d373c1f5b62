#!/usr/bin/env python3
# Maps the largest branch with its tables from empty to full, and checks the peak memory. The gate
# doesn't run this, since that depends on the machine.
#   slow/memory.py PROGRAM
import os, subprocess, sys

MAX_MEGABYTES = 250

program = sys.argv[1] if sys.argv[1:] else os.environ["PROGRAM"]
peaks = []
for percent in [*range(11), 15, 20, 50, 80, 100]:
    recipe = f"generate --switches 2000 --hosts 50000 --kept-percent {percent}"
    branch = subprocess.run([program, *recipe.split()], capture_output=True, check=True).stdout
    done = subprocess.run(["/usr/bin/time", "-f", "%e %M", program, "map"], input=branch,
                          capture_output=True, check=True)
    seconds, kilobytes = done.stderr.split()
    peaks.append(int(kilobytes) / 1024)
    print(f"{percent:3}% kept: {float(seconds):5.2f} s {peaks[-1]:7.1f} MB", flush=True)

assert max(peaks) <= MAX_MEGABYTES
