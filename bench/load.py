#!/usr/bin/env python3
"""Times the three samples, as letters and as pictures: bench/load.py PROGRAM..."""
import os
import sys
import time
from pathlib import Path

SAMPLES = Path(__file__).resolve().parent.parent / "samples"
BROWSING = range(1, 51)
LOAD = [
    ("ripples", 100, BROWSING),
    ("trails", 100, BROWSING),
    ("stars", 100, BROWSING),
    ("trails", 1000, [1]),
    ("stars", 4000, [1]),
]
DISCARD = [(os.POSIX_SPAWN_OPEN, stream, os.devnull, os.O_WRONLY, 0) for stream in [1, 2]]


def measure(program, name, side, seeds):
    """Returns the seconds that all the runs took, and the most megabytes that any did."""
    start, peak = time.perf_counter(), 0
    for seed in seeds:
        for options in [[], ["--svg"]]:
            size = ["-W", str(side), "-H", str(side)]
            command = [program, SAMPLES / f"{name}.txt", *size, "-s", str(seed), *options]
            _, _, usage = os.wait4(os.posix_spawn(program, command, {}, file_actions=DISCARD), 0)
            peak = max(peak, usage.ru_maxrss / 1024)
    return time.perf_counter() - start, peak


for program in sys.argv[1:]:
    results = [measure(program, *part) for part in LOAD]
    parts = [f"{name} {side}: {took:.2f}" for (name, side, _), (took, _) in zip(LOAD, results)]
    total, peak = sum(took for took, _ in results), max(peak for _, peak in results)
    print(f"{program}: {total:.2f} s, {peak:.0f} MB ({', '.join(parts)})")
