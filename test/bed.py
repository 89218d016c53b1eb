#!/usr/bin/env python3
"""--keep, --redo, --edge and --border work at bed size, and larger.

None of the program's code checks them.
"""
import os
import subprocess
from pathlib import Path

SAMPLES = Path(__file__).resolve().parent.parent / "samples"
WIDTH, HEIGHT = 24, 28
BED = ["-W", WIDTH, "-H", HEIGHT]


def run_program(name, seed, options, kept):
    command = [os.environ["PROGRAM"], SAMPLES / f"{name}.txt", "-s", str(seed), *map(str, options)]
    return subprocess.run(command, input="\n".join(kept), capture_output=True, text=True, timeout=60)


def grow(name, seed, options, kept=()):
    """Returns the quilt's rows, or None if the search gave up."""
    run = run_program(name, seed, options, kept)
    if run.returncode == 1 and "gave up" in run.stderr and not run.stdout:
        return None
    assert run.returncode == 0, (run.args, run.stderr)
    return run.stdout.splitlines()


def seams(rows):
    across = {("across", *pair) for row in rows for pair in zip(row, row[1:])}
    down = {("down", *pair) for upper, lower in zip(rows, rows[1:]) for pair in zip(upper, lower)}
    return across | down


def check(quilt, name, wanted):
    """`wanted` has the quilt's rows, with a dot where any patch will do."""
    sample = [line for line in (SAMPLES / f"{name}.txt").read_text().splitlines() if line.isalnum()]
    assert seams(quilt) <= seams(sample), name
    for row, wanted_row in zip(quilt, wanted, strict=True):
        assert all(want in (".", got) for got, want in zip(row, wanted_row, strict=True)), (name, row)


def check_seeds(name, options, wanted, kept=()):
    quilts = [quilt for seed in range(1, 101) if (quilt := grow(name, seed, options, kept))]
    print(name, *options, "gave", len(quilts), "quilts")
    assert len(quilts) >= 95 and len(set(map(tuple, quilts))) > 1, (name, options)
    for quilt in quilts:
        check(quilt, name, wanted)


def edged(width, height):
    return ["a" * width] + ["a" + "." * (width - 2) + "a"] * (height - 2) + ["a" * width]


def bordered(rows, depth):
    strip = ["a" * (len(rows[0]) + 2 * depth)] * depth
    return strip + ["a" * depth + row + "a" * depth for row in rows] + strip


def pasted(rows, top, left, piece):
    """It counts from 1, as --redo does."""
    rows = list(rows)
    for y, part in enumerate(piece, top - 1):
        rows[y] = rows[y][: left - 1] + part + rows[y][left - 1 + len(part) :]
    return rows


for name in ["stars", "trails"]:
    check_seeds(name, [*BED, "--edge", "a"], edged(WIDTH, HEIGHT))

for name in ["stars", "trails", "ripples"]:
    first = grow(name, 1, BED)
    wanted = pasted(first, 10, 8, ["." * 10] * 10)
    check_seeds(name, ["--keep", "-", "--redo", "10,8,19,17"], wanted, first)

star = [".bc.", "defg", "hijk", ".lm."]
wanted = pasted(edged(WIDTH, HEIGHT), 13, 11, star)
check_seeds("stars", [*BED, "--keep", "-", "--edge", "a"], wanted, star)

for name in ["stars", "trails"]:
    check_seeds(name, [*BED, "--border", "a,3"], bordered(["." * WIDTH] * HEIGHT, 3))

# As README.md shows, a rectangle that's inside a saved border leaves that border whole.
framed = grow("stars", 1, [*BED, "--border", "a,3"])
wanted = pasted(framed, 4, 4, ["." * 10] * 10)
check_seeds("stars", ["--keep", "-", "--redo", "4,4,13,13"], wanted, framed)

large = grow("stars", 1, ["-W", 1000, "-H", 1000, "--edge", "a"])
check(large, "stars", edged(1000, 1000))
again = grow("stars", 2, ["--keep", "-", "--redo", "1,1,500,500"], large)
check(again, "stars", pasted(large, 1, 1, ["." * 500] * 500))
assert grow("stars", 3, ["--keep", "-", "--border", "a,2000"], large) == bordered(large, 2000)


def seconds_to_name_last_square(quilt):
    """Only the last square is in the way: it's the middle of a star, and against the border."""
    side = len(quilt)
    kept = pasted(quilt, side - 1, side - 1, ["..", ".e"])
    before = os.times()
    run = run_program("stars", 1, ["--keep", "-", "--border", "a,1"], kept)
    after = os.times()
    assert (run.returncode, run.stdout) == (1, ""), run.stderr
    assert f"no quilt can keep row {side}, column {side} of" in run.stderr, run.stderr
    return after.children_user + after.children_system - before.children_user - before.children_system


# These are processor seconds, so a busy machine doesn't count against them.
assert seconds_to_name_last_square(grow("stars", 1, ["-W", 100, "-H", 100, "--edge", "a"])) < 1
assert seconds_to_name_last_square(large) < 10
