#!/usr/bin/env python3
"""Grows full-size quilts with the built program, and checks them without any of its code."""
import os
import subprocess
from pathlib import Path
from xml.etree import ElementTree

SAMPLES = Path(__file__).resolve().parent.parent / "samples"


def grow(sample, side, seed, *options):
    size = ["--width", str(side), "--height", str(side)]
    command = [os.environ["PROGRAM"], sample, *size, "--seed", str(seed), *options]
    # The spec allows "seconds" for 100 by 100.
    timeout = 10 if side <= 100 else 60
    return subprocess.run(command, stdout=subprocess.PIPE, text=True, check=True, timeout=timeout).stdout


def seams(rows):
    across = {("across", *pair) for row in rows for pair in zip(row, row[1:])}
    down = {("down", *pair) for upper, lower in zip(rows, rows[1:]) for pair in zip(upper, lower)}
    return across | down


def checked_quilt(sample, side, seed):
    rows = grow(sample, side, seed).splitlines()
    assert [len(row) for row in rows] == [side] * side, (sample, seed)
    sample_rows = [line for line in sample.read_text().splitlines() if line.isalnum()]
    assert seams(rows) <= seams(sample_rows), (sample, seed)
    return tuple(rows)


for name in ["stars", "trails", "ripples"]:
    sample = SAMPLES / f"{name}.txt"
    quilts = [checked_quilt(sample, 100, seed) for seed in [1, 2, 3, 1]]
    assert quilts[0] == quilts[3] and len(set(quilts)) == 3, name

    picture = ElementTree.fromstring(grow(sample, 100, 1, "--svg"))
    defined = {"#" + group.get("id") for group in picture.find("{*}defs")}
    used = [square.get("href") for square in picture.findall(".//{*}use")]
    assert len(used) == 100 * 100 and set(used) == defined, name

checked_quilt(SAMPLES / "stars.txt", 2000, 1)
