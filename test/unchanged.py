#!/usr/bin/env python3
"""A seed still gives the quilt that it first did, to the byte, or gives up at the same square."""
import hashlib

from quilts import run, square

# These were recorded before the program was tuned. Ripples gives up on three of its seeds.
RECORDED = [
    ("ripples", 100, range(1, 51), [], "768402ee6b3b3ad1"),
    ("trails", 100, range(1, 51), [], "884279e6d6b05bd9"),
    ("stars", 100, range(1, 51), [], "cd34907d9f30bcac"),
    ("ripples", 100, range(1, 4), ["--svg"], "cfd32db93c34052d"),
    ("trails", 100, range(1, 4), ["--svg"], "2b9a5d26b656b0a1"),
    ("stars", 500, [1], ["--svg"], "3e98179bdce225a2"),
    ("trails", 1000, [1], [], "c06941e25e51fc49"),
    ("stars", 4000, [1], [], "8cd4a85b1d30b059"),
]

for name, side, seeds, options, expected in RECORDED:
    digest = hashlib.sha256()
    for seed in seeds:
        result = run(name, seed, square(side) + options)
        digest.update(bytes([result.returncode]) + result.stdout + result.stderr)
    assert digest.hexdigest()[:16] == expected, (name, side, options, digest.hexdigest()[:16])
