#!/usr/bin/env python3
"""--keep, --redo, --edge and --border give quilts at bed size, for nearly every seed."""
from quilts import bordered, check, edged, grow, pasted

WIDTH, HEIGHT = 24, 28
BED = ["-W", WIDTH, "-H", HEIGHT]


def check_seeds(name, options, wanted, kept=()):
    tries = [grow(name, seed, options, kept, may_give_up=True) for seed in range(1, 101)]
    quilts = [quilt for quilt in tries if quilt]
    print(name, *options, "gave", len(quilts), "quilts")
    assert len(quilts) >= 95 and len(set(map(tuple, quilts))) > 1, (name, options)
    for quilt in quilts:
        check(quilt, name, wanted)


for name in ["stars", "trails"]:
    check_seeds(name, [*BED, "--edge", "a"], edged(WIDTH, HEIGHT))

for name in ["stars", "trails", "ripples"]:
    first = grow(name, 1, BED)
    wanted = pasted(first, 10, 8, ["." * 10] * 10)
    check_seeds(name, ["--keep", "-", "--redo", "10,8,19,17"], wanted, first)

star = [".bc.", "defg", "hijk", ".lm."]
wanted = pasted(edged(WIDTH, HEIGHT), 13, 11, star)
check_seeds("stars", [*BED, "--keep", "-", "--edge", "a"], wanted, star)

for name in ["stars", "trails"]:
    check_seeds(name, [*BED, "--border", "a,3"], bordered(["." * WIDTH] * HEIGHT, 3))

# As README.md shows, a rectangle that's inside a saved border leaves that border whole.
framed = grow("stars", 1, [*BED, "--border", "a,3"])
wanted = pasted(framed, 4, 4, ["." * 10] * 10)
check_seeds("stars", ["--keep", "-", "--redo", "4,4,13,13"], wanted, framed)
