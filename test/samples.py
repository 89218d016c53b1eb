#!/usr/bin/env python3
"""The supplied samples give full-size quilts and pictures in good time."""
from xml.etree import ElementTree

from quilts import check, grow, square

SECONDS = 10  # The spec allows "seconds" for 100 by 100.

for name in ["stars", "trails", "ripples"]:
    quilts = [tuple(grow(name, seed, square(100), timeout=SECONDS)) for seed in [1, 2, 3, 1]]
    for quilt in quilts:
        check(quilt, name, ["." * 100] * 100)
    assert quilts[0] == quilts[3] and len(set(quilts)) == 3, name

    picture = ElementTree.fromstringlist(grow(name, 1, [*square(100), "--svg"], timeout=SECONDS))
    defined = {"#" + group.get("id") for group in picture.find("{*}defs")}
    used = [use.get("href") for use in picture.findall(".//{*}use")]
    assert len(used) == 100 * 100 and set(used) == defined, name

check(grow("stars", 1, square(2000)), "stars", ["." * 2000] * 2000)
