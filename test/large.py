#!/usr/bin/env python3
"""--keep, --redo, --edge and --border work at 1,000 squares a side, and refusals there are quick."""
import os

from quilts import bordered, check, edged, grow, pasted, run, square


def seconds_to_name_last_square(quilt):
    """Only the last square is in the way: it's the middle of a star, and against the border."""
    side = len(quilt)
    kept = pasted(quilt, side - 1, side - 1, ["..", ".e"])
    before = os.times()
    result = run("stars", 1, ["--keep", "-", "--border", "a,1"], kept)
    after = os.times()
    assert (result.returncode, result.stdout) == (1, b""), result.stderr
    assert f"no quilt can keep row {side}, column {side} of" in result.stderr.decode(), result.stderr
    return after.children_user + after.children_system - before.children_user - before.children_system


large = grow("stars", 1, [*square(1000), "--edge", "a"])
check(large, "stars", edged(1000, 1000))
again = grow("stars", 2, ["--keep", "-", "--redo", "1,1,500,500"], large)
check(again, "stars", pasted(large, 1, 1, ["." * 500] * 500))
assert grow("stars", 3, ["--keep", "-", "--border", "a,2000"], large) == bordered(large, 2000)

# These are processor seconds, so a busy machine doesn't count against them.
assert seconds_to_name_last_square(grow("stars", 1, [*square(100), "--edge", "a"])) < 1
assert seconds_to_name_last_square(large) < 10
