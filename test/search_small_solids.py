#!/usr/bin/env python3
"""Checks the search against every solid that fits in 3 by 2 by 3 cubes.

This groups them all by their views, and so knows each one's nearest twin without searching. The
built program, $PROGRAM, is run on all that have a twin, and on a sample of the rest.
"""
import itertools
from collections import defaultdict

from program import run

SIZES = (3, 2, 3)
PLACES = list(itertools.product(*map(range, SIZES)))


def moved(place, axis, step):
    return tuple(at + step * (axis == each) for each, at in enumerate(place))


def is_one_piece(cubes):
    left = set(cubes)
    queue = [left.pop()]
    for cube in queue:
        touching = left & NEIGHBORS[cube]
        left -= touching
        queue += touching
    return not left


def views(cubes):
    """A line is visible at a step in the nearest surface, and hidden at any other difference."""
    lines = set()
    for axis, nearest in ((1, min), (2, max), (0, max)):
        columns = defaultdict(set)
        for cube in cubes:
            columns[cube[:axis] + cube[axis + 1:]].add(cube[axis])
        for (u, v), column in columns.items():
            for du, dv in ((1, 0), (-1, 0), (0, 1), (0, -1)):
                beside = columns.get((u + du, v + dv))
                if beside != column:
                    is_visible = not beside or nearest(beside) != nearest(column)
                    lines.add((axis, 2 * u + du, 2 * v + dv, is_visible))
    return tuple(sorted(lines))


def as_text(cubes):
    return "\n".join(
        "".join(
            "".join("#" if (x, y, z) in cubes else "." for x in range(SIZES[0])) + "\n"
            for y in reversed(range(SIZES[1])))
        for z in range(SIZES[2]))


NEIGHBORS = {p: {moved(p, axis, step) for axis in range(3) for step in (-1, 1)} for p in PLACES}

groups = defaultdict(list)
for number in range(1, 1 << len(PLACES)):
    cubes = frozenset(place for bit, place in enumerate(PLACES) if number >> bit & 1)
    if is_one_piece(cubes):
        groups[views(cubes)].append(cubes)

ambiguous = [group for group in groups.values() if len(group) > 1]
unique = [group for group in groups.values() if len(group) == 1][::200]
assert ambiguous and unique

for group in ambiguous + unique:
    for cubes in group:
        result = run("ambiguity", "solid", "--bare", "--changes", "18", files={"solid": as_text(cubes)})

        twins = [twin for twin in group if twin != cubes]
        fewest = min((len(twin ^ cubes) for twin in twins), default=None)
        expected = [(1, as_text(twin)) for twin in twins if len(twin ^ cubes) == fewest]
        assert (result.exit_code, result.stdout) in (expected or [(0, "")]), (as_text(cubes), result)

print(f"{sum(map(len, ambiguous))} ambiguous solids and {len(unique)} others agree")
