#!/usr/bin/env python3
"""Checks that the built program, $PROGRAM, soon finishes its search on plates with holes."""
import itertools
import random

from program import run

MAX_SECONDS = 10
NONE_FOUND = (
    "No second solid found\n\nNo solid that differs by up to 3 cubes has the same three views.\n")


def plate(size, axis, levels, holes):
    """Returns a plate across an axis. `holes` has the positions of its holes along each axis."""
    spans = [levels if each == axis else range(size) for each in range(3)]
    return {cube for cube in itertools.product(*spans)
            if not all(cube[each] in holes[each] for each in range(3) if each != axis)}


def bracket(size, holes):
    return {cube for axis in range(3) for cube in plate(size, axis, [0], [holes] * 3)}


def random_holes(rng, size, levels):
    """Returns positions along an axis, which keep clear of the plate that's across it."""
    spacing = rng.choice([2, 2, 2, 3, 4])
    width = rng.choice([1, 1, spacing - 1])
    return {at for at in range(1, size - 1)
            if at % spacing < width and rng.random() < 0.9
            and not levels.start - 1 <= at <= levels.stop}


def random_plates(rng, size):
    """Returns three plates that meet or cross, and whose holes line up."""
    firsts = [rng.choice([0, 0, rng.randrange(size - 2)]) for _ in range(3)]
    levels = [range(first, first + rng.choice([1, 1, 2, 3])) for first in firsts]
    holes = [random_holes(rng, size, each) for each in levels]
    return {cube for axis in range(3) for cube in plate(size, axis, levels[axis], holes)}


def as_text(cubes, size, steps=(1, 1, 1)):
    """Positions count from the back left corner of the floor, or the other way for a step of -1."""
    columns, rows, layers = (range(size)[::step] for step in steps)
    return "\n".join(
        "".join("".join(".#"[(x, y, z) in cubes] for x in columns) + "\n" for y in rows)
        for z in layers)


def run_in_time(command, solid, *options):
    return run(command, "solid", *options, files={"solid": solid}, max_seconds=MAX_SECONDS)


for size, holes in [(14, range(2, 13, 2)), (16, range(2, 15, 2)), (20, range(3, 16, 3)),
                    (30, range(3, 28, 4))]:
    print("a bracket of", size, flush=True)

    # The three plates are alike, so turning a bracket only moves its corner.
    for steps in itertools.product((1, -1), repeat=3):
        solid = as_text(bracket(size, holes), size, steps)
        assert run_in_time("ambiguity", solid) == (0, NONE_FOUND, ""), steps
        code, sheet, warning = run_in_time("puzzle", solid)
        assert (code, warning) == (0, "") and f"Layer {size}" in sheet, steps

# With one cube moved out of its wall, the bracket has a second solid three changes away.
dented = bracket(14, range(2, 13, 2)) ^ {(0, 1, 2), (1, 1, 2)}
twin = dented ^ {(0, 0, 2), (1, 0, 2), (0, 1, 2)}
assert run_in_time("ambiguity", as_text(dented, 14), "--bare") == (1, as_text(twin, 14), "")

# The bracket with the most holes comes first, and then other solids of its kind.
rng = random.Random(1)
for number in range(13):
    print("solid", number, flush=True)
    cubes = random_plates(rng, 30) if number else bracket(30, range(2, 29, 2))
    solid = as_text(cubes, 30, rng.choices((1, -1), k=3))
    assert run_in_time("ambiguity", solid) == (0, NONE_FOUND, "")
