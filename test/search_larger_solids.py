#!/usr/bin/env python3
"""Checks the search of the built program, $PROGRAM, on solids of 4 and 5 cubes each way.

The model tries every set of changes, with no pruning. A solid is a number with a bit for each
place, and has a border of gaps so that every column has four neighbors.
"""
import itertools
import random

from program import run

# The changes to the nearest second solid, and the rows. Few random solids need more than two.
FAR_FROM_A_TWIN = [
    (3, "#.#./#.../..../....//..#./#.##/..../....//..#./#..#/###./.#..//####/##.#/.#../###."),
    (3, "###./###./####/####//####/####/##.#/#..#//.##./#.##/.###/#.#.//##.#/####/.###/.###"),
    (3, "##../##../.#../#...//#.../#.../#.#./##..//##../##../.###/..#.//####/####/.###/###."),
    (4, ".#.#/..#./##../##..//.#.#/####/#.#./#...//##.#/...#/#.../....//..##/..#./..#./...."),
    (4, "####/#.##/.#.#/##..//##../####/.##./#.##//##../#.../###./.#..//##../#.../.#../.##."),
    (4, "####/#.##/#.##/##.#//####/####/..##/####//####/..##/####/###.//###./####/####/.###"),
    (5, "#.#./##../##../.###//..#./.##./##.#/###.//..#./#.#./####/#...//..##/.#.#/####/.###"),
    (5, "####/#.##/####/####//#.#./##.#/####/####//#.##/####/##.#/####//##../.#.#/####/####"),
    (3, ".#.../.#.../..#../...../.....//.##../##.../.##../...../..##.//.#.../.###./..##./...../..##.//"
        ".##../###.#/..#.#/...#./...#.//...../.###./...##/...#./....."),
    (3, "#####/##.##/#####/###.#/#####//#####/#####/#####/#####/#####//#####/####./####./.##.#/##.##//"
        "#####/####./##.##/#####/#####//.####/#####/###../#####/#####"),
    (4, "...##/....#/.####/.##.#/#....//....#/....#/...##/.##../##...//....#/...#./...#./.####/#.##.//"
        "...../...../...##/...#./..#..//...../...../...../...##/...##"),
    (4, "####./#####/#####/.####/..##.//####./#####/##..#/#####/#####//###.#/##.##/#####/#####/#####//"
        "#.###/#####/#####/####./#.###//#####/#####/#.###/#####/##.##"),
]

SIDE = 7
X, Y, Z = 1, SIDE, SIDE * SIDE
COLUMNS = {step: sum(1 << at * step for at in range(SIDE)) for step in (X, Y, Z)}


def places_of(size):
    """Returns the places in the order that a solid file has them."""
    along = range(1, size + 1)
    return [x * X + y * Y + z * Z for z in along for y in reversed(along) for x in along]


def parse(text, size):
    symbols = zip(places_of(size), text.replace("\n", ""), strict=True)
    return sum(1 << place for place, symbol in symbols if symbol == "#")


def as_text(solid, size):
    symbols = (".#"[solid >> place & 1] for place in places_of(size))
    layer = ("{}" * size + "\n") * size
    return "\n".join([layer] * size).format(*symbols)


def piece_at(solid, bit):
    piece, grown = 0, bit
    while grown != piece:
        piece = grown
        for step in (X, Y, Z):
            grown |= (piece << step | piece >> step) & solid
    return piece


def sides(place):
    """Returns each line around a place, as the axis of sight and the feet of its two columns."""
    feet = {sight: place - place // sight % SIDE * sight for sight in (X, Y, Z)}
    return [(sight, foot, foot + sign * step)
            for sight, foot in feet.items() for step in (X, Y, Z) if step != sight for sign in (-1, 1)]


def line(solid, sight, foot, beside):
    """A line is visible at a step in the nearest surface, and hidden at any other difference."""
    one, other = solid >> foot & COLUMNS[sight], solid >> beside & COLUMNS[sight]
    if one == other:
        return None
    is_level = one & -one == other & -other if sight == Y else one.bit_length() == other.bit_length()
    return "hidden" if is_level else "visible"


def lines_by_place(solid, size):
    return {1 << place: [(side, line(solid, *side)) for side in sides(place)]
            for place in places_of(size)}


def twins(solid, size, changes):
    """Yields every second solid that's exactly this many changes away."""
    lines = lines_by_place(solid, size)
    for changed in itertools.combinations(lines, changes):
        other = solid ^ sum(changed)
        if is_twin(other, lines, changed):
            yield other


def is_twin(other, lines, first_to_compare):
    for bit in itertools.chain(first_to_compare, lines):
        for side, style in lines[bit]:
            if line(other, *side) != style:
                return False
    return piece_at(other, other & -other) == other


def search(solid, size, *options):
    result = run("ambiguity", "solid", "--bare", *options, files={"solid": as_text(solid, size)})
    assert (result.exit_code, result.stderr) == (int(result.stdout != ""), ""), result
    return parse(result.stdout, size) if result.stdout else None


def random_solid(rng, size):
    """Returns one piece that reaches all six sides, so that the program doesn't move it."""
    places = places_of(size)
    while True:
        density = rng.choice([0.35, 0.5, 0.85, 0.92])
        cubes = [place for place in places if rng.random() < density]
        solid = piece_at(sum(1 << place for place in cubes), 1 << rng.choice(cubes))
        kept = [place for place in cubes if solid >> place & 1]
        if all(len({place // step % SIDE for place in kept}) == size for step in (X, Y, Z)):
            return solid


for changes, rows in FAR_FROM_A_TWIN:
    size = rows.index("/")
    solid = parse(rows.replace("/", ""), size)
    assert not any(any(twins(solid, size, fewer)) for fewer in range(1, changes)), rows
    assert search(solid, size, "--changes", str(changes - 1)) is None, rows

    lines = lines_by_place(solid, size)
    for limit in (changes, changes + 1):
        found = search(solid, size, "--changes", str(limit))
        assert found and (found ^ solid).bit_count() == changes and is_twin(found, lines, []), rows

rng, seen = random.Random(1), set()
for size in [4] * 60 + [5] * 30:
    solid = random_solid(rng, size)
    nearest = next(filter(None, (list(twins(solid, size, changes)) for changes in (1, 2, 3))), [None])
    assert search(solid, size) in nearest, as_text(solid, size)
    seen.add((size, nearest == [None]))

assert len(seen) == 4, "each size needs solids with a second solid, and without"
