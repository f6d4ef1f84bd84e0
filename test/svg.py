#!/usr/bin/env python3
"""Reads each kind of SVG page from the built program, $PROGRAM, with a real XML parser."""
import itertools
import math
import os
import random
import re
import subprocess
from xml.etree import ElementTree

UNIT = 30
LETTER_WIDTH, LETTER_HEIGHT = 10, 9  # An M of 11 pixels, rounded up.
SYMBOLS = {"#7f9bb8": "#", "#ffffff": ".", "#6cc58a": "+", "#fbe0dd": "-"}


def run(*arguments):
    return subprocess.run([os.environ["PROGRAM"], *arguments], capture_output=True, text=True).stdout


def shapes(element, left=0, top=0):
    """Yields each element with its tag and its points on the page."""
    if shift := element.get("transform"):
        dx, dy = map(int, re.findall(r"-?\d+", shift))
        left, top = left + dx, top + dy
    points = [(element.get("x" + n), element.get("y" + n)) for n in ("", "1", "2")]
    points += [pair.split(",") for pair in element.get("points", "").split()]
    yield element, element.tag.split("}")[1], [(left + int(x), top + int(y)) for x, y in points if x]
    for child in element:
        yield from shapes(child, left, top)


def page(*arguments):
    root = ElementTree.fromstring(run(*arguments, "--svg"))
    _, _, width, height = map(int, root.get("viewBox").split())
    found = list(shapes(root))
    assert all(0 <= x <= width and 0 <= y <= height for _, _, points in found for x, y in points)
    return found


def read_views(found):
    """Returns the lines as `lines` lists them, and the place of each view's origin.

    A highlighted mistake has its letter in place of a style.
    """
    lines, origins, view = [], {}, None
    for at, (element, tag, points) in enumerate(found):
        if tag == "text":
            view = {"Front": "front", "Top": "top", "Right side": "side"}.get(element.text, view)
        elif tag == "line" and view:
            if view not in origins:  # The grid is drawn first, and each line is followed by its number.
                (x, y), lowest = points[0], int(found[at + 1][0].text)
                origins[view] = (x - lowest * UNIT, y + lowest * UNIT)
            left, bottom = origins[view]
            style = "hidden" if element.get("stroke-dasharray") else "visible"
            if element.get("stroke-width") == "9":
                label, _, [place] = found[at + 1]
                assert math.dist(place, points[0]) < UNIT
                style = label.text
            if element.get("stroke-width") != "1":
                ends = " ".join(f"{(x - left) / UNIT:g},{(bottom - y) / UNIT:g}" for x, y in points)
                lines.append(f"{view} {style} {ends}")
    return sorted(lines), origins


def read_layers(found):
    """Returns the titles and rows of the layers, as a text sheet has them."""
    layers = []
    for at, (element, tag, points) in enumerate(found):
        if tag == "text" and re.fullmatch(r"Layer \d+", element.text):
            layers.append((element.text, {}))
        elif tag == "rect" and layers:
            [(x, y)] = points
            symbol = SYMBOLS[element.get("fill")]
            assert symbol in "#." or found[at + 1][0].text == symbol
            layers[-1][1].setdefault(y, {})[x] = symbol
    return [(title, "/".join("".join(rows[y][x] for x in sorted(rows[y])) for y in sorted(rows)))
            for title, rows in layers]


def offset(point, ends):
    """Returns how far a point is from a horizontal or vertical line, across and up."""
    return [max(min(span) - at, at - max(span), 0) for at, span in zip(point, zip(*ends))]


def is_clear(middle, ends, width, height):
    """Whether the letter around `middle` misses a box of this size that's dragged between the ends."""
    across, up = offset(middle, ends)
    return 2 * across >= LETTER_WIDTH + width or 2 * up >= LETTER_HEIGHT + height


def numbered(*layers):
    return [(f"Layer {number}", rows) for number, rows in enumerate(layers, 1)]


LAYERS = (".##/#.#", "###/#..", "##./...")

with open("solid", "w") as file:
    file.write("//".join(LAYERS).replace("/", "\n"))
with open("attempt", "w") as file:
    file.write(run("lines", "solid") + "top visible 0,5 5,5\n")
expected = sorted(run("lines", "solid").splitlines())
assert any("hidden" in line for line in expected)

for command in ("views solid", "puzzle solid", "ambiguity solid", "mark solid attempt"):
    lines, at = read_views(page(*command.split()))
    highlights = ["top X 0,5 5,5"] if command.startswith("mark") else []
    assert lines == sorted(expected + highlights), command
    assert at["top"][0] == at["front"][0] < at["side"][0]
    assert at["top"][1] < at["front"][1] == at["side"][1]

lines, at = read_views(page("views", "solid", "--first-angle"))
assert lines == expected
assert at["top"][0] == at["front"][0] > at["side"][0]
assert at["top"][1] > at["front"][1] == at["side"][1]

assert read_views(page("worksheet", "solid"))[0] == []
given, _ = read_views(page("worksheet", "solid", "--given", "side"))
assert given == [line for line in expected if line.startswith("side")]

labels = [element.text for element, tag, _ in page("mark", "solid", "attempt") if tag == "text"]
assert [label for label in labels if label in ("M", "S", "X")] == ["X"]

# Extra lines that were slid off the grid are on the page too, where their numbers say.
with open("attempt", "w") as file:
    for view, style, *ends in map(str.split, expected):
        right, up = {"front": (2, 1), "top": (0, 0), "side": (0, 0)}[view]
        points = [map(int, end.split(",")) for end in ends]
        print(view, style, *(f"{x + right},{y + up}" for x, y in points), file=file)
    print("front visible 0,0 1,0", file=file)
found = page("mark", "solid", "attempt", "--anywhere")
lines, at = read_views(found)
assert lines == sorted(expected + ["front X -2,-1 -1,-1"])
assert at["top"][0] == at["front"][0] and at["front"][1] == at["side"][1]
labels = [element.text for element, tag, _ in found if tag == "text"]
assert labels[2] == "Your front view is marked from 2,1, as if that were 0,0."
assert labels.count("-2") == 6

# With the styles swapped and the side left out, each kind of mistake is in several places.
with open("attempt", "w") as file:
    swapped = {"visible": "hidden", "hidden": "visible"}
    for view, style, *ends in map(str.split, expected):
        if view != "side":
            print(view, swapped[style], *ends, file=file)
    print("side hidden 4,1 4,3 5,3", file=file)
listed = re.findall(r"^([MSX])  (\w+) (\S+) to (\S+):", run("mark", "solid", "attempt"), re.M)
assert {letter for letter, *_ in listed} == set("MSX")
highlights = [f"{view} {letter} {start} {end}" for letter, view, start, end in listed]
assert read_views(page("mark", "solid", "attempt"))[0] == sorted(expected + highlights)

assert read_layers(page("views", "solid")) == numbered(*LAYERS)
assert read_layers(page("worksheet", "solid")) == numbered(*LAYERS)
changed = numbered("+##/#.#", "-##/#..", "##./...")
assert read_layers(page("ambiguity", "solid")) == numbered(*LAYERS) + changed

# A puzzle doesn't give its solid away.
puzzle = page("puzzle", "solid")
assert read_layers(puzzle) == numbered(*[".../..."] * 3)
assert not any(tag == "polygon" for _, tag, _ in puzzle)

# Two mistakes that start at one corner each have a letter that can be read.
with open("attempt", "w") as file:
    file.write(run("lines", "solid") + "top visible 5,4 4,4 4,5\n")
(x1, y1), (x2, y2) = [points[0] for element, _, points in page("mark", "solid", "attempt")
                      if element.text == "X"]
assert abs(x1 - x2) >= LETTER_WIDTH or abs(y1 - y2) >= LETTER_HEIGHT, "the letters overlap"

# With each unit of the grid drawn or left out at random, mistakes meet in every way.
# Each letter has to be clear of the others and of every highlight, and nearest to its own.
rng = random.Random(1)
for _ in range(20):
    with open("attempt", "w") as file:
        for view, level, at in itertools.product(("front", "top", "side"), range(6), range(5)):
            for ends in (f"{at},{level} {at + 1},{level}", f"{level},{at} {level},{at + 1}"):
                if style := rng.choice(("visible", "hidden", None)):
                    print(view, style, ends, file=file)
    found = page("mark", "solid", "attempt")
    marks = [(ends, (x, y - LETTER_HEIGHT / 2))
             for (element, _, ends), (_, _, label) in itertools.pairwise(found)
             if element.get("stroke-width") == "9" for x, y in label]
    assert marks
    for (ends, middle), (other_ends, other_middle) in itertools.permutations(marks, 2):
        assert is_clear(middle, [other_middle], LETTER_WIDTH, LETTER_HEIGHT), "two letters overlap"
        assert is_clear(middle, ends, 9, 9) and is_clear(middle, other_ends, 9, 9), "a letter is on a line"
        assert math.hypot(*offset(middle, ends)) < math.hypot(*offset(middle, other_ends))
