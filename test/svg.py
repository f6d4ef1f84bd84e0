#!/usr/bin/env python3
"""Reads each kind of SVG page from the built program, $PROGRAM, with a real XML parser."""
import itertools
import math
import random
import re
from xml.etree import ElementTree

from program import run

UNIT_PIXELS = 30
LETTER_WIDTH, LETTER_HEIGHT = 10, 9  # An M of 11 pixels, rounded up.
SYMBOLS = {"#7f9bb8": "#", "#ffffff": ".", "#6cc58a": "+", "#fbe0dd": "-"}
LAYERS = (".##/#.#", "###/#..", "##./...")
SOLID = "//".join(LAYERS).replace("/", "\n")


def output(command, **files):
    return run(*command.split(), files={"solid": SOLID, **files}).stdout


def correct_lines():
    lines = sorted(output("lines solid").splitlines())
    assert any("hidden" in line for line in lines)
    return lines


def shapes(element, left=0, top=0):
    """Yields each element with its tag and its points on the page."""
    if shift := element.get("transform"):
        dx, dy = map(int, re.findall(r"-?\d+", shift))
        left, top = left + dx, top + dy
    points = [(element.get("x" + n), element.get("y" + n)) for n in ("", "1", "2")]
    points += [pair.split(",") for pair in element.get("points", "").split()]
    yield element, element.tag.split("}")[1], [(left + int(x), top + int(y)) for x, y in points if x]
    for child in element:
        yield from shapes(child, left, top)


def page(command, **files):
    """Returns the shapes of a command's page, having checked that they're all on it."""
    root = ElementTree.fromstring(output(f"{command} --svg", **files))
    _, _, width, height = map(int, root.get("viewBox").split())
    found = list(shapes(root))
    assert all(0 <= x <= width and 0 <= y <= height for _, _, points in found for x, y in points)
    return found


def corrections_page(lines, options=""):
    return page(f"mark solid attempt {options}", attempt="\n".join(lines))


def read_labels(found):
    return [element.text for element, tag, _ in found if tag == "text"]


def read_views(found):
    """Returns the lines as `lines` lists them, and the place of each view's origin.

    A highlighted mistake has its letter in place of a style.
    """
    lines, origins, view = [], {}, None
    for at, (element, tag, points) in enumerate(found):
        if tag == "text":
            view = {"Front": "front", "Top": "top", "Right side": "side"}.get(element.text, view)
        elif tag == "line" and view:
            if view not in origins:  # The grid is drawn first, and each line is followed by its number.
                (x, y), lowest = points[0], int(found[at + 1][0].text)
                origins[view] = (x - lowest * UNIT_PIXELS, y + lowest * UNIT_PIXELS)
            left, bottom = origins[view]
            style = "hidden" if element.get("stroke-dasharray") else "visible"
            if element.get("stroke-width") == "9":
                label, _, [place] = found[at + 1]
                assert math.dist(place, points[0]) < UNIT_PIXELS
                style = label.text
            if element.get("stroke-width") != "1":
                ends = " ".join(f"{(x - left) / UNIT_PIXELS:g},{(bottom - y) / UNIT_PIXELS:g}"
                                for x, y in points)
                lines.append(f"{view} {style} {ends}")
    return sorted(lines), origins


def read_layers(found):
    """Returns the titles and rows of the layers, as a text sheet has them."""
    layers = []
    for at, (element, tag, points) in enumerate(found):
        if tag == "text" and re.fullmatch(r"Layer \d+", element.text):
            layers.append((element.text, {}))
        elif tag == "rect" and layers:
            [(x, y)] = points
            symbol = SYMBOLS[element.get("fill")]
            assert symbol in "#." or found[at + 1][0].text == symbol
            layers[-1][1].setdefault(y, {})[x] = symbol
    return [(title, "/".join("".join(rows[y][x] for x in sorted(rows[y])) for y in sorted(rows)))
            for title, rows in layers]


def offset(point, ends):
    """Returns how far a point is from a horizontal or vertical line, across and up."""
    return [max(min(span) - at, at - max(span), 0) for at, span in zip(point, zip(*ends))]


def is_clear(middle, ends, width, height):
    """Whether the letter around `middle` misses a box of this size that's dragged between the ends."""
    across, up = offset(middle, ends)
    return 2 * across >= LETTER_WIDTH + width or 2 * up >= LETTER_HEIGHT + height


def numbered(*layers):
    return [(f"Layer {number}", rows) for number, rows in enumerate(layers, 1)]


def test_third_angle_pages_have_the_views_in_line():
    attempt = "\n".join(correct_lines() + ["top visible 0,5 5,5"])
    for command in ("views solid", "puzzle solid", "ambiguity solid", "mark solid attempt"):
        lines, at = read_views(page(command, attempt=attempt))
        highlights = ["top X 0,5 5,5"] if command.startswith("mark") else []
        assert lines == sorted(correct_lines() + highlights), command
        assert at["top"][0] == at["front"][0] < at["side"][0]
        assert at["top"][1] < at["front"][1] == at["side"][1]


def test_first_angle_has_the_side_on_the_left_and_the_top_below():
    lines, at = read_views(page("views solid --first-angle"))
    assert lines == correct_lines()
    assert at["top"][0] == at["front"][0] > at["side"][0]
    assert at["top"][1] > at["front"][1] == at["side"][1]


def test_worksheet_has_only_the_given_views():
    assert read_views(page("worksheet solid"))[0] == []
    given, _ = read_views(page("worksheet solid --given side"))
    assert given == [line for line in correct_lines() if line.startswith("side")]


def test_long_mistake_has_one_letter():
    labels = read_labels(corrections_page(correct_lines() + ["top visible 0,5 5,5"]))
    assert [label for label in labels if label in ("M", "S", "X")] == ["X"]


def test_line_that_was_slid_off_the_grid_is_where_its_numbers_say():
    attempt = []
    for view, style, *ends in map(str.split, correct_lines()):
        right, up = (2, 1) if view == "front" else (0, 0)
        points = [map(int, end.split(",")) for end in ends]
        attempt.append(" ".join([view, style, *(f"{x + right},{y + up}" for x, y in points)]))
    found = corrections_page(attempt + ["front visible 0,0 1,0"], "--anywhere")
    lines, at = read_views(found)
    assert lines == sorted(correct_lines() + ["front X -2,-1 -1,-1"])
    assert at["top"][0] == at["front"][0] and at["front"][1] == at["side"][1]
    labels = read_labels(found)
    assert labels[2] == "Your front view is marked from 2,1, as if that were 0,0."
    assert labels.count("-2") == 6


def test_highlights_are_the_listed_corrections():
    """With the styles swapped and the side left out, each kind of mistake is in several places."""
    swapped = {"visible": "hidden", "hidden": "visible"}
    attempt = [" ".join([view, swapped[style], *ends])
               for view, style, *ends in map(str.split, correct_lines()) if view != "side"]
    attempt.append("side hidden 4,1 4,3 5,3")
    text = output("mark solid attempt", attempt="\n".join(attempt))
    listed = re.findall(r"^([MSX])  (\w+) (\S+) to (\S+):", text, re.M)
    assert {letter for letter, *_ in listed} == set("MSX")
    highlights = [f"{view} {letter} {start} {end}" for letter, view, start, end in listed]
    assert read_views(corrections_page(attempt))[0] == sorted(correct_lines() + highlights)


def test_layers_show_the_solid_and_its_changes():
    assert read_layers(page("views solid")) == numbered(*LAYERS)
    assert read_layers(page("worksheet solid")) == numbered(*LAYERS)
    changed = numbered("+##/#.#", "-##/#..", "##./...")
    assert read_layers(page("ambiguity solid")) == numbered(*LAYERS) + changed


def test_puzzle_keeps_its_solid_secret():
    puzzle = page("puzzle solid")
    assert read_layers(puzzle) == numbered(*[".../..."] * 3)
    assert not any(tag == "polygon" for _, tag, _ in puzzle)


def test_mistakes_from_one_corner_have_separate_letters():
    found = corrections_page(correct_lines() + ["top visible 5,4 4,4 4,5"])
    (x1, y1), (x2, y2) = [points[0] for element, _, points in found if element.text == "X"]
    assert abs(x1 - x2) >= LETTER_WIDTH or abs(y1 - y2) >= LETTER_HEIGHT, "the letters overlap"


def random_lines(rng):
    """Draws or leaves out each unit of the grid at random, so that mistakes meet in every way."""
    for view, level, at in itertools.product(("front", "top", "side"), range(6), range(5)):
        for ends in (f"{at},{level} {at + 1},{level}", f"{level},{at} {level},{at + 1}"):
            if style := rng.choice(("visible", "hidden", None)):
                yield f"{view} {style} {ends}"


def test_each_letter_is_in_the_clear_and_nearest_to_its_own_highlight():
    rng = random.Random(1)
    for _ in range(20):
        found = corrections_page(random_lines(rng))
        marks = [(ends, (x, y - LETTER_HEIGHT / 2))
                 for (element, _, ends), (_, _, label) in itertools.pairwise(found)
                 if element.get("stroke-width") == "9" for x, y in label]
        assert marks
        for (ends, middle), (other_ends, other_middle) in itertools.permutations(marks, 2):
            assert is_clear(middle, [other_middle], LETTER_WIDTH, LETTER_HEIGHT), "two letters overlap"
            assert is_clear(middle, ends, 9, 9), "a letter is on its own line"
            assert is_clear(middle, other_ends, 9, 9), "a letter is on another line"
            assert math.hypot(*offset(middle, ends)) < math.hypot(*offset(middle, other_ends))


for name, test in list(globals().items()):
    if name.startswith("test_"):
        print(name, flush=True)
        test()
