#!/usr/bin/env python3
"""Reads each kind of SVG page from the built program, $PROGRAM, with a real XML parser."""
import os
import re
import subprocess
from xml.etree import ElementTree

UNIT = 30


def run(*arguments):
    return subprocess.run([os.environ["PROGRAM"], *arguments], capture_output=True, text=True).stdout


def shapes(element, left=0, top=0):
    """Yields each element with its tag and its points on the page."""
    if shift := element.get("transform"):
        dx, dy = map(int, re.findall(r"-?\d+", shift))
        left, top = left + dx, top + dy
    points = [(element.get("x" + n), element.get("y" + n)) for n in ("", "1", "2")]
    points += [pair.split(",") for pair in element.get("points", "").split()]
    yield element, element.tag.split("}")[1], [(left + int(x), top + int(y)) for x, y in points if x]
    for child in element:
        yield from shapes(child, left, top)


def page(*arguments):
    root = ElementTree.fromstring(run(*arguments, "--svg"))
    _, _, width, height = map(int, root.get("viewBox").split())
    found = list(shapes(root))
    assert all(0 <= x <= width and 0 <= y <= height for _, _, points in found for x, y in points)
    return found


def read_views(found):
    """Returns the lines as `lines` lists them, and the place of each view's origin."""
    lines, origins, view = [], {}, None
    for element, tag, points in found:
        if tag == "text":
            view = {"Front": "front", "Top": "top", "Right side": "side"}.get(element.text, view)
        elif tag == "line" and view:
            left, bottom = origins.setdefault(view, points[0])  # The grid is drawn first.
            style = "hidden" if element.get("stroke-dasharray") else "visible"
            if style == "hidden" or element.get("stroke-width") == "3":
                ends = " ".join(f"{(x - left) / UNIT:g},{(bottom - y) / UNIT:g}" for x, y in points)
                lines.append(f"{view} {style} {ends}")
    return sorted(lines), origins


with open("solid", "w") as file:
    file.write(".##\n#.#\n\n###\n#..\n\n##.\n...\n")
with open("attempt", "w") as file:
    file.write(run("lines", "solid") + "top visible 0,5 5,5\n")
expected = sorted(run("lines", "solid").splitlines())
assert any("hidden" in line for line in expected)

for command in ("views solid", "puzzle solid", "ambiguity solid", "mark solid attempt"):
    lines, at = read_views(page(*command.split()))
    assert lines == expected, command
    assert at["top"][0] == at["front"][0] < at["side"][0]
    assert at["top"][1] < at["front"][1] == at["side"][1]

lines, at = read_views(page("views", "solid", "--first-angle"))
assert lines == expected
assert at["top"][0] == at["front"][0] > at["side"][0]
assert at["top"][1] > at["front"][1] == at["side"][1]

assert read_views(page("worksheet", "solid"))[0] == []
given, _ = read_views(page("worksheet", "solid", "--given", "side"))
assert given == [line for line in expected if line.startswith("side")]

labels = [element.text for element, tag, _ in page("mark", "solid", "attempt") if tag == "text"]
assert [label for label in labels if label in ("M", "S", "X")] == ["X"]
