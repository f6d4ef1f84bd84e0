#!/usr/bin/env python3
"""Checks what the built program, $PROGRAM, does with a name's raw bytes and with a full disk."""
import os

from program import run

BLOCK = (("#" * 30 + "\n") * 30 + "\n") * 30


def test_gradebook_keeps_a_name_that_is_not_utf8():
    name = os.fsdecode(b"Zo\xeb")
    result = run("class", "block", name, "--csv", files={"block": BLOCK})
    assert result.exit_code == 2, result
    assert result.stdout.splitlines()[-1] == f"{name},,,,,,,,,,,refused", result


def test_full_disk_is_reported_in_place_of_the_mistake_in_an_attempt():
    attempt = run("lines", "block", files={"block": BLOCK}).stdout + "top hidden 0,7 32,7\n"
    files = {"block": BLOCK, "attempt": attempt}
    with open("/dev/full", "w") as full:
        result = run("mark", "block", "attempt", files=files, stdout=full)
    assert result.exit_code == 3 and "the output is incomplete" in result.stderr, result


test_gradebook_keeps_a_name_that_is_not_utf8()
if os.path.exists("/dev/full"):
    test_full_disk_is_reported_in_place_of_the_mistake_in_an_attempt()
