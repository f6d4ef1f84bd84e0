"""Runs the built program, $PROGRAM, for the scripts in this folder."""
import os
import resource
import subprocess
from collections import namedtuple
from pathlib import Path

Result = namedtuple("Result", "exit_code stdout stderr")


def run(*arguments, files, max_seconds=None, stdout=subprocess.PIPE):
    """Writes `files`, a text for each name, and then runs the program.

    `max_seconds` limits its processor time, so that a busy machine doesn't fail a run.
    """
    def limit_time():
        resource.setrlimit(resource.RLIMIT_CPU, (max_seconds, max_seconds))

    for name, text in files.items():
        Path(name).write_text(text)
    done = subprocess.run([os.environ["PROGRAM"], *arguments], stdout=stdout, stderr=subprocess.PIPE,
                          text=True, errors="surrogateescape",
                          preexec_fn=limit_time if max_seconds else None)
    assert done.returncode >= 0, f"{arguments} got signal {-done.returncode}, with {max_seconds=}"
    return Result(done.returncode, done.stdout, done.stderr)
