#!/usr/bin/env python3
"""Writes to notes through names that come and go, under a watcher of the built program, $PROGRAM.

This needs a real disk, since the fake one reports writes that Linux wouldn't.
"""
import contextlib
import itertools
import os
import subprocess
import time
from pathlib import Path

PROGRAM = os.environ["PROGRAM"]
FOLDERS = (Path(f"notes{number}") for number in itertools.count())


def run(*arguments):
    return subprocess.run([PROGRAM, *arguments], capture_output=True, text=True)


def settle(notes):
    deadline = time.monotonic() + 20
    while ", 0 waiting" not in run("status", notes).stdout:
        assert time.monotonic() < deadline, "the index never settled"
        time.sleep(0.05)


def shell(notes, commands):
    subprocess.run(commands, shell=True, cwd=notes, check=True)


@contextlib.contextmanager
def watched(setup):
    notes = next(FOLDERS)
    notes.mkdir()
    shell(notes, setup)
    watcher = subprocess.Popen([PROGRAM, "watch", notes])
    try:
        settle(notes)
        yield notes
        assert watcher.poll() is None
    finally:
        watcher.terminate()
        watcher.wait()


def paths_with(notes, word):
    result = run("search", notes, word)
    assert result.stderr == "" and result.returncode == (0 if result.stdout else 1), result
    return sorted(line for line in result.stdout.splitlines() if not line.startswith(" "))


def check_replaced_link():
    with watched("echo Monday > mon.md; echo Tuesday > tue.md; ln mon.md today.md") as notes:
        shell(notes, "ln -f tue.md today.md; sleep 2; echo dentist >> today.md")
        assert paths_with(notes, "dentist") == ["today.md", "tue.md"]


def check_removed_link():
    with watched("echo Monday > a.md") as notes:
        shell(notes, "ln a.md b.md; echo dentist >> b.md; rm b.md")
        assert paths_with(notes, "dentist") == ["a.md"]


os.environ["XDG_CACHE_HOME"] = os.path.abspath("cache")
check_replaced_link()
check_removed_link()
