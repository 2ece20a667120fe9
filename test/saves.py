#!/usr/bin/env python3
"""Searches with the built program, $PROGRAM, in the middle of saves."""
import itertools
import os
import subprocess
import time
from pathlib import Path

PROGRAM = os.environ["PROGRAM"]
FIRST, SECOND = b"first half\n", b"second half zebra\n"


def run(*arguments):
    return subprocess.run([PROGRAM, *arguments], capture_output=True, text=True)


def start_watcher(notes):
    watcher = subprocess.Popen([PROGRAM, "watch", notes])
    deadline = time.monotonic() + 20
    while ", 0 waiting" not in run("status", notes).stdout:
        assert time.monotonic() < deadline, "the index never settled"
        time.sleep(0.05)
    return watcher


def search_during_save(notes, how, start):
    """Returns the search's result, or none if this machine was too slow to save in a second."""
    note = notes / "v.md"
    if how == "vim":
        note.rename(notes / "v.md~")
    else:
        note.unlink()  # The new file usually gets its inode.

    created = time.monotonic()
    with open(note, "wb", buffering=0) as file:
        file.write(start)
        search = subprocess.Popen([PROGRAM, "search", notes, "zebra"], stdout=subprocess.PIPE, text=True)
        time.sleep(0.3)
        file.seek(0)
        file.write(FIRST + SECOND)
    is_in_time = time.monotonic() - created < 0.95
    result = (search.communicate()[0], search.returncode)
    return result if is_in_time else None


def check_save(notes, is_watched, how, old, start):
    notes.mkdir()
    (notes / "v.md").write_bytes(old)
    watcher = start_watcher(notes)
    try:
        if not is_watched:
            watcher.terminate()
            watcher.wait()
        result = search_during_save(notes, how, start)
    finally:
        watcher.terminate()
        watcher.wait()

    assert result in (("v.md\n  2: second half zebra\n", 0), None), (is_watched, how, old, start, result)
    return result is not None


def check_film(notes):
    """A film that gets a removed note's inode, as it usually does, holds no search up."""
    notes.mkdir()
    for name in ("plan.org", "v.md"):
        (notes / name).write_bytes(SECOND)
    watcher = start_watcher(notes)
    watcher.terminate()
    watcher.wait()
    (notes / "plan.org").unlink()
    with open(notes / "film.mp4", "wb", buffering=0) as film:
        film.truncate(1 << 20)
        result = run("search", notes, "zebra")
    assert (result.stdout, result.returncode) == ("v.md\n  1: second half zebra\n", 0), result


def main():
    # The old note, and how much of the new one has been written. Zeros are room that's set aside.
    saves = [(FIRST + SECOND, FIRST), (FIRST, FIRST), (b"", b""), (FIRST + SECOND, bytes(20))]
    has_birth_times = subprocess.check_output(["stat", "-c", "%W", "."]).strip() not in (b"0", b"-")
    watching = (True, False) if has_birth_times else (True,)
    folders = (Path(f"notes{number}") for number in itertools.count())
    for is_watched, how, (old, start) in itertools.product(watching, ("vim", "git"), saves):
        assert any(check_save(next(folders), is_watched, how, old, start) for _ in range(5)), "too slow"
    check_film(next(folders))


os.environ["XDG_CACHE_HOME"] = os.path.abspath("cache")
main()
