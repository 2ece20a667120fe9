#!/usr/bin/env python3
"""Runs the built program, $PROGRAM, on 20,000 notes whose names are long and slow to split."""
import os
import subprocess
import time
import timeit
from pathlib import Path

PROGRAM = os.environ["PROGRAM"]
NOTES = Path("notes")
PATHS = [f"folder{n % 200}/{'Işık İçin ılık su ' * 9}name{n}.md" for n in range(20_000)]


def run(*arguments):
    return subprocess.run([PROGRAM, *arguments], capture_output=True, encoding="utf-8")


def search(*terms):
    result = run("search", NOTES, *terms)
    assert result.stderr == "" and result.returncode == (0 if result.stdout else 1), result
    return result.stdout.splitlines()


def check_answers():
    assert search("name7") == [PATHS[7], PATHS[6], "  1: See name7"]
    assert search("name7", "--not", "name6") == [PATHS[7]]
    assert search("ILIK SU") == sorted(PATHS)
    assert search("folder7|md") == []


def main():
    for n, path in enumerate(PATHS):
        (NOTES / path).parent.mkdir(parents=True, exist_ok=True)
        (NOTES / path).write_text(f"See name{n + 1}\n")

    watcher = subprocess.Popen([PROGRAM, "watch", NOTES])
    try:
        deadline = time.monotonic() + 60
        while ", 0 waiting" not in run("status", NOTES).stdout:
            assert time.monotonic() < deadline, "the index never settled"
            time.sleep(0.05)
        check_answers()

        # The best try counts, since other tests share the machine.
        times = timeit.repeat(lambda: search("name7"), number=1, repeat=20)
        assert min(times) < 0.1, times
        assert watcher.poll() is None
    finally:
        watcher.terminate()
        watcher.wait()
    check_answers()


os.environ["XDG_CACHE_HOME"] = os.path.abspath("cache")
main()
