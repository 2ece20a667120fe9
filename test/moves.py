#!/usr/bin/env python3
"""Searches with the built program, $PROGRAM, while a note or its folder never stops moving."""
import os
import subprocess
import threading
import time
from pathlib import Path

PROGRAM = os.environ["PROGRAM"]
NOTES = Path("notes")


def run(*arguments):
    return subprocess.run([PROGRAM, *arguments], capture_output=True, text=True)


def check_found_or_warned(here, there):
    done = threading.Event()

    def move():
        while not done.is_set():
            (NOTES / here).rename(NOTES / there)
            (NOTES / there).rename(NOTES / here)

    mover = threading.Thread(target=move)
    mover.start()
    try:
        for _ in range(100):
            result = run("search", NOTES, "needle")
            is_found = result.returncode == 0 and result.stdout.count("needle") == 1
            assert is_found or (result.returncode == 2 and "skipped" in result.stderr), result
    finally:
        done.set()
        mover.join()


def check_moves():
    check_found_or_warned("first/note", "second/note")
    check_found_or_warned("first", "third")


def main():
    for folder in ("first", "second"):
        (NOTES / folder).mkdir(parents=True)
    (NOTES / "first/note").write_text("needle\n")

    watcher = subprocess.Popen([PROGRAM, "watch", NOTES])
    try:
        deadline = time.monotonic() + 20
        while ", 0 waiting" not in run("status", NOTES).stdout:
            assert time.monotonic() < deadline, "the index never settled"
            time.sleep(0.05)
        check_moves()
        assert watcher.poll() is None
    finally:
        watcher.terminate()
        watcher.wait()
    check_moves()


os.environ["XDG_CACHE_HOME"] = os.path.abspath("cache")
main()
