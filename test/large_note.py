#!/usr/bin/env python3
"""Runs the built program, $PROGRAM, on a large note that keeps changing."""
import os
import subprocess
import threading
import time
from pathlib import Path

PROGRAM = os.environ["PROGRAM"]
NOTES = Path("notes")
LINE = "one more line of a very long log\n"


def run(*arguments):
    return subprocess.run([PROGRAM, *arguments], capture_output=True, text=True)


def check_patience():
    """The time that's spent reading the note again counts toward a search's 3 seconds."""
    log = NOTES / "log"
    log.write_text(LINE * 4_000_000)
    done = threading.Event()
    with open(log, "ab", buffering=0) as file:

        def append():
            while not done.wait(0.01):
                file.write(b"more\n")

        writer = threading.Thread(target=append)
        writer.start()
        started = time.monotonic()
        result = run("search", NOTES, "needle")
        elapsed = time.monotonic() - started
        done.set()
        writer.join()

    log.unlink()
    assert result.returncode == 2 and "skipped log" in result.stderr, result
    assert elapsed < 10, elapsed


def settle():
    deadline = time.monotonic() + 20
    while ", 0 waiting" not in run("status", NOTES).stdout:
        assert time.monotonic() < deadline, "the index never settled"
        time.sleep(0.05)


def peak_memory(process):
    status = Path(f"/proc/{process.pid}/status").read_text()
    return int(status.split("VmHWM:")[1].split()[0])


def check_memory():
    """The watcher doesn't keep every version that it has indexed."""
    log = NOTES / "log"
    log.write_text(LINE * 50_000)
    watcher = subprocess.Popen([PROGRAM, "watch", NOTES])
    try:
        peaks = []
        for entry in range(40):
            settle()
            peaks.append(peak_memory(watcher))
            with open(log, "a") as file:
                file.write(f"entry {entry}\n")
        assert peaks[-1] < 1.5 * peaks[9], peaks
        assert run("search", NOTES, "entry 0", "entry 39").returncode == 0
    finally:
        watcher.terminate()
        watcher.wait()


os.environ["XDG_CACHE_HOME"] = os.path.abspath("cache")
NOTES.mkdir()
check_patience()
check_memory()
