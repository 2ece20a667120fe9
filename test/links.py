#!/usr/bin/env python3
"""Writes to notes through names that come and go, under a watcher of the built program, $PROGRAM.

This needs a real disk, since the fake one reports writes that Linux wouldn't.
"""
import contextlib
import itertools
import mmap
import os
import random
import shutil
import subprocess
import time
from concurrent.futures import ThreadPoolExecutor
from pathlib import Path

PROGRAM = os.environ["PROGRAM"]
FOLDERS = map(Path, map("case{}/notes".format, itertools.count()))


def run(*arguments):
    return subprocess.run([PROGRAM, *arguments], capture_output=True, text=True)


def settle(notes):
    deadline = time.monotonic() + 20
    while ", 0 waiting" not in run("status", notes).stdout:
        assert time.monotonic() < deadline, "the index never settled"
        time.sleep(0.05)


def shell(notes, commands):
    subprocess.run(commands, shell=True, cwd=notes, check=True)


@contextlib.contextmanager
def watched(setup):
    notes = next(FOLDERS)
    notes.mkdir(parents=True)
    shell(notes, setup)
    watcher = subprocess.Popen([PROGRAM, "watch", notes])
    try:
        settle(notes)
        yield notes
        assert watcher.poll() is None
    finally:
        watcher.terminate()
        watcher.wait()


def paths_with(notes, word):
    result = run("search", notes, word)
    assert result.stderr == "" and result.returncode == (0 if result.stdout else 1), result
    return sorted(line for line in result.stdout.splitlines() if not line.startswith(" "))


def check_replaced_link():
    with watched("echo Monday > mon.md; echo Tuesday > tue.md; ln mon.md today.md") as notes:
        shell(notes, "ln -f tue.md today.md; sleep 2; echo dentist >> today.md")
        assert paths_with(notes, "dentist") == ["today.md", "tue.md"]


def check_removed_link():
    with watched("echo Monday > a.md") as notes:
        shell(notes, "ln a.md b.md; echo dentist >> b.md; rm b.md")
        assert paths_with(notes, "dentist") == ["a.md"]


def check_removed_link_and_open_notes():
    """A save through such a link isn't taken for growth, but a log is still searched."""
    with watched("echo ffff > a.md") as notes, open(notes / "log", "wb", 0) as log:
        log.write(b"first\n")
        assert paths_with(notes, "first") == ["log"]
        shell(notes, "ln a.md b.md; (echo eeee; echo eeee) >> b.md; rm b.md")
        with open(notes / "a.md", "r+b", 0) as file:
            file.write(b"ffff\nffff\n")
            log.write(b"second\n")
            result = run("search", notes, "ffff eeee|second")
        assert result.stdout == "log\n  2: second\n" and "skipped a.md" in result.stderr, result


def open_unnamed(folder, path):
    """Returns a file that was made with no name, got "Monday" and was then given one."""
    file = open(os.open(folder, os.O_TMPFILE | os.O_RDWR), "r+b", 0)
    file.write(b"Monday\n")
    descriptors = os.open("/proc/self/fd", os.O_RDONLY)
    os.link(str(file.fileno()), path, src_dir_fd=descriptors)
    os.close(descriptors)
    return file


def check_unnamed_note():
    with watched("true") as notes:
        with open_unnamed(notes, notes / "a.md") as file:
            time.sleep(2)
            file.write(b"dentist\n")
        assert paths_with(notes, "dentist") == ["a.md"]


def open_unheard(notes, how):
    """Returns a.md, open under no name that it still has, so that Linux reports nothing of it."""
    if how in ("unnamed", "unnamed elsewhere"):
        return open_unnamed(notes if how == "unnamed" else notes.parent, notes / "a.md")
    shell(notes, "echo Monday > a.md")
    settle(notes)
    shell(notes, "mkdir one; ln a.md one/b.md")
    file = open(notes / "one/b.md", "r+b", 0)
    file.seek(0, os.SEEK_END)
    shell(notes, {"removed": "rm -r one", "replaced": "echo other > c; mv c one/b.md"}[how])
    return file


def check_unheard_writer(how, pause, ending):
    """However a writer came to be unheard, its text is found, and isn't mixed with the next's."""
    with watched("true") as notes, open_unheard(notes, how) as file:
        time.sleep(pause)
        if ending == "mapped":
            with mmap.mmap(file.fileno(), 0) as text:
                text[:1] = b"M"  # Only the first write through a mapping changes the note's times.
                run("search", notes, "Monday")
                time.sleep(0.5)
                text[:6] = b"doctor"
            file.close()
            assert paths_with(notes, "doctor") == ["a.md"], (how, pause)
            return

        file.write(b"dentist\n")
        if ending != "closed":
            result = run("search", notes, "dentist")

            # A note with hard links that grows while it's open isn't taken for a log.
            is_named = how in ("removed", "replaced") and "skipped a.md" in result.stderr
            assert result.stdout == "a.md\n  2: dentist\n" or is_named, (how, pause, result)
        file.write(b"eeee\neeee\n")
        file.close()
        if ending == "overwritten":
            with open(notes / "a.md", "r+b", 0) as second:
                second.write(b"Monday\ndentist\nffff\n")
                result = run("search", notes, "ffff eeee")
            assert result.stdout == "" and "skipped a.md" in result.stderr, (how, pause, result)
        assert paths_with(notes, "eeee") == ["a.md"], (how, pause, ending)


SHELVES = ["", "one/", "two/", "one/in/"]
NAMES = [shelf + name for shelf in SHELVES for name in ("a.md", "b.md")]
ELSEWHERE = [".hidden", "a.md~", "../outside"]


def append(path, word):
    with open(path, "a") as file:
        file.write(f"{word}\n")


def write_mapped(path, word):
    with open(path, "r+b") as file, mmap.mmap(file.fileno(), 0) as text:
        text[: len(word)] = word.encode()


def save(path, word):
    path.parent.mkdir(parents=True, exist_ok=True)
    path.with_name(".saved").write_text(f"{word}\n")
    path.with_name(".saved").rename(path)


def take_step(rng, notes, word):
    """Makes one change. Text is only written through a name that's searched."""
    present = [name for name in NAMES if (notes / name).exists()]
    newest = max(present, key=lambda name: (notes / name).stat().st_ctime_ns, default="a.md")
    note = notes / rng.choice(present + [newest] * len(present) or NAMES)
    other = notes / rng.choice(NAMES)
    shelf, other_shelf = (notes / rng.choice(SHELVES[1:] + ["../away"]) for _ in range(2))
    match rng.choice(["link"] * 4 + ["write"] * 4 + ["save", "remove", "move", "hide", "shelf"] * 2):
        case "link":
            other.parent.mkdir(parents=True, exist_ok=True)
            if other.exists():
                os.link(note, notes / "temporary")
                (notes / "temporary").rename(other)
                (notes / "temporary").unlink(missing_ok=True)
            else:
                os.link(note, other)
            rng.choice([append, write_mapped, lambda *_: None])(other, word)
            match rng.choice(["stay", "remove", "move", "hide", "replace"]):
                case "remove":
                    other.unlink()
                case "move":
                    other.rename(notes / rng.choice(NAMES))
                case "hide":
                    other.rename(notes / rng.choice(ELSEWHERE))
                case "replace":
                    save(other, "replaced")
        case "write":
            (rng.choice([append, write_mapped]) if note.exists() else append)(note, word)
        case "save":
            save(other, word)
        case "remove":
            note.unlink()
        case "move":
            note.rename(other)
        case "hide":
            note.rename(notes / rng.choice(ELSEWHERE))
        case "shelf":
            if rng.random() < 0.6:
                shelf.rename(other_shelf)
            else:
                shutil.rmtree(shelf)


def check_any_links(seed):
    """After each burst of changes, its words are found in exactly the notes that have them."""
    rng = random.Random(seed)
    with watched("mkdir one; for n in a.md b.md one/a.md; do echo starting > $n; done") as notes:
        for burst in range(20):
            word = f"word{burst:04}"
            for _ in range(rng.randint(1, 4)):
                with contextlib.suppress(OSError):  # Not every step that's drawn can be taken.
                    take_step(rng, notes, word)
            searched = [path for path in notes.rglob("[ab].md") if word in path.read_text()]
            expected = sorted(str(path.relative_to(notes)) for path in searched)
            assert paths_with(notes, word) == expected, (seed, burst, expected)

            # A note that's known to have links, or is still waiting, would be looked at anyway.
            if rng.random() < 0.7:
                for name in [name for name in NAMES if (notes / name).exists()] + ["a.md"]:
                    save(notes / name, "starting")
                settle(notes)


os.environ["XDG_CACHE_HOME"] = os.path.abspath("cache")
check_replaced_link()
check_removed_link()
check_removed_link_and_open_notes()
check_unnamed_note()
with ThreadPoolExecutor(8) as pool:
    list(pool.map(check_any_links, range(24)))
    writers = itertools.product(
        ("unnamed", "unnamed elsewhere", "removed", "replaced"),
        (0, 0.5, 1.5),
        ("closed", "searched", "overwritten", "mapped"),
    )
    list(pool.map(check_unheard_writer, *zip(*writers)))
