#!/usr/bin/env python3
"""Runs the built program, $PROGRAM, on 20,000 notes, while they're edited and moved."""
import itertools
import math
import os
import random
import re
import subprocess
import threading
import time
import timeit
from pathlib import Path

PROGRAM = os.environ["PROGRAM"]
NOTES = Path("notes")
rng = random.Random(1)
VOCABULARY = [f"w{n}" for n in range(50_000)]
WEIGHTS = list(itertools.accumulate(1 / n for n in range(1, len(VOCABULARY) + 1)))


def prose():
    lines = range(rng.randint(5, 45))
    return "".join(" ".join(rng.choices(VOCABULARY, cum_weights=WEIGHTS, k=12)) + "\n" for _ in lines)


def run(*arguments, cache=None):
    environment = {**os.environ, "XDG_CACHE_HOME": cache} if cache else None
    return subprocess.run([PROGRAM, *arguments], capture_output=True, text=True, env=environment)


def search(*terms, cache=None):
    result = run("search", NOTES, *terms, cache=cache)
    assert result.stderr == "" and result.returncode == (0 if result.stdout else 1), result
    return result.stdout


def paths_in(output):
    return sorted(line for line in output.splitlines() if not line.startswith(" "))


def settle():
    deadline = time.monotonic() + 60
    while ", 0 waiting" not in run("status", NOTES).stdout:
        assert time.monotonic() < deadline, "the index never settled"
        time.sleep(0.05)


def starts_of(term):
    """A regular expression that matches once at each word where the term starts."""
    return re.compile(" (?=(?:%s) )" % term.replace("*", r"\w*"))


def check_ranking(output, terms, texts):
    """The paths are in the order of their BM25 scores, which are worked out here from the files."""
    lengths = {path: text.count(" ") - 1 for path, text in texts.items()}
    average = sum(lengths.values()) / len(texts)
    scores = dict.fromkeys((line for line in output.splitlines() if not line.startswith(" ")), 0.0)
    for term in terms:
        starts = starts_of(term)
        having = sum(starts.search(text) is not None for text in texts.values())
        rarity = math.log(1 + (len(texts) - having + 0.5) / (having + 0.5))
        for path in scores:
            count = len(starts.findall(texts[path]))
            scores[path] += rarity * count * 2.2 / (count + 1.2 * (0.25 + 0.75 * lengths[path] / average))

    for first, second in itertools.pairwise(scores):
        assert scores[first] > scores[second] - 1e-11, (terms, first, second)
        assert scores[first] != scores[second] or first < second, (terms, first, second)


def read_texts(notes):
    return {str(note.relative_to(NOTES)): f" {' '.join(note.read_text().split())} " for note in notes}


def check_edits_and_moves(notes):
    """Each change is found at once, and the results end up as they are with no index at all."""
    for step in range(300):
        at = rng.randrange(len(notes))
        notes[at].write_text(f"{prose()}edit number {step}\n")
        if step % 3 == 0:
            notes[at] = notes[at].rename(rng.choice(notes).with_name(f"moved{step}.md"))
        if step % 30 == 0:
            old, new = notes[at].parent, NOTES / f"shelf{step}"
            old.rename(new)
            notes[:] = [new / note.name if note.parent == old else note for note in notes]
        assert paths_in(search(f"edit number {step}")) == [str(notes[at].relative_to(NOTES))]

    settle()
    texts = read_texts(notes)
    for terms in (["w0"], ["w1 w0"], ["w2 w0 w1", "w30"], ["edit number"]):
        output = search(*terms)
        expected = [path for path, text in texts.items() if all(f" {term} " in text for term in terms)]
        assert expected and paths_in(output) == sorted(expected), terms
        check_ranking(output, terms, texts)
        assert output == search(*terms, cache=os.path.abspath("no-cache")), terms


def check_wide_terms(notes):
    """Beginnings, alternatives and --not give the notes and the order that the files call for."""
    texts = read_texts(notes)
    for terms, unwanted in ((["w2* w1*"], []), (["w30|w30*|w0 w12*", "w77*"], ["w99*", "w1 w2*|edit"])):
        output = search(*terms, *(f"--not={term}" for term in unwanted))
        rules = [(starts_of(term), term in terms) for term in terms + unwanted]
        expected = [
            path
            for path, text in texts.items()
            if all(bool(starts.search(text)) == is_wanted for starts, is_wanted in rules)
        ]
        assert expected and paths_in(output) == sorted(expected), terms
        check_ranking(output, terms, texts)

    # More words begin with w2 and w1 here than do with s and t in English. The best of three tries
    # counts, since other tests share the machine.
    times = timeit.repeat(lambda: search("w2* w1*", "-n", "10"), number=1, repeat=3)
    assert min(times) < 1, times


def check_no_mixing():
    """A note is overwritten in place, a line at a time, while it's searched."""
    note = NOTES / "contested.md"
    note.write_text("contested aaaa\n" * 200)
    done = threading.Event()

    def overwrite():
        for word in itertools.cycle([b"bbbb", b"cccc", b"aaaa"]):
            with open(note, "r+b", buffering=0) as file:
                for line in range(200):
                    file.write(b"contested " + word + b"\n")
                    if line == 100:
                        time.sleep(0.03)
            if done.wait(0.05):
                return

    writer = threading.Thread(target=overwrite)
    writer.start()
    try:
        versions = set()
        for _ in range(100):
            lines = search("contested").splitlines()[1:]
            words = {line.split()[-1] for line in lines}
            assert len(lines) == 200 and len(words) == 1, words
            versions |= words
            time.sleep(0.01)
        assert len(versions) > 1
    finally:
        done.set()
        writer.join()


def check_growth():
    """One note is added to, saved and overwritten, while a log that stays open grows."""
    note = NOTES / "reopened.md"
    note.write_text("reopened\n")
    done = threading.Event()

    def rewrite():
        while not done.wait(0.3):  # Long enough for the short version to be indexed.
            with open(note, "ab") as file:
                file.write(b"reopened eeee\n" * 2)
            with open(note, "r+b", buffering=0) as file:
                file.write(b"reopened\nreopened ffff\n")
                time.sleep(0.1)
                file.write(b"reopened ffff\n")
            note.write_text("reopened\n")

    writer = threading.Thread(target=rewrite)
    writer.start()
    try:
        with open(NOTES / "log.md", "wb", buffering=0) as log:
            for entry in range(150):
                log.write(b"entry %d\n" % entry)
                assert paths_in(search(f"entry {entry}")) == ["log.md"]
                output = search("reopened")
                assert paths_in(output) == ["reopened.md"], output
                assert "eeee" not in output or "ffff" not in output, output
                time.sleep(0.005)
    finally:
        done.set()
        writer.join()


def main():
    notes = [NOTES / f"folder{n % 200}" / f"note{n}.md" for n in range(20_000)]
    for n, note in enumerate(notes):
        note.parent.mkdir(parents=True, exist_ok=True)
        note.write_text(f"{prose()}only{n}\n")

    watcher = subprocess.Popen([PROGRAM, "watch", NOTES])
    try:
        # Searches are complete while the first index is still being built.
        for n in (0, 9_999, 19_999):
            assert paths_in(search(f"only{n}")) == [str(notes[n].relative_to(NOTES))]
        settle()
        check_edits_and_moves(notes)
        check_wide_terms(notes)
        check_no_mixing()
        check_growth()
        assert watcher.poll() is None
    finally:
        watcher.terminate()
        watcher.wait()


os.environ["XDG_CACHE_HOME"] = os.path.abspath("cache")
main()
