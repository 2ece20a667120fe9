# Reviews

## 2027-01-07, of eac3d9c
Three bugs. None is in the new search by name.

### Bugs, worst first
**1. A note that's edited through a hard link inside the folder can be missed for a minute, with no warning.**

    $ mkdir notes; echo Monday > notes/mon.md; echo Tuesday > notes/tue.md
    $ ln notes/mon.md notes/today.md
    $ notesearch watch notes &
    $ sleep 2; ln -f notes/tue.md notes/today.md
    $ sleep 2; echo dentist >> notes/today.md
    $ notesearch search notes dentist

- Right: today.md and tue.md, as a search with no watcher gives. That's rules 1 and 4. NOTES.md allows a minute only for a link outside the folder or under a name that's left out, and this is neither.
- Seen: only today.md, with exit code 0, while `status` said "0 waiting". `search notes tue dentist` found nothing. tue.md appeared 58 seconds later.
- A link that's soon removed does the same. With a.md indexed, `ln a.md b.md; echo dentist >> b.md; rm b.md` left `dentist` finding nothing, with exit code 1, at once and two seconds later.

**2. A large log that only grows is skipped while it's busy.** Let a watcher index a 50 MB log.txt whose first line is "needle first". Then open it once for appending, add a short line every 10 ms, and search for `needle`.

- Right: log.txt and its first line. NOTES.md says that a log stays searchable if the watcher has seen it do nothing but grow, and none of its exceptions applies.
- Seen: "skipped log.txt: it keeps changing" and exit code 2, in 10 searches of 10. Such a search takes 3 seconds. It also happened in 3 of 10 with 20 MB and a line every 5 ms, and in 7 of 10 with 5 MB and a line every 1 ms. A 1 MB log was always found.

**3. A variation selector inside a word isn't ignored.** Put U+1000 U+FE00 U+1031 in b.md, which is the Burmese-script syllable ကေ with its letter's dotted form. Put the same without U+FE00 in c.md.

- Right: `ကေ` finds both notes and `က` finds neither, since NOTES.md says that variation selectors are ignored.
- Seen: `ကေ` found only c.md, and `က` found b.md. Likewise, `abcd` didn't find "ab", U+FE0F, "cd".

### For the owner to decide
README.md or NOTES.md allows each of these. I saw them all, and they could hurt a user.

Wrong or missing answers, with no warning:
- **A note vanishes for an instant as Vim saves it.** With a save about every 30 ms and searches back to back, 78 of 1,591 said that nothing matched.
- **A half-written note can pass for a log.** `invoice --not draft` listed a new note whose writer paused for 1.2 s before adding "draft". An indexed empty note that's being filled in gets no such second, and was listed at once.
- **Versions can be mixed in an open note.** Adding "green tea" and at once overwriting "green" with "black" made `'black tea'` match.
- **Some edits aren't seen at once:** those through a new hard link that's outside the folder or under a hidden name, and those through a mapping that stays open.
- **A Latin-1 note loses its accented words.** `müller` and `café` found nothing in one, and it wasn't named.
- **A damaged note is only named if it's .txt or .md.** crash.org, with zero bytes in it, was left out.
- **Real notes can be left out by their place:** a note that's a symbolic link, and all that's in a folder called letter.orig.
- **Some words aren't found as they're typed.** `cooperate` misses the word with a soft hyphen in it, `co2` misses "CO₂", and `abc` misses full-width "ＡＢＣ". `smith` misses a note called Dr.Smith, since that's an ending.

Unwanted results and costs:
- **Backups that aren't on the list are shown:** plan.md.bak1, plan.md.old, and a copy under logseq/bak/, where Logseq keeps its backups.
- **Some pictures are found by name.** `tax` listed an empty tax.png, and tax.svg, which is text. README.md says that a picture can't be.
- **A file that's open before it's first seen makes every search exit with 2,** even if it's empty. One is the watcher's own output, if it goes to notes/nohup.out. A search also names its own output as skipped, with `> notes/results.txt`, unless a watcher sees that file being created.
- **One big text file takes a lot of memory.** With a 296 MB export.csv in the folder and no index, a search took 3.6 GB and 4 seconds.
- **A search can make another program's open fail.** Under constant searching, 3 of 23,756 opens with O_NONBLOCK were told to try again.

### Tried, with nothing else wrong
- About 19,000 searches against a separate model of names, phrases, `*`, `|`, `--not`, `-n` and BM25. Between them came random edits, moves, swaps and links, and the watcher was stopped and killed. Two answers differed, both after a write through a hidden hard link, as above.
- Three searchers at once, with and without a watcher, during saves by renaming, truncating and overwriting, and moves of the note's folder. No versions were mixed, and no note was missed. Also `sed -i`, and 300 renames with a search for the new name straight after each.
- Every byte in a file's or a folder's name, a path of 6,000 bytes, many scripts, UTF-16, line endings, odd arguments and odd places for the cache.
- An index cut short at 59 places, a deleted cache, a second watcher, a replaced folder, and the previous build's watcher and index.
- 20,000 notes, in 1, 200 and 20,000 folders. A rare word took about 5 ms. It took up to 1.5 s while every note was being renamed, and 0.04 to 0.2 s once every note had a hard link, as after a backup by `cp -al`.

Not tried: notes that the user may not read, another user's files, network disks, disks with no birth times, and running out of inotify watches.

## 2027-01-07, a second review, of 3b26430
Five more bugs. The code is the same as above, so those three still stand. This review looked where that one didn't.

### Bugs, worst first
**1. If a folder becomes a link to another while the watcher is listing, edits in that other folder are missed for a minute, with no warning.** With 20,000 notes in notes/work:

    $ mkdir notes/diary notes/journal; echo Monday > notes/journal/a.md
    $ notesearch watch notes &
    $ sleep 0.03; rmdir notes/diary; ln -s journal notes/diary
    $ sleep 3; echo dentist >> notes/journal/a.md
    $ notesearch search notes dentist

- Right: journal/a.md, by rules 1 and 4. The link is left out, and journal is an ordinary folder that was never moved.
- Seen: nothing, with exit code 1, in 10 tries of 10. In another run a new note in journal was missed too, `status` said "0 waiting", and the miss lasted 59 seconds.
- The link has to be made at the wrong moment, which here was 10 to 50 ms after the start. Random moves and links under a watcher that was already running also lost notes once.

**2. A save that sets the file's size first isn't waited for, and can hide the note with no warning.** Let plan.org hold "dentist Monday", and be over a second old. Search for `dentist` during the pause in this save:

    with open("notes/plan.org", "wb", 0) as file:
        file.truncate(15); time.sleep(0.3); file.write(b"dentist Friday\n")

- Right: a short wait, and then "dentist Friday", as happens without the `truncate`. A search waits up to 3 seconds for a save, and rule 6 says that a note which couldn't be searched is named. README.md allows a silent miss only if a save takes over a second, or the name is gone.
- Seen: nothing, at once, with exit code 1, with and without a watcher. As plan.md, it was skipped at once with "it isn't text".

**3. On tmpfs, an edit through a mapping stays unfound if no watcher was running.** Let a watcher index a.md, which says "green tea", and stop it. Then run this, and search for `black`:

    with open("notes/a.md", "r+b") as file, mmap.mmap(file.fileno(), 0) as text:
        at = text.find(b"green"); text[at:at + 5] = b"black"

- Right: a.md, as with the cache deleted. Rule 4 holds "even if the watcher was stopped", and the mapping didn't stay open.
- Seen: nothing, with exit code 1, both with no watcher and 65 seconds after starting one, whose `status` said "0 waiting". It was found on ext4, and on tmpfs if a watcher ran during the edit.

**4. A note that was made with O_TMPFILE loses its later text for up to a minute, with no warning.** Under a watcher, open such a file in the folder, write "Monday", and give it the name a.md by `linkat`. Two seconds later, write "dentist" and close it.

- Right: `dentist` finds a.md at once, by rule 1. It's closed, has one name, and is none of the cases for which NOTES.md allows a minute.
- Seen: nothing, with exit code 1, for 58 seconds, while `status` said "0 waiting".

**5. A search that can't write its results, as on a full disk, exits with 101.** README.md says 2 after an error. It does print a message.

### For the owner to decide
README.md or NOTES.md allows each of these, or says nothing. I saw them all.

- **Ordinary ways of starting a log leave it unsearchable until it's closed,** though a watcher was running all along: `mkdir run; prog > run/log.txt`, `echo start > log.txt; prog >> log.txt`, and `prog > log.txt` over an earlier log. With a line every half second, a search waited 3 seconds and exited with 2, and a search for another note's word was held up too.
- **Another user's half-overwritten note is shown mixed** once its writer has paused for a second: `delta bravo` matched a line from each version. A search just after any save of such a note takes a second.
- **More words aren't found as they're typed.** `error` misses the word in a log with color codes, `iphone` misses Korean "iPhone을", `п'ять` misses "пʼять", and `میخواهم` misses the same word with its usual zero-width non-joiner.
- **A picture or a folder that the user may not read makes a search exit with 2.** The watcher exits if the notes folder itself can't be read for a moment.
- **A write lease on one note held a search up for 45 seconds,** when its holder didn't let go. File servers take such leases.
- **A 10 MB log that gains a line a second** cost the watcher a quarter of a core, and slowed a rare word elsewhere from 5 ms to as much as 0.18 s.
- **A term with 1,000 alternatives took 15 seconds** on 20,000 notes with a watcher. One with 100 took 0.7 s.
- **With neither HOME nor XDG_CACHE_HOME set, a search is refused,** though it needs no index.

### Tried, with nothing else wrong
- Notes and folders that lose and regain each kind of permission, and another user's notes, with and without a watcher. For these, the program ran without root's power to override permissions.
- About 11,000 searches against the folder's real contents, after bursts of moves, swaps and removals among nested files, folders and hidden folders, while two other callers kept the watcher listing. For 3,000, a tracer refused some inotify watches as if they had run out. For 6,000 there were symbolic links too, and two answers in a row differed, which led to bug 1.
- A folder moved and linked back during the first indexing, a watcher inside another's folder with the cache inside both, 13 ways of writing the folder's path, and paths around 4,096 bytes.
- A growing log during `sed -i`, `chmod -R`, `touch` and `git checkout` of 20,000 notes. Also 400 searches at once, kills as the watcher was stopping, and times from before 1970 to the largest.
- About 5,000 pairs of a character and its other case or its decomposed form.

Not tried: network disks, and disks with no birth times or a coarse clock.
