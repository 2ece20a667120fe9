# Reviews

## 2027-01-07, of eac3d9c
Three bugs. None is in the new search by name.

### Bugs, worst first
**1. A note that's edited through a hard link inside the folder can be missed for a minute, with no warning.**

    $ mkdir notes; echo Monday > notes/mon.md; echo Tuesday > notes/tue.md
    $ ln notes/mon.md notes/today.md
    $ notesearch watch notes &
    $ sleep 2; ln -f notes/tue.md notes/today.md
    $ sleep 2; echo dentist >> notes/today.md
    $ notesearch search notes dentist

- Right: today.md and tue.md, as a search with no watcher gives. That's rules 1 and 4. NOTES.md allows a minute only for a link outside the folder or under a name that's left out, and this is neither.
- Seen: only today.md, with exit code 0, while `status` said "0 waiting". `search notes tue dentist` found nothing. tue.md appeared 58 seconds later.
- A link that's soon removed does the same. With a.md indexed, `ln a.md b.md; echo dentist >> b.md; rm b.md` left `dentist` finding nothing, with exit code 1, at once and two seconds later.

**2. A large log that only grows is skipped while it's busy.** Let a watcher index a 50 MB log.txt whose first line is "needle first". Then open it once for appending, add a short line every 10 ms, and search for `needle`.

- Right: log.txt and its first line. NOTES.md says that a log stays searchable if the watcher has seen it do nothing but grow, and none of its exceptions applies.
- Seen: "skipped log.txt: it keeps changing" and exit code 2, in 10 searches of 10. Such a search takes 3 seconds. It also happened in 3 of 10 with 20 MB and a line every 5 ms, and in 7 of 10 with 5 MB and a line every 1 ms. A 1 MB log was always found.

**3. A variation selector inside a word isn't ignored.** Put U+1000 U+FE00 U+1031 in b.md, which is the Burmese-script syllable ကေ with its letter's dotted form. Put the same without U+FE00 in c.md.

- Right: `ကေ` finds both notes and `က` finds neither, since NOTES.md says that variation selectors are ignored.
- Seen: `ကေ` found only c.md, and `က` found b.md. Likewise, `abcd` didn't find "ab", U+FE0F, "cd".

### For the owner to decide
README.md or NOTES.md allows each of these. I saw them all, and they could hurt a user.

Wrong or missing answers, with no warning:
- **A note vanishes for an instant as Vim saves it.** With a save about every 30 ms and searches back to back, 78 of 1,591 said that nothing matched.
- **A half-written note can pass for a log.** `invoice --not draft` listed a new note whose writer paused for 1.2 s before adding "draft". An indexed empty note that's being filled in gets no such second, and was listed at once.
- **Versions can be mixed in an open note.** Adding "green tea" and at once overwriting "green" with "black" made `'black tea'` match.
- **Some edits aren't seen at once:** those through a new hard link that's outside the folder or under a hidden name, and those through a mapping that stays open.
- **A Latin-1 note loses its accented words.** `müller` and `café` found nothing in one, and it wasn't named.
- **A damaged note is only named if it's .txt or .md.** crash.org, with zero bytes in it, was left out.
- **Real notes can be left out by their place:** a note that's a symbolic link, and all that's in a folder called letter.orig.
- **Some words aren't found as they're typed.** `cooperate` misses the word with a soft hyphen in it, `co2` misses "CO₂", and `abc` misses full-width "ＡＢＣ". `smith` misses a note called Dr.Smith, since that's an ending.

Unwanted results and costs:
- **Backups that aren't on the list are shown:** plan.md.bak1, plan.md.old, and a copy under logseq/bak/, where Logseq keeps its backups.
- **Some pictures are found by name.** `tax` listed an empty tax.png, and tax.svg, which is text. README.md says that a picture can't be.
- **A file that's open before it's first seen makes every search exit with 2,** even if it's empty. One is the watcher's own output, if it goes to notes/nohup.out. A search also names its own output as skipped, with `> notes/results.txt`, unless a watcher sees that file being created.
- **One big text file takes a lot of memory.** With a 296 MB export.csv in the folder and no index, a search took 3.6 GB and 4 seconds.
- **A search can make another program's open fail.** Under constant searching, 3 of 23,756 opens with O_NONBLOCK were told to try again.

### Tried, with nothing else wrong
- About 19,000 searches against a separate model of names, phrases, `*`, `|`, `--not`, `-n` and BM25. Between them came random edits, moves, swaps and links, and the watcher was stopped and killed. Two answers differed, both after a write through a hidden hard link, as above.
- Three searchers at once, with and without a watcher, during saves by renaming, truncating and overwriting, and moves of the note's folder. No versions were mixed, and no note was missed. Also `sed -i`, and 300 renames with a search for the new name straight after each.
- Every byte in a file's or a folder's name, a path of 6,000 bytes, many scripts, UTF-16, line endings, odd arguments and odd places for the cache.
- An index cut short at 59 places, a deleted cache, a second watcher, a replaced folder, and the previous build's watcher and index.
- 20,000 notes, in 1, 200 and 20,000 folders. A rare word took about 5 ms. It took up to 1.5 s while every note was being renamed, and 0.04 to 0.2 s once every note had a hard link, as after a backup by `cp -al`.

Not tried: notes that the user may not read, another user's files, network disks, disks with no birth times, and running out of inotify watches.
