# notesearch
Searches the names and texts of a folder's notes by word and phrase, on Linux, and finds the sentence that you saved a moment ago. A watcher keeps an index of words and their positions, and a search reads directly whatever the watcher hasn't indexed yet.

Build it with `stet release -o out/notesearch`, and put out/ on your PATH.

    $ mkdir notes
    $ notesearch watch notes &
    $ printf 'Eggs\nOat milk\n' > notes/shopping.txt
    $ notesearch search notes eggs 'oat milk'
    shopping.txt
      1: Eggs
      2: Oat milk
    $ notesearch search notes 'egg*' 'oat milk|soy*' --not 'bought|cancel*'
    shopping.txt
      1: Eggs
      2: Oat milk
    $ notesearch search notes shopping
    shopping.txt
    $ notesearch status notes
    watching 1 file, 1 waiting to be indexed

- **A note matches if it has every term,** in its name or its text. A term of several words is a phrase, which may run across lines. Case and punctuation are ignored, and accents aren't. İ, I, ı and i are one letter, so `kır` finds "kir" too.
- **A name is searched without its folders or its ending,** which is a last dot with only letters from A to Z after it, in either case. So work/tax-2026.md has "tax" and "2026", and 2026.01.05 keeps all three numbers. Phrases, `*`, `|` and `--not` all apply, so `--not draft` leaves out plan-draft.md. One term may be in the name and another in the text, but a phrase never runs from one into the other. An empty note can be found by its name. A picture can't, and nor can a note that had to be skipped.
- **A result shows the lines that match** any ordinary term, or is the path alone if there are none. Notes whose names have more of the terms come first, and then those whose texts match best (by BM25). `-n 10` lists only ten.
- **A `*` straight after a word stands for any ending,** or none. `'budg*'` finds "budg", "budget" and "Budgeting", but not "rebudget", and `'renew* pass*'` finds "renewed passports". `'caf*'` finds "café", and `'cafe*'` doesn't. A `*` anywhere else, as in `'*ing'` or `'col*r'`, is an error.
- **A `|` divides a term into alternatives,** and any of them will do: `'color|colour'`, or `'oat milk | soy*'`. Put quotes around a term with `*` or `|`, or the shell will act on them. In a note's own text they're punctuation.
- **`--not TERM` leaves out each note that has that term,** as in `'invoice*' --not draft --not 'paid in full|cancel*'`. The other notes keep their lines and their order, and `-n` counts those. A search still needs an ordinary term.
- **Notes are read as UTF-8,** or as UTF-16 if they begin with its byte order mark, in either order. No other encoding is guessed at. Results are always shown in UTF-8. A line ends with LF or CR LF, or with CR in a note that has no LF at all. A file with a zero character in its first 8 KB isn't text.
- **A search exits** with 0 if it found something, 1 if it didn't, and 2 after an error or if it had to skip a note, which it names.
- **A .txt or .md file that isn't text** is skipped and named by every search, until it's mended, removed or renamed. Those endings may be in either case. An empty file is text.
- **A new file that's still open is a save under way** for its first second, as when Vim or git writes a note. A search waits for it, as part of the 3 seconds that it allows for saves, and answers from the whole note once it's closed. If it's still open after that second, it's a log, and is searched as far as it has been written. So a search can still miss a note in silence during a save that takes longer than a second, or in the instant when the old file has gone and no new one has its name.
- **A save that sets the file's size first** is waited for like any other, and the note is named as skipped if the save outlasts the wait. That goes for a .txt or .md file, and for any other that the index knew as text before the save. The rest look like pictures while they have zeros in them, so after a new file's first second they're left out in silence until they're filled. Those are the notes that haven't been indexed yet (all of them, if there's no index), and one that was given another ending and saved before the index saw the move. A note that was empty, or has only been indexed while it was open, has to be filled from its start.
- **The watcher is optional.** Without one, a search checks the saved index against the folder and gives the same results, more slowly, except that it skips an open note that has grown, and knows less of which files were text. The index is in `$XDG_CACHE_HOME/notesearch` or `~/.cache/notesearch`, and can be deleted while no watcher runs.
- **Left out** are symbolic links, other files that aren't text, and files and folders named `.*`, `*~` or `#*#`, or ending in .swa to .swp, .swx, .swpx, .swap, .kate-swp, .crswap, .bak, .bck, .bkp, .backup, .orig, .save, .autosave, .hup, .tmp, .vsctmp, `DEADJOE` or JetBrains' `___jb_tmp___`, `___jb_old___` and `___jb_bak___`. Those endings may be in either case, or have a number after them, as in plan.save.2 or plan.md.bak1. Logseq's old copies are left out too: a file or folder called `bak` or `version-files` directly inside one called `logseq`, all in lower case. Only the path below the searched folder counts.

On 20,000 notes (37 MB), the first index takes a second and the watcher keeps about 95 MB. A search takes about 5 ms for a rare word, and 30 ms for the ten best notes with a common one. If every name has 80 words, that becomes 220 MB, 30 ms and 80 ms. Straight after a folder is made, or a file is made and removed, a search takes about 45 ms more. `'s* t*' -n 10` takes about 0.1 s. Each note is read whole, and indexing it briefly takes about 15 times its size in memory, or about 40 if it keeps changing.

## How it stays current
Before it answers, the watcher puts a marker in its inotify queue and reads up to it, so it knows of every earlier save (src/changes.stet). It lists the paths that changed, and recognizes moved files by their inodes (src/index.stet). A restart does the same for the whole folder. Linux reports a write only under the name that it was made through, so a hard link's other names are looked up by inode. If a link may have come and gone unseen, every note's size and times are compared (src/arrivals.stet). Each search also checks the notes that were open when they were indexed, since Linux reports nothing of a file that was opened with no name. The index only proposes notes: each result is matched again, and gets its lines, from one read of the file (src/search.stet), which is refused if a save may be under way (src/versions.stet).

A note that's open for writing is only read as far as a version that's known to be whole. The watcher can move that point on as a log grows, for as long as its events show that nobody has closed the note (a *baseline*, in src/changes.stet). NOTES.md says what that can't detect. In a new file's first second the watcher vouches for none of it, so a search waits, and asks again if the file stays open.

## What's proved, and what's tested
The proofs cover separate steps of indexing and searching, and not a whole search from the disk to the screen. They say that a step's answer is right, but not that it can't crash or run out of memory. Every rule below also relies on these, which are only tested:

- Telling text from other files, decoding it, and splitting it into words and lines.
- Turning what you type into terms.
- What Linux reports about files.
- Passing one step's answer to the next, which includes asking the watcher, saving the index and printing the results.

A *waiting* note is one that's known to be new or changed, and hasn't been indexed since. NOTES.md lists the accepted exceptions to the rules, and REVIEWS.md what the reviews found, some of which has been fixed since.

| Rule | Proved | Only tested |
|-|-|-|
| A fresh save is found | The watcher reads Linux's reports of changes before it answers, and records each one about a note. When a note is checked, a new size or time makes it wait, and so does having been open when it was indexed. A search reads every waiting note. Without `-n`, a note that it reads and finds to match is a result. A closed note is accepted whole, unless it changed an instant ago | That every change is noticed and its note checked, even while notes are being moved or links are made and removed, and that a growing log is found |
| Versions aren't mixed | A result's terms and lines are all judged on one read of the note. If Linux says that the note is open for writing, a search takes only a version that's on record as whole. The watcher accepts text added to such a version only if it has had no report that the note was closed or replaced. In the index, a phrase never runs into another version | That the versions on record really were whole, even after a folder is moved or a hard link is made. Noticing a write or a replacement during the read |
| A note that's being saved isn't taken for a picture | A .txt or .md file, or one that's said to have been text, is never found not to be text while Linux says that it's open for writing, or an instant after it changed | Which files the index knew as text. That a search waits for the save, and doesn't wait for a picture or a film |
| A new file isn't searched half written | A file that the watcher says is new isn't read until Linux says that it's closed | Which files are new and for how long, with or without a watcher. That a search waits for them, and then treats them as logs |
| No swap or backup files | A path is left out exactly if the file or one of its folders has a name or a place in the "Left out" list above. No name ending in .txt or .md is on that list, unless it's hidden. Each result's path is also checked as the program runs | That the list has the names that editors use |
| Settled results equal a new index's | After any edits, moves and removals, the index has exactly the words of each note as it was last indexed. Two indexes that are up to date with the same notes give the same matches, with the same count of each term. This assumes that different texts have different SHA-256 hashes | That the index catches up with what's on the disk, even after a restart, a kill, a power cut or a disk fault |
| A move changes only the path | Changing a path touches no indexed word. A moved note keeps its words if its old and new paths are checked together. A note whose contents are unchanged isn't indexed again | That both paths of a move are checked together |
| A skipped note is named | Each note that a search finally fails to read is on its list of skipped notes, along with any place that was reported as unreadable. So is a .txt or .md file that was found not to be text. If the list isn't empty, the search exits with 2 | That every unreadable folder is reported, which names end in .txt or .md, and what the messages say |
| Notes are never changed | Nothing, but it's checked as the program runs that it writes only in its cache folder | That no command changes a note or its times |
| The matching lines are shown | A result shows exactly the lines that have a word of a match, each once and in order. It's the path alone only if the name has every term and the text has none | Which line each word is on |
| Names are searched | A note matches exactly if each ordinary term is in its name or its text, and no `--not` term is in either. A phrase never runs from one into the other. The index and a direct read use the same name. A result was read and is text, whatever its name | That the name that's searched is the file's own, without its folders or its ending: each cut is proved, but not that a search makes both. That a renamed note is found by its new name at once. That a rare word takes under 0.1 s on 20,000 notes |
| Names lose nothing | A note whose text matches has the same lines under any name that has no `--not` term. A name with none of the terms doesn't change whether a note matches | That names don't change scores |
| Widening loses nothing | A note that matches still does, with all of its lines, when an ordinary term gains a `*` or an alternative | That typing a `*` or a `\|` only widens the term, in any script |
| `--not` only takes out whole notes | A note that has the ordinary terms is left out exactly if it has a `--not` term. The others keep their lines | That they keep their scores and their order |
| The best come first | Sorting loses and repeats no match, and puts notes whose names have more of the terms first | Counting those terms, the BM25 scores and their order, that results are shown in the sorted order, and that `-n` keeps the best ones |
