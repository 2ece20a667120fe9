# notesearch
Searches the names and texts of a folder's notes by word and phrase, on Linux, and finds the sentence that you saved a moment ago. A watcher keeps an index of words and their positions, and a search reads directly whatever the watcher hasn't indexed yet.

Build it with `stet release -o out/notesearch`, and put out/ on your PATH.

    $ mkdir notes
    $ notesearch watch notes &
    $ printf 'Eggs\nOat milk\n' > notes/shopping.txt
    $ notesearch search notes eggs 'oat milk'
    shopping.txt
      1: Eggs
      2: Oat milk
    $ notesearch search notes 'egg*' 'oat milk|soy*' --not 'bought|cancel*'
    shopping.txt
      1: Eggs
      2: Oat milk
    $ notesearch search notes shopping
    shopping.txt
    $ notesearch status notes
    watching 1 file, 1 waiting to be indexed

- **A note matches if it has every term,** in its name or its text. A term of several words is a phrase, which may run across lines. Case and punctuation are ignored, and accents aren't. İ, I, ı and i are one letter, so `kır` finds "kir" too.
- **A name is searched without its folders or its ending,** which is a last dot with only letters from A to Z after it, in either case. So work/tax-2026.md has "tax" and "2026", and 2026.01.05 keeps all three numbers. Phrases, `*`, `|` and `--not` all apply, so `--not draft` leaves out plan-draft.md. One term may be in the name and another in the text, but a phrase never runs from one into the other. An empty note can be found by its name. A picture can't, and nor can a note that had to be skipped.
- **A result shows the lines that match** any ordinary term, or is the path alone if there are none. Notes whose names have more of the terms come first, and then those whose texts match best (by BM25). `-n 10` lists only ten.
- **A `*` straight after a word stands for any ending,** or none. `'budg*'` finds "budg", "budget" and "Budgeting", but not "rebudget", and `'renew* pass*'` finds "renewed passports". `'caf*'` finds "café", and `'cafe*'` doesn't. A `*` anywhere else, as in `'*ing'` or `'col*r'`, is an error.
- **A `|` divides a term into alternatives,** and any of them will do: `'color|colour'`, or `'oat milk | soy*'`. Put quotes around a term with `*` or `|`, or the shell will act on them. In a note's own text they're punctuation.
- **`--not TERM` leaves out each note that has that term,** as in `'invoice*' --not draft --not 'paid in full|cancel*'`. The other notes keep their lines and their order, and `-n` counts those. A search still needs an ordinary term.
- **Notes are read as UTF-8,** or as UTF-16 if they begin with its byte order mark, in either order. No other encoding is guessed at. Results are always shown in UTF-8. A file with a zero character in its first 8 KB isn't text.
- **A search exits** with 0 if it found something, 1 if it didn't, and 2 after an error or if it had to skip a note, which it names.
- **A .txt or .md file that isn't text** is skipped and named by every search, until it's mended, removed or renamed. Those endings may be in either case. An empty file is text.
- **A new file that's still open is a save under way** for its first second, as when Vim or git writes a note. A search waits for it, as part of the 3 seconds that it allows for saves, and answers from the whole note once it's closed. If it's still open after that second, it's a log, and is searched as far as it has been written. So a search can still miss a note in silence during a save that takes longer than a second, or in the instant when the old file has gone and no new one has its name.
- **The watcher is optional.** Without one, a search checks the saved index against the folder and gives the same results, more slowly, except that it skips an open note that has grown. The index is in `$XDG_CACHE_HOME/notesearch` or `~/.cache/notesearch`, and can be deleted while no watcher runs.
- **Left out** are symbolic links, other files that aren't text, and files and folders named `.*`, `*~` or `#*#`, or ending in .swa to .swp, .swx, .swpx, .swap, .kate-swp, .crswap, .bak, .bck, .bkp, .backup, .orig, .save, .autosave, .hup, .tmp, .vsctmp, `DEADJOE` or JetBrains' `___jb_tmp___`, `___jb_old___` and `___jb_bak___`. Those endings may be in either case, or have a number after them, as in plan.save.2.

On 20,000 notes (37 MB), the first index takes a second and the watcher keeps about 95 MB. A search takes about 5 ms for a rare word, and 30 ms for the ten best notes with a common one. If every name has 80 words, that becomes 220 MB, 30 ms and 80 ms. `'s* t*' -n 10` takes about 0.1 s. Each note is read whole, and indexing it briefly takes about 15 times its size in memory, or about 40 if it keeps changing.

## How it stays current
Before it answers, the watcher puts a marker in its inotify queue and reads up to it, so it knows of every earlier save (src/changes.stet). It lists the paths that changed, and recognizes moved files by their inodes (src/index.stet). A restart does the same for the whole folder. The index only proposes notes: each result is matched again, and gets its lines, from one read of the file (src/search.stet), which is refused if a save may be under way (src/versions.stet).

A note that's open for writing is only read as far as a version that's known to be whole. The watcher can move that point on as a log grows, for as long as its events show that nobody has closed the note (a *baseline*, in src/changes.stet). NOTES.md says what that can't detect. In a new file's first second the watcher vouches for none of it, so a search waits, and asks again if the file stays open.

## What's proved, and what's tested
The proofs are about calls that return. They take a file's text to be whatever src/encodings.stet makes of it, and its words to be whatever src/words.stet splits that into. Both are only tested, as is parsing a term into its alternatives, words and stars. So is everything that Linux has to do, and the way from one proved part to the next, such as the socket, the saved file and printing.

| Rule | Proved | Only tested |
|-|-|-|
| A fresh save is found | The watcher makes its list only after it has caught up on events, and the list has every waiting note. Recording an event about a note in a watched folder marks its path, and a note that's listed waits if it has a new size or time, or was open when it was indexed. A search reads every waiting note. Without `-n`, a waiting or proposed note is a result unless a read of it failed, lacked a term or had a `--not` term. The rule for reading accepts all of a note that's known to be closed, unless it changed in the last tick of the disk's clock | That the marker comes after every earlier event, that marked paths are listed again, that listings are complete, that a note which is moved during a search is found, and that a growing log is found |
| Versions aren't mixed | A result's lines all come from one read, and each ordinary term is in that read's text or in the name, and no `--not` term is in either. From a note that Linux says is open for writing, a search takes only contents with the hash of a version that it was told is whole. The watcher takes more only after a baseline that's intact, and that's still there once it has caught up on events. Any event about the note but a write or a change of metadata ends its baseline. In the index, a phrase never goes on in another version | That only whole versions become baselines or are passed to a search, that Linux's answer is taken at the right time and is about the file that's read, that moved folders and hard links end baselines, and noticing a change during the read. These are tried with races, random writers and real files. NOTES.md has this rule's two gaps |
| A new file isn't searched half written | A read that's told that a file is new fails unless Linux has said that it's closed | Which files are new, and for how long, that a search waits for them, and that they then become logs. Tried in simulation at each step of a search, and with real files. NOTES.md has a gap, with no watcher on a disk that keeps no birth times |
| No swap or backup files | A path is refused exactly if one of its names is in the list above. A .txt or .md name that isn't hidden is accepted. That each result's path passes is checked at run time | That the list has the names that editors use |
| Settled results equal a new index's | Edits, moves, removals and compacting leave each note in the index exactly the words of its own version. The index proposes exactly the indexed notes that match, with the counts that reading them would give. So two indexes that are current for the same versions propose the same notes with the same counts. This supposes that versions with the same SHA-256 have the same words | That the index comes to have the versions that are on the disk, and survives being saved. Against a model, with random edits, moves and restarts. With kills, power cuts and disk faults in simulation. With real inotify, including an overflow, and on 20,000 notes |
| A move changes only the path | Updating paths touches no word or position, and a file keeps its entries if its old and new paths are listed together. Indexing a note whose contents haven't changed touches none either | That a move has both paths listed together |
| A skipped note is named | The results name every note that the search's last attempt failed to read, and all that its list says were skipped. A .txt or .md file that the index says isn't text is read again by every search, and the read fails if it finds the same. There are as many messages as skipped notes, and if there are any, it exits with 2 | That a listing reports what it can't look at, which files are text, which names end in .txt or .md, and the messages' words. Tried on damaged, unreadable, half-written, ever-changing and ever-moving notes |
| Notes are never changed | Nothing. The program may write only in its cache folder, which is checked at run time | That no command changes a note or its times |
| The matching lines are shown | They're exactly the lines that have a word of a match of an ordinary term, by any of its alternatives, each once and in order. There are none only if the name has every term and the text has none | Which line each word is on |
| Names are searched | A name is its path without the folders and the ending. A note matches exactly if each ordinary term is whole in its name or whole in its text, and no `--not` term is. A result was read and is text, whatever its name. The words that the watcher keeps for a path are that name's | That a renamed note is found by its new name at once, and that a rare word takes under 0.1 s on 20,000 long names |
| Names lose nothing | A text that matches by itself has the same lines under any name with no `--not` term. A name with none of the terms changes neither whether a note matches nor its counts. Only texts add to rarity and average length | That the scores and the order then stay the same |
| Widening loses nothing | A note that matches still does, with all of its lines, when ordinary terms get more stars or alternatives | That typing a `*` or a `\|` gives such a term, on text with accents and other scripts |
| `--not` only takes out whole notes | A note that has the ordinary terms is left out exactly if it has a `--not` term, and otherwise has the same lines. A note adds the same to the counts behind rarity and average length whether or not it's left out | That the scores and the order then stay the same |
| The best come first | Sorting loses and repeats no match, and goes first by the number of terms in each name | Adding up that number. The scores and their order, against BM25's definition, on generated folders and on 20,000 notes. That `-n` keeps the best ones |
