# notesearch
Searches a folder of text notes by word and phrase, on Linux, and finds the sentence that you saved a moment ago. A watcher keeps an index of words and their positions, and a search reads directly whatever the watcher hasn't indexed yet.

Build it with `stet release -o out/notesearch`, and put out/ on your PATH.

    $ mkdir notes
    $ notesearch watch notes &
    $ printf 'Eggs\nOat milk\n' > notes/shopping.txt
    $ notesearch search notes eggs 'oat milk'
    shopping.txt
      1: Eggs
      2: Oat milk
    $ notesearch status notes
    watching 1 file, 1 waiting to be indexed

- **A note matches if it has every term.** A term of several words is a phrase, which may run across lines. Case and punctuation are ignored, and accents aren't. The best matches come first (by BM25), and `-n 10` lists only ten.
- **A search exits** with 0 if it found something, 1 if it didn't, and 2 after an error or if it had to skip a note, which it names.
- **The watcher is optional.** Without one, a search checks the saved index against the folder and gives the same results, more slowly. The index is in `$XDG_CACHE_HOME/notesearch` or `~/.cache/notesearch`, and can be deleted while no watcher runs.
- **Left out** are symbolic links, files that aren't text, and files and folders named `.*`, `*~` or `#*#`, or ending in .swa to .swp, .swx, .swpx, .swap, .kate-swp, .bak, .bkp, .backup, .orig, .save, .autosave, .tmp or JetBrains' `___jb_tmp___`, `___jb_old___` and `___jb_bak___`. Those endings may be in capitals, or have a number after them, as in plan.save.2.

On 20,000 notes (37 MB), the first index takes a second and the watcher keeps about 80 MB. A search takes 2 ms for a rare word, and 20 ms for the ten best notes with a common one. Each note is read whole, and indexing it briefly takes about 15 times its size in memory.

## How it stays current
Before it answers, the watcher puts a marker in its inotify queue and reads up to it, so it knows of every earlier save (src/changes.stet). It lists the paths that changed, and recognizes moved files by their inodes (src/index.stet). A restart does the same for the whole folder. The index only proposes notes: each result is matched again, and gets its lines, from one read of the file (src/search.stet), which is refused if a save may be under way (src/versions.stet).

## What's proved, and what's tested
| Rule | Proved | Only tested |
|-|-|-|
| A fresh save is found | The watcher's list of candidates is made only after it has caught up on events, and names every waiting note, to be read directly | That the marker comes after every earlier event, that events make the right notes wait, and that the search reads them |
| Versions aren't mixed | Lines are only taken from the text that was just read, and only if that text has every term. A new version starts with no entries in the index, and a phrase there never goes on in another version. The rule for reading refuses a note that's known to be open for writing, unless it has only grown | Finding out whether a note is open, has grown or changed during the read. Splitting words, choosing the lines, and putting the results together |
| No swap or backup files | The test of names rejects every hidden path, and every one that ends in `~`. That each result's path passes it is checked at run time | The other endings, and that it accepts ordinary names |
| Settled results equal a new index's | Nothing | Against a model, with random edits, moves and restarts. With kills, power cuts and disk faults in simulation. With real inotify, including an overflow, and on 20,000 notes |
| A move changes only the path | Updating paths touches no word or position, and nor does indexing a note whose contents are the ones that it has already | That a moved file is recognized |
| A skipped note is named | Nothing | Unreadable, half-written and ever-changing notes |
| Notes are never changed | The program may write only in its cache folder, which is checked at run time | |
