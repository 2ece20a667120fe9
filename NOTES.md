# Notes

## Open questions
- **Is a note that a program still has open for writing saved?** Linux can't say whether a writer has paused halfway through overwriting it, and the spec forbids mixing versions. So such a note is searched only if it has just grown since it was indexed, or since the watcher saw it created. Otherwise it's left out until it's closed, and the search says so. That includes a log that was already open when it was first seen.
- **Which files are notes?** The spec names no extensions, so every regular text file is one, apart from hidden, swap and backup files. README.md lists those names. A real note called `plan.bak` is never found.

## Rules that must always hold
1. A search finds the sentence that I saved a moment ago, however far behind the index is.
2. A search never mixes words from two versions of one note.
3. Editors' swap and backup files never appear in results.
4. Once my edits and moves have settled, the matches are exactly those that a new index would give, even if the watcher was stopped or killed meanwhile.
5. Moving a note changes only its path in the index.
6. If a note couldn't be searched, I'm told.
7. My notes are never changed.
