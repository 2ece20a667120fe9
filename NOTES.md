# Notes

## Open questions
- Is it all right that a search takes about 50 ms, and not 10, in the quarter second after a folder is made or a note is made and at once removed or replaced? Linux reports those just as it does a hard link that was written through and removed, so I chose rule 14 over speed. One save by Vim or `sed -i` doesn't count, but two of the same note with no search or pause between them do.

## Rules that must always hold
1. A search finds the sentence that I saved a moment ago, however far behind the index is.
2. A search never mixes words from two versions of one note. All of its terms, wanted or not, are judged on one version, even one that I saved a moment ago.
3. Editors' swap and backup files never appear in results.
4. Once my edits and moves have settled, the matches are exactly those that a new index would give, even if the watcher was stopped or killed meanwhile.
5. Moving a note changes only its path in the index.
6. If a note couldn't be searched, I'm told, with or without a watcher. A .txt or .md file is a note even if it isn't text.
7. My notes are never changed.
8. An index that an earlier build saved gives the same answers as a new one, without my deleting it. A watcher that an earlier build started never makes an answer wrong.
9. A new file that's closed within a second is never searched half written.
10. Without `-n`, widening an ordinary term with `*` or `|` never loses a note or a line.
11. `--not` only takes out whole notes, and leaves the others' lines and order alone.
12. A search whose terms, wanted or not, are in no note's name answers exactly as if only texts were searched.
13. Without `-n` or `--not`, names never lose a note or a line that the texts alone would give.
14. With a watcher, what I saved and closed is found at once under each of its names, whatever links were made or removed among my notes.
15. A note that's being saved is found whole or named as skipped, apart from the limits that README.md gives.

## Other rules
- Every regular text file is a note, apart from the hidden, swap and backup names that README.md lists. So a real note called `plan.bak` is never found, and an editor that isn't on the list can have its backups shown.
- A backup's ending takes one number, with or without a dot, so plan.bak1.2 is a note. So is `plan~1`, since `~` isn't one of the endings.
- Any note can be found by its name, so an empty tax.png can, since an empty file is text.
- Only a name's last ending is dropped, so plan.txt.md has the word "txt". An ending with a digit or an accent isn't one, so talk.mp3 has "mp3". A note with hard links is judged under each name separately.
- A log stays searchable while it's open and growing. That is, a note that's open for writing is searched if it's exactly as it was indexed, or if the watcher has seen it do nothing but grow since it was last whole or was created. Any other is skipped and named until it's closed. That includes a log that was already open when it was first seen, one that grew while no watcher ran, one that has hard links, an old one that began to grow just as a new file vanished, and one that was moved, or closed by another program, in its first second or just as it grew.
- An empty file is text, so a film that's written over one is waited for, and named, for as long as its first 8 KB are only zeros. Zeros at the end of an open note never count as growth.
- A search waits up to 3 seconds in all for saves that are under way, and then skips those notes.
- Rule 2 has two gaps, as Linux tells no more. On another user's file or a network disk, it doesn't say whether a note is open, so one counts as saved after a quiet second. And it doesn't say where a note was written. So if text is added to an open note and then overwritten, with no close in between and before the watcher has read it (usually 0.2 s, or just over a second for a new file), that counts as growth, which is the accepted price of searching logs. So does overwriting a file just after linking it into the folder and removing its other name, or after a save that was closed under a link which had been removed, or whose folder was just made.
- Rule 9 has one gap, which is accepted: with no watcher, on a disk that keeps no birth times, a half-written new file isn't waited for if it has a zero character near its start and isn't known as text, or has got the inode of an indexed note and so far has exactly that note's contents.
- A minute is soon enough for changes that cause no event: those made from another machine, through a mapping that stays open, or through a hard link that has since been made outside the folder or under a name that's left out. So it is for another user's file that's written under no name or a removed one, and for a mapping through a short-lived link called 4913, which passes for Vim's test file. Once a minute the watcher compares every note's size and times, and reads again any that was open when it was indexed. It then finds the change, or the note is named as skipped until it's closed.
- Notes that are known to have hard links, notes that were open when they were indexed, and folders that there's no inotify watch left for, are checked at every search.
- If a note is moved, removed or replaced during a search, the search starts again. After three tries it names the notes that vanished, and the places where files were moving, as skipped. With no watcher, that's any folder that gained or lost a file, even a hidden one, as it was listed.
- A new file's first second is counted from when the watcher hears of it, or else from its birth time. If new files keep coming and staying open, those that are still in their first second after a search's 3 seconds are skipped and named.
- Asking Linux whether a note is open takes a lease on it for an instant. A program that opens it for writing just then with O_NONBLOCK is told to try again, which is accepted.
- A search does without a watcher that hasn't answered in 3 seconds. So it does without one whose build has other rules for reading notes or terms, which `status` doesn't see either. Stop that one before starting a new one.
- A folder has at most one watcher. It exits with 2 if the folder is moved or removed, or its cache is deleted. `status` exits with 1 if none answers.
- A search has to name the watched folder itself to use its index. A subfolder is searched directly.
- The index is saved once it's built, then at most every five minutes, and when the watcher is stopped. A deleted note's words stay in the saved file until then. Only its owner can read it, and a damaged one is reported and built again.
- A word is a run of letters and digits, so `don't` and `snake_case` are phrases of two. Chinese, Japanese, Thai, Lao, Khmer and Burmese are matched character by character, and variation selectors are ignored. A term or an alternative with no word in it is an error, which comes before one about a `*` in any term.
- A beginning is compared with case folded and accents composed, so `stras*` finds "Straße", and `하*` doesn't find "한". A mark that Unicode can't compose with its letter counts as part of the ending, so `क*` finds "कि".
- A `*` has to come straight after a word, with its accents and variation selectors, and not straight before a letter or a digit, in any script. So `don*'t` is a phrase, and `東*京` is an error.
- A `--not` term that looks like an option has to be joined to it, as in `--not=-draft`.
- A bad byte in UTF-8, in a text or a name, separates words and is shown as U+FFFD. So does half of a surrogate pair, or an odd last byte, in UTF-16.
- BM25 uses k1 = 1.2, b = 0.75 and a rarity of ln(1 + (N - n + 0.5) / (n + 0.5)). A term is one term however many words or alternatives it stands for, and its count is the number of positions at which a match starts. Terms with the same set of alternatives count once, but `'tea|te*'` and `te*` are two terms, though they match alike. Notes that `--not` leaves out count toward rarity and average length, and files whose text has no words don't. Names add nothing to a score, so it's 0 if the text has none of the terms.
- Paths are shown relative to the folder, and notes that rank equally go by path. A tab is shown as a space, and other control characters as U+FFFD.
