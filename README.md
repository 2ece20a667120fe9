# notesearch
Searches a folder of text notes by word and phrase. SPEC.md describes it.
