// The index: each note's path, which version of it the postings have, and whether that version is
// still the one on the disk.
import bytes { Bytes }
import ./listings { Skipped }
import ./names { NotePath }
import ./postings { Postings, VersionId }
import ./queries { Query, Tally }
import ./ranking { Ranking }
import ./search { Shortlist, Unindexed }
import ./versions { Fingerprint, Identity, Stamp, Version }
import ./words

data Indexed { version: VersionId, fingerprint: Fingerprint, word_count: Size }

// A note that isn't current waits to be indexed, and a search reads it directly. It keeps its last
// indexed version, since the file may turn out to have the same contents.
data Note { stamp: Stamp, indexed: Indexed? = none, is_current: Bool = false }

pub type Index { notes: Map<NotePath, Note> = Map(), postings: Postings = Postings.new() }

pub Index is Bytes

pub fn Index.new() -> Index { Index {} }

// What's known of a file that has this stamp now.
fn note_for(stamp: Stamp, earlier: Note?) -> Note {
  // The index only answers for a file that has the stamp it had before.
  claim result.stamp == stamp
  claim result.is_current
    == (earlier is some(before) and before.is_current and before.stamp == stamp)
  claim result.indexed == earlier?.indexed

  note = earlier else return Note { stamp }
  Note { stamp, indexed: note.indexed, is_current: note.is_current and note.stamp == stamp }
}

// Replaces the notes at or below `tops` with those that a listing found there. A file is recognized
// by its identity, so one that was moved keeps its entries under its new path. This is the same
// whether the watcher saw the move or was stopped at the time. Returns whether anything changed.
pub fn Index.reconcile(edit self, tops: Set<Text>, found: Map<NotePath, Stamp>) -> Bool {
  // No word or position is touched.
  claim identical(@postings, old @postings)

  // Every file that was found is in the index, under its stamp.
  claim every path, stamp in found { @notes.get(path)?.stamp == stamp }
  claim if result {
    every path, _ in @notes { found.has(path) or not names.is_within(path, tops) }
  }

  var earlier = Map<Identity, Note>(), earlier_count = 0
  for path, note in @notes {
    if not names.is_within(path, tops) { continue }
    earlier[note.stamp.identity] = note
    earlier_count += 1
  }

  if earlier_count == found.size and found.all((path, stamp) => @notes.get(path)?.stamp == stamp) {
    return false
  }

  @notes.retain((path, _) => not names.is_within(path, tops))
  for path, stamp in found { @notes[path] = note_for(stamp, earlier.get(stamp.identity)) }
  true
}

// Has a note read again even if its stamp stays the same, as it may after a write through a
// mapping.
pub fn Index.distrust(edit self, path: NotePath) {
  if edit @notes.get(path) is some(note) { note.is_current = false }
}

// Returns what the note holds, unless it's waiting.
pub fn Index.current_fingerprint(self, path: NotePath) -> Fingerprint? {
  note = try @notes.get(path)
  if note.is_current { note.indexed?.fingerprint } else { none }
}

pub fn Index.stamp(self, path: NotePath) -> Stamp? { @notes.get(path)?.stamp }

pub fn Index.last_fingerprint(self, path: NotePath) -> Fingerprint? {
  @notes.get(path)?.indexed?.fingerprint
}

// Makes `version` the note's only one. If its contents are indexed already, they're left alone.
pub fn Index.put(edit self, path: NotePath, version: Version) {
  claim @last_fingerprint(path) == version.fingerprint
  claim if (old self).last_fingerprint(path) == version.fingerprint {
    identical(@postings, old @postings)
  }

  claim every other: NotePath {
    other == path or @notes.get(other) == (old @notes).get(other)
  }

  var indexed = @notes.get(path)?.indexed
  if indexed?.fingerprint != version.fingerprint {
    text = words.split(version.text)
    id = @postings.add(text)
    indexed = Indexed { version: id, fingerprint: version.fingerprint, word_count: text.size }
  }

  @notes[path] = Note { stamp: version.stamp, indexed, is_current: true }
}

pub fn Index.size(self) -> Size { @notes.size }

pub fn Index.waiting(self) -> List<NotePath> {
  @notes.filter_map((path, note) => if note.is_current { none } else { copy path })
}

// Ranks the current notes from the postings, and leaves the others to be read.
pub fn Index.shortlist(self, query: Query, take skipped: List<Skipped>) -> Shortlist {
  // No waiting note is passed over.
  claim every path, note in @notes {
    note.is_current or any listed in result.unindexed { listed.path == path }
  }

  counts = query.phrases.map(phrase => @postings.counts(phrase))
  var ranked = Ranking.new(query), unindexed = List<Unindexed>()
  for path, note in @notes {
    if note.is_current and note.indexed is some(indexed) {
      note_counts = counts.map(by_version => by_version[indexed.version])
      ranked.add(path, indexed.fingerprint, Tally {
        counts: note_counts,
        word_count: indexed.word_count,
      })
    } else {
      unindexed.push(Unindexed { path, indexed: note.indexed?.fingerprint })
    }
  }

  Shortlist { ranking: ranked, unindexed, skipped }
}

// Frees the entries of versions that no note has any more.
pub fn Index.compact(edit self) {
  live = Set.of(@notes.filter_map((_, note) => note.indexed?.version))
  renumbered = @postings.keep_only(live)
  for _, edit note in @notes {
    if edit note.indexed is some(indexed) {
      indexed.version = renumbered[indexed.version] else panic("a note's version was kept")
    }
  }
}
