// The index: each note's path, which version of it the postings have, and whether that version is
// still the one on the disk.
import bytes { Bytes }
import ./listings { Skipped }
import ./names { NotePath }
import ./postings { Postings, VersionId }
import ./queries { Query, Tally }
import ./ranking { Candidate, Ranking }
import ./search { Shortlist, Unindexed }
import ./split_names { SplitNames }
import ./versions { Fingerprint, Identity, Past, Stamp, Version }
import ./words { Word }

data Indexed { version: VersionId, fingerprint: Fingerprint, word_count: Size }

// A note that isn't current waits to be indexed, and a search reads it directly. It keeps its last
// indexed version, since the file may turn out to have the same contents.
data Note {
  stamp: Stamp,
  indexed: Indexed? = none,
  is_current: Bool = false,

  // It was open for writing when it was indexed. A write through a mapping may have changed it
  // since and left its stamp alone, so it waits again whenever it's listed.
  was_open: Bool = false,

  // What it was before this file or this writer, where `indexed` doesn't show that.
  inherited: Past? = none,
}

fn Note.past(self) -> Past {
  if @inherited is some(past) { return past }
  fingerprint = @indexed?.fingerprint else return :not_known_as_text
  if not fingerprint.is_text { return :not_known_as_text }
  match (fingerprint.size > 0, @was_open) {
    (true, false) => :text
    (true, true) | (false, false) => :perhaps_text
    (false, true) => :not_known_as_text
  }
}

pub type Index { notes: Map<NotePath, Note> = Map(), postings: Postings = Postings.new() }
  claim every _, note in @notes {
    if note.indexed is some(indexed) {
      indexed.version < @postings.version_count
    } else {
      not note.is_current
    }
  }

pub Index is Bytes {
  version = 2

  fn upgrade(take old: IndexV1) -> Index {
    var notes = Map<NotePath, Note>()
    for path, note in old.notes {
      if NotePath.of(path) is some(searched) { notes[searched] = note }
    }

    Index { notes, postings: take old.postings }
  }
}

// An index that was saved when fewer names were left out, so it may have backups in it.
type IndexV1 { notes: Map<Text, Note> = Map(), postings: Postings = Postings.new() }
  claim every _, note in @notes {
    if note.indexed is some(indexed) {
      indexed.version < @postings.version_count
    } else {
      not note.is_current
    }
  }

pub IndexV1 is Bytes

// The words of each version that there has ever been. Only claims have such a thing.
type Texts = Map<Fingerprint, List<Word>>

// Whether each note's entries are exactly the words of the version that it's said to be. This is
// true of a new index, and every method keeps it true.
spec fn Index.agrees_with(self, texts: Texts) -> Bool {
  every _, note in @notes {
    if note.indexed is some(indexed) { has_words(@postings, indexed, texts) }
  }
}

spec fn has_words(postings: Postings, indexed: Indexed, texts: Texts) -> Bool {
  texts.get(indexed.fingerprint) is some(text)
    and indexed.word_count == text.size
    and postings.holds(indexed.version, text)
}

pub fn Index.new() -> Index {
  claim every texts: Texts { result.agrees_with(texts) }

  Index {}
}

// What's known of a file that has this stamp now.
fn note_for(stamp: Stamp, earlier: Note?, past: Past?) -> Note {
  // The index only answers for a file that has the stamp it had before.
  claim result.stamp == stamp
  claim result.is_current
    == (earlier is some(before)
      and before.is_current
      and not before.was_open
      and before.stamp == stamp)
  claim result.indexed == earlier?.indexed

  note = earlier else return Note { stamp, inherited: past }
  is_current = note.is_current and not note.was_open and note.stamp == stamp
  if is_current { return note }
  Note { ..note, stamp, is_current, inherited: past else note.inherited }
}

// Returns the past of each path that has another file now. A save may have put that there, or it
// may have been moved there. Or it may be a picture that has only got a removed note's inode.
fn Index.pasts_of_newcomers(self, found: Map<NotePath, Stamp>) -> Map<NotePath, Past> {
  newcomers = found.filter((path, stamp) => @stamp(path)?.identity != stamp.identity)
  old_paths = Map.of(
    @paths_of(Set.of(newcomers.map((_, stamp) => stamp.identity))),
    path => (@stamp(path)?.identity, copy path),
  )

  var pasts = Map<NotePath, Past>()
  for path, stamp in newcomers {
    var past = @past(path)
    if old_paths.get(stamp.identity) is some(from)
        and (@stamp(from)?.modified == stamp.modified or names.have_same_extension(from, path))
        and Int(@past(from)) > Int(past) {
      past = @past(from)
    }

    pasts[path] = past
  }

  pasts
}

// Replaces the notes at or below `tops` with those that a listing found there. A file is recognized
// by its identity, so one that was moved keeps its entries under its new path. This is the same
// whether the watcher saw the move or was stopped at the time. Returns whether a path or a stamp
// changed.
pub fn Index.reconcile(edit self, tops: Set<Text>, found: Map<NotePath, Stamp>) -> Bool {
  // No word or position is touched.
  claim identical(@postings, old @postings)

  claim every texts: Texts {
    if (old self).agrees_with(texts) { @agrees_with(texts) }
  }

  // Every file that was found is in the index, under its stamp. The others that were at or below
  // `tops` are gone, and the rest are as they were.
  claim every path, stamp in found { @notes.get(path)?.stamp == stamp }
  claim every path: NotePath {
    found.has(path)
      or @notes.get(path) == if names.is_within(path, tops) { none } else { (old @notes).get(path) }
  }

  // The index only answers for a file that has the stamp which it was indexed under.
  claim every _, note in @notes {
    not note.is_current or any _, before in old @notes { before == note }
  }

  // A stamp says nothing for a note that was open when it was indexed.
  claim every path, _ in found {
    @notes.get(path) is some(note) and not (note.is_current and note.was_open)
  }

  // A file that was moved from one of `tops` still has its entries.
  claim every from, before in old @notes {
    every to, stamp in found {
      if names.is_within(from, tops) and stamp.identity == before.stamp.identity {
        any _, same in old @notes {
          same.stamp.identity == stamp.identity and @notes.get(to)?.indexed == same.indexed
        }
      }
    }
  }

  var earlier = Map<Identity, Note>(), has_gone = false
  for path, note in @notes {
    invariant has_gone or every seen, _ in @notes {
      _rest.has(seen) or found.has(seen) or not names.is_within(seen, tops)
    }

    invariant every identity, kept in earlier {
      kept.stamp.identity == identity and any _, before in @notes { before == kept }
    }

    invariant every seen, before in @notes {
      _rest.has(seen) or not names.is_within(seen, tops) or earlier.has(before.stamp.identity)
    }

    if not names.is_within(path, tops) { continue }
    earlier[note.stamp.identity] = note
    if not found.has(path) { has_gone = true }
  }

  is_same = not has_gone and found.all((path, stamp) => @notes.get(path)?.stamp == stamp)
  if is_same and found.all((path, _) => @notes.get(path)?.was_open == false) { return false }

  pasts = @pasts_of_newcomers(found)
  @notes.retain((path, _) => not names.is_within(path, tops))
  for path, stamp in found {
    @notes[path] = note_for(stamp, earlier.get(stamp.identity), pasts.get(path))
  }

  prove every path, stamp in found {
    @notes.get(path) == note_for(stamp, earlier.get(stamp.identity), pasts.get(path))
  }

  prove every path, note in @notes { found.has(path) or (old @notes).get(path) == note }
  prove every _, note in @notes {
    note.indexed is none or any _, before in old @notes { before.indexed == note.indexed }
  }

  not is_same
}

// Has a note read again even if its stamp stays the same, as it may after a write through a
// mapping.
pub fn Index.distrust(edit self, path: NotePath) {
  claim @current_fingerprint(path) is none
  claim every other: NotePath {
    other == path or @notes.get(other) == (old @notes).get(other)
  }

  claim every texts: Texts {
    if (old self).agrees_with(texts) { @agrees_with(texts) }
  }

  if edit @notes.get(path) is some(note) { note.is_current = false }
}

// Returns what the note holds, unless it's waiting.
pub fn Index.current_fingerprint(self, path: NotePath) -> Fingerprint? {
  note = try @notes.get(path)
  if note.is_current { note.indexed?.fingerprint } else { none }
}

pub fn Index.stamp(self, path: NotePath) -> Stamp? { @notes.get(path)?.stamp }

pub fn Index.past(self, path: NotePath) -> Past { @notes.get(path)?.past() else :not_known_as_text }

pub fn Index.was_open(self, path: NotePath) -> Bool { @notes.get(path)?.was_open == true }

pub fn Index.last_fingerprint(self, path: NotePath) -> Fingerprint? {
  @notes.get(path)?.indexed?.fingerprint
}

// Makes `version` the note's only one. If its contents are indexed already, they're left alone.
pub fn Index.put(edit self, path: NotePath, version: Version) {
  claim @last_fingerprint(path) == version.fingerprint
  claim @current_fingerprint(path) == version.fingerprint and @stamp(path) == version.stamp
  claim @notes.get(path)?.was_open == version.is_open
  claim every texts: Texts {
    if (old self).agrees_with(texts)
        and texts.get(version.fingerprint) == words.split(version.text) {
      @agrees_with(texts)
    }
  }

  claim if (old self).last_fingerprint(path) == version.fingerprint {
    identical(@postings, old @postings)
  }

  claim every other: NotePath {
    other == path or @notes.get(other) == (old @notes).get(other)
  }

  var indexed = @notes.get(path)?.indexed
  if indexed?.fingerprint != version.fingerprint {
    text = words.split(version.text)
    id = @postings.add(text)
    indexed = Indexed { version: id, fingerprint: version.fingerprint, word_count: text.size }
  }

  inherited: Past? = if version.is_open and @past(path) is :text { Past.text } else { none }
  @notes[path] = Note {
    stamp: version.stamp,
    indexed,
    is_current: true,
    was_open: version.is_open,
    inherited,
  }
}

pub fn Index.size(self) -> Size { @notes.size }

// Counts the words that it holds, including those of versions that no note has any more.
pub fn Index.entry_count(self) -> Int { @postings.size() }

// Returns whether compacting would free more than half of it.
pub fn Index.is_mostly_stale(self) -> Bool {
  @entry_count() > 2 * @notes.map((_, note) => Int(note.indexed?.word_count else 0)).sum()
}

pub fn Index.waiting(self) -> List<NotePath> {
  @notes.filter_map((path, note) => if note.is_current { none } else { copy path })
}

pub fn Index.current_stamps(self) -> List<(NotePath, Stamp)> {
  @notes.filter_map((path, note) => if note.is_current { (copy path, note.stamp) } else { none })
}

// The same, for just the notes that were open when they were indexed.
pub fn Index.open_stamps(self) -> List<(NotePath, Stamp)> {
  @notes.filter_map((path, note) => if note.is_current and note.was_open {
    (copy path, note.stamp)
  } else {
    none
  })
}

pub fn Index.paths_of(self, files: Set<Identity>) -> List<NotePath> {
  if files.is_empty() { return [] }
  @notes.filter_map((path, note) => if files.has(note.stamp.identity) { copy path } else { none })
}

// Whether the candidate is a note that matches, and has the tally that reading it would give.
spec fn is_right(candidate: Candidate, query: Query, texts: Texts) -> Bool {
  texts.get(candidate.fingerprint) is some(text)
    and candidate.fingerprint.is_text
    and query.matches(names.words_of(candidate.path), text)
    and query.is_tallied(names.words_of(candidate.path), text, candidate.tally)
}

spec fn Note.is_current_as(self, fingerprint: Fingerprint) -> Bool {
  @is_current and @indexed is some(indexed) and indexed.fingerprint == fingerprint
}

spec fn Note.matches(self, path: NotePath, query: Query, texts: Texts) -> Bool {
  @is_current
    and @indexed is some(indexed)
    and texts.get(indexed.fingerprint) is some(text)
    and indexed.fingerprint.is_text
    and query.matches(names.words_of(path), text)
}

// Ranks the current notes from the postings, and leaves the others to be read. So it does those
// that should be text and weren't, which the search then names.
pub fn Index.shortlist(
  self,
  query: Query,
  take skipped: List<Skipped>,
  split: SplitNames = SplitNames.new(),
) -> Shortlist {
  // No waiting note is passed over.
  claim every path, note in @notes {
    note.is_current or any listed in result.unindexed { listed.path == path }
  }

  claim every path, note in @notes {
    if note.indexed?.fingerprint.is_text == false and names.should_be_text(path) {
      any listed in result.unindexed { listed.path == path }
    }
  }

  // The candidates are exactly the current notes that match.
  claim every texts: Texts {
    if @agrees_with(texts) {
      every path, note in @notes {
        if note.matches(path, query, texts) {
          any candidate in result.ranking.candidates { candidate.path == path }
        }
      }
    }
  }

  claim every candidate in result.ranking.candidates {
    @notes.get(candidate.path) is some(note) and note.is_current_as(candidate.fingerprint)
  }

  claim every texts: Texts {
    if @agrees_with(texts) {
      every candidate in result.ranking.candidates { is_right(candidate, query, texts) }
    }
  }

  claim result.skipped == skipped

  counts = query.terms.map(term => @postings.counts(term))
  unwanted_counts = query.unwanted.map(term => @postings.counts(term))
  var ranked = Ranking.new(query), unindexed = List<Unindexed>()
  for path, note in @notes {
    if note.is_current and note.indexed is some(indexed) {
      name = split.get(path) else names.words_of(path)
      tally = Tally {
        counts: counts.map(by_version => by_version[indexed.version]),
        word_count: indexed.word_count,
        is_in_name: query.finds_each_term(name),
        has_unwanted: query.finds_unwanted(name)
          or unwanted_counts.any(by_version => by_version[indexed.version] > 0),
      }

      prove every text: List<Word> {
        if indexed.word_count == text.size and @postings.holds(indexed.version, text) {
          query.is_tallied(name, text, tally) and query.matches(name, text) == tally.is_match()
        }
      } by {
        queries.tally_decides(query, name, text, tally)
      }

      ranked.add(path, indexed.fingerprint, tally)
      if indexed.fingerprint.is_text or not names.should_be_text(path) { continue }
    }

    unindexed.push(Unindexed {
      path,
      identity: note.stamp.identity,
      indexed: note.indexed?.fingerprint,
      past: note.past(),
    })
  }

  Shortlist { ranking: ranked, unindexed, skipped }
}

// However two indexes came about, they propose the same notes with the same tallies, once they're
// current for the same versions. One of them may be a new index.
pub proof fn history_is_ignored(first: Index, second: Index, texts: Texts, query: Query) {
  require first.agrees_with(texts) and second.agrees_with(texts)
  require every path: NotePath {
    first.current_fingerprint(path) == second.current_fingerprint(path)
  }

  claim if first.shortlist(query, []) returns ours and second.shortlist(query, []) returns theirs {
    every candidate in ours.ranking.candidates { theirs.ranking.candidates.has(candidate) }
  }

  if first.shortlist(query, []) returns ours and second.shortlist(query, []) returns theirs {
    prove every candidate in ours.ranking.candidates {
      theirs.ranking.candidates.has(candidate)
    } by {
      prove is_right(candidate, query, texts)
      prove first.current_fingerprint(candidate.path) == candidate.fingerprint
      prove second.notes.get(candidate.path) is some(note)
        and note.matches(candidate.path, query, texts)
        and note.is_current_as(candidate.fingerprint)
      prove any other in theirs.ranking.candidates { other.path == candidate.path }
      if theirs.ranking.candidates.first_where(other => other.path == candidate.path)
          is some(other) {
        prove other.fingerprint == candidate.fingerprint and is_right(other, query, texts)
        prove other.tally.counts == candidate.tally.counts
      }
    }
  }
}

// Frees the entries of versions that no note has any more.
pub fn Index.compact(edit self) {
  // Each note is left its own words, and nothing else about it changes.
  claim every texts: Texts {
    if (old self).agrees_with(texts) { @agrees_with(texts) }
  }

  claim every path: NotePath {
    @stamp(path) == (old self).stamp(path)
      and @last_fingerprint(path) == (old self).last_fingerprint(path)
      and @current_fingerprint(path) == (old self).current_fingerprint(path)
  }

  live = Set.of(@notes.filter_map((_, note) => note.indexed?.version))
  renumbered = @postings.keep_only(live)
  for _, edit note in @notes {
    if edit note.indexed is some(indexed) {
      indexed.version = renumbered[indexed.version] else panic("a note's version was kept")
    }
  }
}
