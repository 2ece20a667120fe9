// Turns a shortlist into results. The shortlist only proposes: each result is matched again, and
// gets all of its lines, from a single read of the note.
import bytes { Bytes }
import io
import tasks
import ./listings { Skipped }
import ./names { NotePath }
import ./queries { Line, Query }
import ./ranking { Ranking }
import ./versions { Fingerprint, Identity, Known, Past, Refusal, Version }
import ./words

const patience = 3s  // How long a search waits, in all, for saves that are under way.
const retry_delay = 10ms
const max_attempts = 3

// A note that has to be read directly, and its last indexed version. If it may be open and growing,
// `latest` is all of it that the watcher has just found to be whole.
pub data Unindexed {
  path: NotePath,
  identity: Identity,
  indexed: Fingerprint?,
  past: Past = :not_known_as_text,
  latest: Fingerprint? = none,
  time_left_as_new: Duration? = none,  // Of its first second, if the watcher hasn't seen it closed.
}

fn Unindexed.known(self) -> Known {
  if @time_left_as_new is not none { return :new }
  if @latest is some(version) { return :latest(version) }
  if @indexed is some(version) { :earlier(version) } else { :nothing }
}

// Accounts for every note in the folder: each is either ranked already, unindexed or skipped.
pub data Shortlist { ranking: Ranking, unindexed: List<Unindexed>, skipped: List<Skipped> }

pub Shortlist is Bytes

pub data Hit { path: NotePath, lines: List<Line> }
pub data Results { hits: List<Hit>, skipped: List<Skipped> }

type Attempt { skipped: List<Skipped>, waited: Duration, has_lost_note: Bool }

// Returns how long it may yet be a save under way, or none unless it's a new file that may be open.
fn Unindexed.time_left_to_save(self, top: io.Folder) -> Duration? {
  time_left = try @time_left_as_new
  is_open = top.is_open_for_writing(@path) catch _ { return none }  // Reading it will say why.
  if is_open == false { none } else { time_left }
}

// Waits for new files to be closed. Returns true if one may have become a log instead, since only
// the watcher can say how much of that is whole.
fn Attempt.wait_for_new_files(edit self, top: io.Folder, notes: [Unindexed]) -> Bool {
  (started, waited_before) = (Clock.monotonic(), @waited)
  if @waited >= patience { return false }
  while notes.filter_map(note => note.time_left_to_save(top)).max() is some(longest) {
    if tasks.sleep(retry_delay) is not :woke { break }
    elapsed = Clock.monotonic() - started
    @waited = waited_before + elapsed
    if elapsed >= longest or @waited >= patience { return true }
  }

  false
}

fn Attempt.read_patiently(
  edit self,
  top: io.Folder,
  path: NotePath,
  known: Known,
  past: Past,
) -> Version {
  loop {
    started = Clock.monotonic()
    return versions.read(top, path, known, past) catch why {
      if why is not :changing or @waited >= patience { fail why }
      if tasks.sleep(retry_delay) is not :woke { fail why }
      @waited += Clock.monotonic() - started
      continue
    }
  }
}

// Returns none if the note has to be skipped.
fn Attempt.read(edit self, top: io.Folder, path: NotePath, known: Known, past: Past) -> Version? {
  claim if result is none {
    @skipped.size == (old @skipped).size + 1
      and (old @skipped).is_prefix_of(@skipped)
      and @skipped[@skipped.size - 1].path == path
  } else {
    @skipped == old @skipped
  }

  // A .txt or .md file that isn't text never passes for a note that lacks the words.
  claim if result is some(version) and names.should_be_text(path) { version.fingerprint.is_text }

  {
    version = @read_patiently(top, path, known, past)
    if not version.fingerprint.is_text and names.should_be_text(path) { fail Refusal.not_text }
    version
  } catch why {
    if why is :gone { @has_lost_note = true }
    @skipped.push(Skipped { path, reason: "{why}" })
    none
  }
}

spec fn is_ruled_out(query: Query, path: NotePath) -> Bool {
  any Attempt.read(_, _, read_path, _, _) returned version {
    read_path == path
      and not (version is some(whole)
        and whole.fingerprint.is_text
        and query.matches(names.words_of(path), words.split(whole.text)))
  }
}

spec fn is_settled(query: Query, path: NotePath, hits: [Hit]) -> Bool {
  (any hit in hits { hit.path == path }) or is_ruled_out(query, path)
}

fn Attempt.find_results(
  edit self,
  top: io.Folder,
  query: Query,
  shortlist: Shortlist,
  limit: Int?,
) -> Results {
  // Lines are only ever taken from the one version that was just read.
  claim before Query.matching_lines(_, _, text) {
    last Attempt.read(_, _, _, _, _) returned some(latest) and latest.text == text
  }

  // Every waiting note is read, and a note that couldn't be read is named.
  claim every note in shortlist.unindexed { Attempt.read(path: note.path) called }
  claim every Attempt.read(_, _, path, _, _) returned version {
    version is not none or any named in result.skipped { named.path == path }
  }

  claim (old @skipped).is_prefix_of(result.skipped)

  // Only a note that was read, is text and matches is a hit, whatever its name.
  claim every hit in result.hits {
    any Attempt.read(_, _, path, _, _) returned some(version) {
      path == hit.path
        and version.fingerprint.is_text
        and query.matching_lines(names.words_of(path), version.text) == hit.lines
    }
  }

  // Unless there's a limit, a note that's waiting or proposed is only left out if a read of it
  // failed or didn't match.
  claim if limit is none {
    every note in shortlist.unindexed { is_settled(query, note.path, result.hits) }
  }

  claim if limit is none {
    every candidate in shortlist.ranking.candidates {
      is_settled(query, candidate.path, result.hits)
    }
  }

  var ranked = copy shortlist.ranking
  for note in shortlist.unindexed {
    version = @read(top, note.path, note.known(), note.past) else continue
    if version.stamp.identity != note.identity { @has_lost_note = true }
    name = names.words_of(note.path)
    tally = query.tally(name, version.text)
    proof queries.tally_decides(query, name, words.split(version.text), tally)
    ranked.add(note.path, version.fingerprint, tally)
  }

  var hits = List<Hit>()
  best_first = ranked.best_first()
  for done, candidate in best_first {
    invariant every earlier in best_first[..done] { is_settled(query, earlier.path, hits) }
    invariant every note in shortlist.unindexed {
      (any listed in best_first { listed.path == note.path }) or is_ruled_out(query, note.path)
    }

    if hits.size == limit { break }
    version = @read(top, candidate.path, :latest(candidate.fingerprint), :text) else continue
    if version.fingerprint != candidate.fingerprint { @has_lost_note = true }
    if not version.fingerprint.is_text { continue }
    lines = query.matching_lines(names.words_of(candidate.path), version.text) else continue
    hits.push(Hit { path: candidate.path, lines })
  }

  Results { hits, skipped: @skipped }
}

// Returns the best `limit` notes, or all of them. If a note vanishes or is replaced meanwhile, it
// may have been moved, so the search starts again from a new shortlist. So it does if a new file
// becomes a log.
pub fn run(
  top: io.Folder,
  query: Query,
  limit: Int?,
  make_shortlist: fn() -> Shortlist,
) -> Results {
  // A search gets no events, so it never takes growth on trust.
  claim before versions.read(_, _, known, _) { known is not :baseline(_) } except [make_shortlist]
  claim if succeeds {
    last Attempt.find_results(_, _, _, shortlist, _) returned results
      and result == results
      and shortlist.skipped.is_prefix_of(result.skipped)
  }

  var attempts = 0, waited = 0s
  loop {
    shortlist = make_shortlist()
    has_lost_note = shortlist.skipped.any(skipped => skipped.is_moving)
    var attempt = Attempt { skipped: shortlist.skipped, waited, has_lost_note }
    if attempt.wait_for_new_files(top, shortlist.unindexed) {
      waited = attempt.waited
      continue
    }

    results = attempt.find_results(top, query, shortlist, limit)
    attempts += 1
    waited = attempt.waited
    if not attempt.has_lost_note or attempts == max_attempts { return results }
  }
}
