// Turns a shortlist into results. The shortlist only proposes: each result is matched again, and
// gets all of its lines, from a single read of the note.
import bytes { Bytes }
import io
import tasks
import ./listings { Skipped }
import ./names { NotePath }
import ./queries { Line, Query }
import ./ranking { Ranking }
import ./versions { Fingerprint, Known, Refusal, Version }

const patience = 3s  // How long a search waits, in all, for saves that are under way.
const retry_delay = 10ms
const max_attempts = 3

// A note that has to be read directly, and its last indexed version. If it may be open and growing,
// `latest` is all of it that the watcher has just found to be whole.
pub data Unindexed { path: NotePath, indexed: Fingerprint?, latest: Fingerprint? = none }

fn Unindexed.known(self) -> Known {
  if @latest is some(version) { return :latest(version) }
  if @indexed is some(version) { :earlier(version) } else { :nothing }
}

// Accounts for every note in the folder: each is either ranked already, unindexed or skipped.
pub data Shortlist { ranking: Ranking, unindexed: List<Unindexed>, skipped: List<Skipped> }

pub Shortlist is Bytes

pub data Hit { path: NotePath, lines: List<Line> }
pub data Results { hits: List<Hit>, skipped: List<Skipped> }

type Attempt { skipped: List<Skipped>, waited: Duration = 0s, has_lost_note: Bool = false }

fn Attempt.read_patiently(edit self, top: io.Folder, path: NotePath, known: Known) -> Version {
  loop {
    return versions.read(top, path, known) catch why {
      if why is not :changing or @waited >= patience { fail why }
      if tasks.sleep(retry_delay) is not :woke { fail why }
      @waited += retry_delay
      continue
    }
  }
}

// Returns none if the note has to be skipped.
fn Attempt.read(edit self, top: io.Folder, path: NotePath, known: Known) -> Version? {
  @read_patiently(top, path, known) catch why {
    if why is :gone { @has_lost_note = true }
    @skipped.push(Skipped { path, reason: "{why}" })
    none
  }
}

fn Attempt.find_hits(
  edit self,
  top: io.Folder,
  query: Query,
  shortlist: Shortlist,
  limit: Int?,
) -> List<Hit> {
  // Lines are only ever taken from the one version that was just read.
  claim before Query.matching_lines(_, text) {
    last Attempt.read(_, _, _, _) returned some(latest) and latest.text == text
  }

  var ranked = copy shortlist.ranking
  for note in shortlist.unindexed {
    version = @read(top, note.path, note.known()) else continue
    ranked.add(note.path, version.fingerprint, query.tally(version.text))
  }

  var hits = List<Hit>()
  for candidate in ranked.best_first() {
    if hits.size == limit { break }
    version = @read(top, candidate.path, :latest(candidate.fingerprint)) else continue
    lines = query.matching_lines(version.text) else continue
    hits.push(Hit { path: candidate.path, lines })
  }

  hits
}

// Returns the best `limit` notes, or all of them. If a note vanishes meanwhile, it may have been
// moved, so the search starts again from a new shortlist.
pub fn run(
  top: io.Folder,
  query: Query,
  limit: Int?,
  make_shortlist: fn() -> Shortlist,
) -> Results {
  var attempts = 0
  loop {
    shortlist = make_shortlist()
    var attempt = Attempt { skipped: shortlist.skipped }
    hits = attempt.find_hits(top, query, shortlist, limit)
    attempts += 1
    if not attempt.has_lost_note or attempts == max_attempts {
      return Results { hits, skipped: attempt.skipped }
    }
  }
}
