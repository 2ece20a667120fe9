// Keeps an index in step with a folder. Finding out what has changed is quick, and is done before
// every search. Indexing it can be left for later.
import error
import io
import ./changes { Changes }
import ./index { Index }
import ./listings { Listing, Skipped }
import ./names { NotePath }
import ./queries { Query }
import ./search { Shortlist }
import ./split_names { SplitNames }
import ./versions { Fingerprint, Identity, Known, Refusal, Stamp, Version }

const max_rescans = 3
const max_reads = 3  // Of a growing note, before a search is left to find that it keeps changing.

pub type Tracker {
  top: Path,
  real_path: Text,
  top_stat: io.Stat?,
  pub changes: Changes,
  pub index: Index,
  pub is_unsaved: Bool = false,
  split_names: SplitNames = SplitNames.new(),
  skipped: List<Skipped> = [],

  // Paths whose changes inotify may not report, so every rescan looks at them: folders that
  // couldn't be watched or listed, and notes that can be written through another name.
  unreported: Set<Text> = Set(),
  has_warned: Bool = false,

  // A link may have been made, written through and removed in a folder that had no watch.
  may_have_missed_link: Bool = false,
  unwatched: Map<Text, Stamp> = Map(),  // Such folders, if their next change is sure to show.
}

// Starts from an index that may be out of date in any way.
pub fn Tracker.start(top: Path, marker_folder: Path, take saved: Index) -> Tracker {
  var tracker = Tracker {
    top,
    real_path: io.real_path(top),
    top_stat: none,
    changes: Changes.open(top, marker_folder),
    index: saved,
  }

  tracker.refresh()
  tracker
}

// Nothing reports that the folder's path has come to lead somewhere else.
fn Tracker.open_top(edit self) -> io.Folder {
  if io.real_path(@top) != @real_path { fail error.other("{@real_path} has been moved") }

  top = io.Folder.open_to_read(@top)
  stat = top.stat() else fail io.error(@top, :missing)
  if not (@top_stat is some(earlier) and earlier.is_same_file(stat)) { @changes.lose_track("") }
  @top_stat = stat
  top
}

// Lists and watches everything at or below `tops`.
fn Tracker.rescan(edit self, top: io.Folder, tops: Set<Text>) {
  started = Clock.now()
  var listing = Listing {}, unwatched = List<(Text, io.Error)>(), has_new_watch = false
  @changes.rewatch(
    tops,
    (edit watches) => for path in tops {
      if names.is_below(path, tops) { continue }
      listing.add_tree(top, path, folder => {
        is_new = watches.watch(folder) catch e { return unwatched.push((copy folder, e)) }
        if is_new { has_new_watch = true }
      })
    },
  )

  if has_new_watch { @may_have_missed_link = true }
  if @index.reconcile(tops, listing.notes) { @is_unsaved = true }

  for path, _ in listing.notes { @split_names.add(path) }
  if @split_names.size() > @index.size() {
    @split_names.retain(path => @index.stamp(path) is not none)
  }

  @unreported = Set.of(listing.skipped.map(skipped => copy skipped.path))
  @record_hard_links(listing.hard_linked)
  @record_unwatched(top, listing, unwatched, started)

  for path, stamp in listing.notes {
    if names.is_within(path, @unreported) {
      @changes.set_baseline(path, none)
    } else if @index.current_fingerprint(path) is some(current) {
      @changes.set_baseline(path, current.as_baseline(stamp))
    }
  }

  @skipped = listing.skipped
}

// Only a new link's own folder is told of it, so its other names come from the index.
fn Tracker.record_hard_links(edit self, listed: Map<Text, Identity>) {
  for path in @index.paths_of(Set.of(listed.values())) {
    if not listed.has(path) {
      @index.distrust(path)
      @changes.set_baseline(path, none)
    }

    _ = @unreported.add(path)
  }
}

fn Tracker.record_unwatched(
  edit self,
  top: io.Folder,
  listing: Listing,
  failures: [(Text, io.Error)],
  listed_at: Moment,
) {
  var stamps = Map<Text, Stamp>()
  for (folder, failure) in failures {
    _ = @unreported.add(folder)
    if listing.folders.get(folder) is some(state) { stamps[folder] = state.stamp }
    if listing.has_changed(top, folder) { @changes.record_move(folder) }
    @warn_of_unwatched(failure)
  }

  if stamps != @unwatched { @may_have_missed_link = true }
  stamps.retain((_, stamp) => stamp.changed.moment() < listed_at and not stamp.is_fresh(listed_at))
  @unwatched = stamps
}

// A note that may be closed without an event can't have a baseline.
fn Tracker.set_baseline(edit self, path: Str, baseline: Fingerprint?) {
  @changes.set_baseline(path, if names.is_within(path, @unreported) { none } else { baseline })
}

fn Tracker.warn_of_unwatched(edit self, failure: io.Error) {
  if @has_warned or failure.reason is not :full { return }
  @has_warned = true
  Log.line("notesearch: searches will be slower until fs.inotify.max_user_watches is raised")
}

// Returns the paths that it listed again.
fn Tracker.apply_changes(edit self, top: io.Folder) -> Set<Text> {
  touched = @changes.take_touched()
  for path in touched {
    if NotePath.of(path) is some(note) { @index.distrust(note) }
  }

  tops = touched.union(@unreported)
  if tops.is_empty() { return tops }

  @rescan(top, tops)

  // Whatever a new file's first writer adds counts as growth.
  for path in @changes.take_new_files() { @set_baseline(path, versions.fingerprint_of([])) }
  tops
}

// Lists whatever the events are about.
fn Tracker.follow_events(edit self, top: io.Folder) {
  // A note that's moved during a rescan can slip through it, so look again at what has changed
  // meanwhile. The limit keeps a busy writer from holding up a search.
  var listed = Set<Text>()
  for _ in 0..max_rescans {
    listed = @apply_changes(top)
    @changes.catch_up()
    @changes.confirm_listing()
    if not @changes.has_touched() { return }
  }

  // A note that was moved from anywhere else is still in the index, under its old path.
  for from in @changes.moved {
    moved = Set.of([copy from])
    if names.is_within(from, listed) or listed.any(path => names.is_below(path, moved)) {
      @skipped.push(listings.moving(from))
    }
  }
}

// Finds the notes that were written through a link which no listing saw.
fn Tracker.check_for_missed_links(edit self, top: io.Folder) {
  has_lost_name = @changes.arrivals.take_loss()
  if not replace(edit @may_have_missed_link, false) and not has_lost_name { return }

  for path in listings.changed(top, @index.current_stamps()) { @index.distrust(path) }
  if not has_lost_name { return }

  // The close of such a save was reported under the lost name. Only a known log keeps its baseline.
  for path in @index.waiting() {
    if not @index.was_open(path) and @changes.baseline(path) == @index.last_fingerprint(path) {
      @changes.set_baseline(path, none)
    }
  }
}

// Linux reports nothing of a writer that has a note open under no name, or under one that has gone.
fn Tracker.check_open_notes(edit self, top: io.Folder) {
  for (path, stamp) in @index.open_stamps() {
    is_open = top.is_open_for_writing(path) catch _ { none }
    if is_open != true or listings.stamp_at(top, path) != stamp { @index.distrust(path) }
  }
}

// Makes every note that was changed before this call wait to be indexed.
pub fn Tracker.refresh(edit self) {
  claim if succeeds { Changes.catch_up(_) returned _ }

  top = @open_top()
  @changes.end_first_seconds()
  @changes.catch_up()
  @follow_events(top)
  @check_for_missed_links(top)
  @check_open_notes(top)
}

// Reads a note, even an open one if it has only been added to since its baseline.
fn Tracker.read(edit self, top: io.Folder, path: NotePath) -> Version {
  // Growth only counts if the baseline has outlasted every event up to the end of the read.
  claim before versions.read(_, _, known, _) {
    if known is :baseline(earlier) { (old @changes).baseline(path) == earlier }
  }

  claim if succeeds {
    after versions.read(_, _, known, _) returned version {
      if known is :baseline(earlier) and earlier != version.fingerprint {
        Changes.catch_up(_) returned _
      }
    }
  }

  claim if succeeds
      and (old @changes).baseline(path) is some(earlier)
      and earlier != result.fingerprint {
    @changes.baseline(path) == result.fingerprint
  }

  baseline = @changes.baseline(path)
  version = versions.read(top, path, @known(path), @index.past(path))
  @set_baseline(path, version.fingerprint.as_baseline(version.stamp))
  if not version.is_open { @changes.forget_unheard_writer(path) }

  // The note may have been saved and opened again just before the read, which only its events show.
  if baseline is some(earlier) and earlier != version.fingerprint {
    @changes.catch_up()
    if @changes.baseline(path) != version.fingerprint { fail Refusal.changing }
    if version.is_open { @changes.record_growth(path) }
  }

  version
}

fn Tracker.known(self, path: NotePath) -> Known {
  if @changes.time_left_as_new(path) is not none { return :new }
  if @changes.baseline(path) is some(version) { return :baseline(version) }
  if @index.last_fingerprint(path) is some(version) { :earlier(version) } else { :nothing }
}

// Returns the newest version of a waiting note that may still be open. A search can't tell growth
// from a half-written save by itself, since it gets no events.
fn Tracker.latest(edit self, top: io.Folder, path: NotePath) -> Fingerprint? {
  for _ in 0..max_reads {
    :baseline(baseline) = @known(path) else return none
    if listings.stamp_at(top, path)?.size == baseline.size { return baseline }
    version = @read(top, path) catch Refusal(_) { continue }
    return version.fingerprint.as_baseline(version.stamp)
  }

  none
}

pub fn Tracker.shortlist(edit self, query: Query) -> Shortlist {
  claim before Index.shortlist(_, _, _, _) { Tracker.refresh(_) returned _ }
  claim if succeeds {
    last Index.shortlist(_, _, _, _) returned made
      and result.ranking == made.ranking
      and result.skipped == made.skipped
      and result.unindexed.size == made.unindexed.size
      and every at, note in made.unindexed { result.unindexed[at].path == note.path }
  }

  @refresh()
  top = io.Folder.open_to_read(@top)
  var shortlist = @index.shortlist(query, @skipped, @split_names)
  for edit note in shortlist.unindexed {
    note.latest = @latest(top, note.path)
    note.time_left_as_new = @changes.time_left_as_new(note.path)
  }

  shortlist
}

// Indexes a waiting note. If it can't be read whole, this fails with why, and it goes on waiting.
pub fn Tracker.index_note(edit self, top: io.Folder, path: NotePath) {
  claim before Index.put(_, put_path, version) {
    put_path == path
      and last Tracker.read(_, _, read_path) returned whole
      and read_path == path
      and whole == version
  }

  version = @read(top, path)

  // After a restart, the stamp is all that shows whether the note has changed.
  if version.is_fresh { fail Refusal.changing }

  // An open note is read every minute, which is no reason to save the whole index.
  if not version.is_open or @index.last_fingerprint(path) != version.fingerprint {
    @is_unsaved = true
  }

  @index.put(path, version)
}
