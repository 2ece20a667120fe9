// Learns from inotify which paths to look at again. What's at a path now is left to a
// listing, so events that are late, merged or out of date do no harm.
import error
import file_details
import io
import system
import tasks
import unix
import ./arrivals { Arrivals }
import ./names
import ./versions { Fingerprint }

const marker_timeout = 10s

type Writer = heard | unheard

pub type Changes {
  watcher: unix.Watcher,
  top: Path,
  marker_folder: Path,
  marker_id: Int,

  // The paths that led to each watch's folder when they were last listed. Adding a watch follows
  // links, so a path that has just become one shares the watch of the folder that it leads to.
  folders: Map<Int, Set<Text>> = Map(),
  touched: Set<Text> = Set(),
  pub readonly moved: Set<Text> = Set(),  // Those of them that a note may have been moved from.
  new_files: Set<Text> = Set(),           // Those that were created, and haven't been closed yet.

  // When each new file's first second ends, unless it has been closed. That's counted from its
  // event, so it may be late, but is never early.
  first_seconds: Map<Text, MonotonicTime> = Map(),

  // Each note's whole contents at some time, for as long as no event says that it has been closed
  // or replaced since. Whatever follows them in the file can't be left over from another save.
  baselines: Map<Text, Fingerprint> = Map(),

  // Whether each open note's writes are reported, once that's known. They aren't if it was opened
  // with no name, or under one that has gone, and then nor is its close.
  writers: Map<Text, Writer> = Map(),

  // Until these folders are listed again, events below them may be missing or have the wrong path.
  untracked: Set<Text> = Set(),

  pub arrivals: Arrivals = Arrivals.new(),
}

fn add_watch(watcher: unix.Watcher, path: Path) -> Int {
  match Watch.add(watcher, path) {
    :ok(id) => id
    :failed(reason) => fail io.error(path, reason)
  }
}

// Nothing in `top` is watched until `watch` is called. `marker_folder` has to be private.
pub fn Changes.open(top: Path, marker_folder: Path) -> Changes {
  watcher = match Watch.open() {
    :ok(opened) => opened
    :failed(reason) => fail error.other("can't watch for changes: {reason}")
  }

  marker_id = add_watch(watcher, marker_folder)
  Changes { watcher, top, marker_folder, marker_id }
}

// Watches one folder. Call it before listing the folder, so that no change falls in between.
// Returns whether it had no watch until now.
pub fn Changes.watch(edit self, folder: Str) -> Bool {
  path = if folder.is_empty() {
    @top
  } else {
    @top.inside(folder) else fail io.error(@top, :invalid)
  }

  id = add_watch(@watcher, path)
  is_new = not @folders.has(id)
  _ = @folders.get_or_insert(id, Set()).add(folder)
  is_new
}

// Stops watching the folders at or below `tops`, unless `list_again` watches them again.
pub fn Changes.rewatch(edit self, tops: Set<Text>, list_again: fn(edit Changes)) {
  for _, edit paths in @folders { paths.retain(path => not names.is_within(path, tops)) }
  list_again(edit self)

  for id in @folders.filter_map((id, paths) => if paths.is_empty() { id } else { none }) {
    _ = @folders.swap_remove(id)

    // This fails if the folder was removed, which has ended its watch already.
    _ = Watch.remove(@watcher, id)
  }
}

// Waits for events. Canceling it loses none.
pub fn Changes.wait(self) -> Watch.read { Watch.read(@watcher) }

pub fn Changes.touch(edit self, path: Str) { _ = @touched.add(path) }

pub fn Changes.record_move(edit self, from: Str) {
  _ = @moved.add(from)
  @touch(from)
}

// Call this when what's at `folder` may have changed in ways that weren't reported.
pub fn Changes.lose_track(edit self, folder: Str) {
  _ = @untracked.add(folder)
  @touch(folder)
}

pub fn Changes.baseline(self, path: Str) -> Fingerprint? {
  if names.is_within(path, @untracked) { none } else { @baselines.get(path) }
}

pub fn Changes.set_baseline(edit self, path: Str, baseline: Fingerprint?) {
  if baseline is some(whole) { @baselines[path] = whole } else { _ = @baselines.swap_remove(path) }
}

// Call this on finding that an open note has grown, after catching up.
pub fn Changes.record_growth(edit self, path: Str) { _ = @writers.get_or_insert(path, :unheard) }

// Call this on finding that a note is closed.
pub fn Changes.forget_unheard_writer(edit self, path: Str) {
  if @writers.get(path) is some(:unheard) { _ = @writers.swap_remove(path) }
}

// Returns what's left of a new file's first second, or none if it's no longer new.
pub fn Changes.time_left_as_new(self, path: Str) -> Duration? {
  (try @first_seconds.get(path)) - Clock.monotonic()
}

// Call this before catching up, so that a file which was closed in time doesn't become a log.
pub fn Changes.end_first_seconds(edit self) {
  now = Clock.monotonic()
  @first_seconds.retain((_, end) => now < end)
}

pub fn Changes.record(edit self, outcome: Watch.read) {
  match outcome {
    :ok(events) => for event in events { @record_event(event) }
    :timed_out | :canceled => {}
    :failed(reason) => fail error.other("can't read changes: {reason}")
    :malformed => fail error.other("can't read changes")
  }
}

// No event about a note is passed over, and any but a write or a chmod ends its baseline.
spec fn Changes.has_recorded(self, folder: Str, event: unix.Change) -> Bool {
  path = names.join(folder, system.decode_file_name(event.name))
  if event.name.size > 0 and names.is_searched(path) {
    @touched.has(path) and (event.kind is :written | :metadata_changed or @baseline(path) is none)
  }
}

fn Changes.record_event(edit self, event: unix.Change) {
  claim if (old @folders).get(event.id) is some(paths) and event.kind is not :events_lost {
    every folder in paths { @has_recorded(folder, event) }
  }

  claim if event.kind is :events_lost { @touched.has("") and @untracked.has("") }
  claim @touched.has_all(old @touched)
  claim every path, baseline in @baselines { (old @baselines).get(path) == baseline }

  if event.kind is :events_lost {
    @record_move("")
    return @lose_track("")
  }

  paths = copy (@folders.get(event.id) else return)
  for folder in paths {
    invariant every done in paths { _rest.has(done) or @has_recorded(done, event) }

    @record_event_in(folder, event)
  }
}

fn Changes.record_event_in(edit self, folder: Str, event: unix.Change) {
  claim @has_recorded(folder, event)
  claim @touched.has_all(old @touched) and @untracked.has_all(old @untracked)
  claim every path, baseline in @baselines { (old @baselines).get(path) == baseline }

  path = if event.name.is_empty() {
    folder
  } else {
    names.join(folder, system.decode_file_name(event.name))
  }

  if not event.name.is_empty() and not names.is_searched(path) { return }

  @arrivals.record(path, event)
  if event.kind is :moved_away { @record_move(path) } else { @touch(path) }
  if event.kind is :written {
    // A write that's heard is another program's, so an unheard one may have closed the note.
    if @writers.get(path) is some(:unheard) { @set_baseline(path, none) }
    @writers[path] = :heard
  }

  if event.kind is :written | :metadata_changed { return }
  if event.is_folder or event.name.is_empty() { return @lose_track(path) }

  @set_baseline(path, none)
  _ = @writers.swap_remove(path)
  if event.kind is :created {
    _ = @new_files.add(path)
    @first_seconds[path] = Clock.monotonic() + versions.first_second
  } else {
    _ = @new_files.swap_remove(path)
    _ = @first_seconds.swap_remove(path)
  }
}

// Records every change that was made before this call. The kernel queues an event before the call
// that caused it returns, and keeps them in order. So this causes one of its own, outside the
// notes, and reads until that arrives.
pub fn Changes.catch_up(edit self) {
  // A new watch has a new id, so an earlier marker can't be mistaken for this one.
  _ = Watch.remove(@watcher, @marker_id)
  @marker_id = add_watch(@watcher, @marker_folder)
  file_details.chmod(@marker_folder, 0o700)
  loop {
    outcome = tasks.limit_waits(marker_timeout, () => @wait())
    @record(outcome)
    :ok(events) = outcome else fail error.other("the system didn't report changes in time")

    // If the queue overflowed, the marker may be lost, but everything has been touched.
    if events.any(event => event.id == @marker_id or event.kind is :events_lost) { return }
  }
}

pub fn Changes.has_touched(self) -> Bool { not @touched.is_empty() }

// The caller has to list and watch these paths again.
pub fn Changes.take_touched(edit self) -> Set<Text> {
  untracked = replace(edit @untracked, Set())
  if not untracked.is_empty() {
    @baselines.retain((path, _) => not names.is_within(path, untracked))
    @new_files.retain(path => not names.is_within(path, untracked))
    @writers.retain((path, _) => not names.is_within(path, untracked))
    @arrivals.lose_track(untracked)
  }

  @moved = Set()
  replace(edit @touched, Set())
}

// Call this once those paths have been listed, and it has caught up again.
pub fn Changes.confirm_listing(edit self) { @arrivals.confirm(@touched) }

pub fn Changes.take_new_files(edit self) -> Set<Text> { replace(edit @new_files, Set()) }
