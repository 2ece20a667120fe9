// Decides when the watcher does its background work: rescanning, indexing and saving. No search
// depends on any of it having been done.
import io
import tasks
import ./cache { Cache }
import ./names { NotePath }
import ./tracker { Tracker }
import ./versions { Refusal }

const settle_delay = 200ms  // Lets a save's several steps finish before they're looked at.
const work_slice = 20ms     // How long indexing may keep a search waiting, plus one note.
const audit_interval = 1m   // How often to look for changes that inotify can't see.
const save_interval = 5m    // The whole index is rewritten, and a restart catches up anyway.

pub type Indexer {
  pub tracker: Tracker,
  top: Path,
  cache: Cache,
  backlog: List<NotePath> = [],  // What's left of this round's notes.
  next_round: MonotonicTime,
  next_audit: MonotonicTime,
  next_save: MonotonicTime,
}

pub fn Indexer.start(top: Path, store: Cache) -> Indexer {
  started = Tracker.start(top, store.folder, store.load())
  now = Clock.monotonic()
  Indexer {
    tracker: started,
    top,
    cache: store,
    next_round: now,
    next_audit: now + audit_interval,
    next_save: now,
  }
}

// Call this when a note may have changed.
pub fn Indexer.schedule_round(edit self) {
  @next_round = min(@next_round, Clock.monotonic() + settle_delay)
}

pub fn Indexer.time_until_work(self) -> Duration {
  if @backlog.is_empty() { @next_round - Clock.monotonic() } else { 0s }
}

fn Indexer.start_round(edit self, now: MonotonicTime) {
  if now >= @next_audit {
    @tracker.changes.touch("")
    @next_audit = now + audit_interval
  }

  @next_round = @next_audit
  @tracker.refresh()
  @backlog = @tracker.index.waiting()
}

fn Indexer.index_for_a_slice(edit self) {
  top = io.Folder.open_to_read(@top)
  end = Clock.monotonic() + work_slice
  while Clock.monotonic() < end and @backlog.pop() is some(path) {
    @tracker.index_note(top, path) catch Refusal(why) {
      // The other refusals end with an event, and each search reports them until then.
      if why is :changing { @schedule_round() }
      continue
    }
  }
}

fn Indexer.advance_round(edit self, now: MonotonicTime) {
  if @backlog.is_empty() { @start_round(now) }
  if not @backlog.is_empty() { @index_for_a_slice() }
  if @backlog.is_empty() and @tracker.index.is_mostly_stale() { @tracker.index.compact() }
}

// A failure is only logged, since searches work without a saved index. Stopping the watcher doesn't
// cut a save short.
pub fn Indexer.save(edit self) {
  if not @tracker.is_unsaved { return }

  @next_save = Clock.monotonic() + save_interval
  tasks.uncanceled(forever, () => @cache.save(edit @tracker.index)) catch e {
    return Log.line("notesearch: the index wasn't saved: {e}")
  }

  @tracker.is_unsaved = false
}

// Does a little of whatever is due.
pub fn Indexer.work(edit self) {
  now = Clock.monotonic()
  if not @backlog.is_empty() or now >= @next_round { @advance_round(now) }
  if @tracker.changes.has_touched() { @schedule_round() }
  if @backlog.is_empty() and now >= @next_save { @save() }
}
