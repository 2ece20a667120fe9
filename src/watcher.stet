// The watcher's one loop, which owns the index.
import error
import io
import tasks
import ./cache { Cache }
import ./indexer { Indexer }

fn serve(edit state: Indexer) {
  while not tasks.is_canceled() {
    state.work()

    // Even with work to do, the wait has to be long enough for an event to get in.
    pause = max(state.time_until_work(), 1ms)
    state.tracker.changes.record(tasks.limit_waits(pause, () => state.tracker.changes.wait()))
    if state.tracker.changes.has_touched() { state.schedule_round() }
  }
}

// Watches the folder until the task is canceled.
pub fn run(folder: Path) {
  store = Cache.of(folder)
  _ = io.Folder.open_to_read(folder)  // So that a mistaken path doesn't get a cache.
  io.make_private_folders(store.folder)

  // The system releases the lock however this process ends.
  _lock = io.lock(store.lock_file(), 0s) catch io.Error { reason: :busy, .. } {
    fail error.other("another watcher has this folder")
  }

  var state = Indexer.start(folder, store)
  serve(edit state) catch e {
    // A cancel can cut a rescan short, which isn't a failure.
    if not tasks.is_canceled() { fail e }
  }

  tasks.uncanceled(forever, () => state.save())
}
