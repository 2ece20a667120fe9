// The watcher's one loop, which owns the index.
import bytes
import conns { Conns }
import error
import io
import net
import tasks
import ./cache { Cache }
import ./indexer { Indexer }
import ./requests { Request, Status }

// Only this user can reach the socket. Each client gets one `send`, which may be of any size.
const client_limits = conns.Limits {
  max_unsent_bytes: 0,
  max_connections: 256,
  idle_timeout: 30s,
  write_timeout: 30s,
}

type Clients { connections: Conns<Int>, received: Map<Int, List<u8>> = Map(), next_id: Int = 0 }

fn answer(edit state: Indexer, request: Request) -> List<u8> {
  // The rescan may find notes to index.
  state.schedule_round()
  match request {
    :search(query) => bytes.encode(state.tracker.shortlist(query))
    :status => {
      state.tracker.refresh()
      notes = state.tracker.index
      bytes.encode(Status { note_count: notes.size(), waiting_count: notes.waiting().size })
    }
  }
}

fn Clients.handle(edit self, take event: conns.Event<Int>, edit state: Indexer) {
  match take event {
    :accepted(connection, _) => {
      @next_id += 1
      _ = @connections.add(@next_id, connection)
    }
    :data(id, piece) => @received.get_or_insert(id, []).extend(piece)
    :read_closed(id) => {
      if @received.get(id) is some(sent) and bytes.try_decode<Request>(sent) is some(request) {
        _ = @connections.send(id, answer(edit state, request))
      }

      @connections.close(id)
    }
    :closed(id, _) => _ = @received.swap_remove(id)
    :writable(_) => {}
  }
}

fn serve(edit state: Indexer, listener: net.Conn) {
  var clients = Clients { connections: Conns<Int>.new(client_limits) }
  while not tasks.is_canceled() {
    state.work()

    // Even with work to do, the wait has to be long enough for a client or an event to get in.
    pause = max(state.time_until_work(), 1ms)
    (_, events, _) = tasks.race(
      () => clients.connections.wait_and_accept([listener.id()]),
      () => state.tracker.changes.wait(),
      () => tasks.sleep(pause),
    )
    state.tracker.changes.record(events)
    if state.tracker.changes.has_touched() { state.schedule_round() }
    while clients.connections.next() is some(event) { clients.handle(take event, edit state) }
  }
}

// Watches the folder until the task is canceled.
pub fn run(folder: Path) {
  store = Cache.of(folder)
  _ = io.Folder.open_to_read(folder)  // So that a mistaken path doesn't get a cache.
  io.make_private_folders(store.folder)

  // The system releases the lock however this process ends.
  _lock = io.lock(store.lock_file(), 0s) catch io.Error { reason: :busy, .. } {
    fail error.other("another watcher has this folder")
  }

  var state = Indexer.start(folder, store)
  serve(edit state, net.listen_at(store.socket())) catch e {
    // A cancel can cut a rescan short, which isn't a failure.
    if not tasks.is_canceled() { fail e }
  }

  state.save()
}
