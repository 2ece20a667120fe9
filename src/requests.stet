// How a command asks the watcher. It sends one request over a Unix socket and closes its side, and
// the watcher sends one answer and closes.
import bytes { Bytes }
import net
import tasks
import ./cache { Cache }
import ./queries { Query }
import ./search { Shortlist }

const timeout = 3s  // After this, as when the watcher is suspended, a search does without it.

pub type Request = search(Query) | status

pub data Status { note_count: Size, waiting_count: Size }

pub Request is Bytes
pub Status is Bytes

fn exchange(store: Cache, request: Request) -> List<u8> {
  connection = net.connect_at(store.socket())
  connection.add(bytes.encode(request))
  Net.shutdown(connection)

  var answer = List<u8>()
  while connection.next() is some(piece) { answer.extend(piece) }
  answer
}

// Returns none if no watcher gives a whole answer in time, for whatever reason.
fn ask<Answer: Bytes<bytes.Anywhere> + Owned>(store: Cache, request: Request) -> Answer? {
  answer = tasks.limit_waits(timeout, () => exchange(store, request)) catch _ { return none }
  bytes.try_decode<Answer>(answer)
}

pub fn shortlist(store: Cache, query: Query) -> Shortlist? { ask<Shortlist>(store, :search(query)) }
pub fn status(store: Cache) -> Status? { ask<Status>(store, :status) }
