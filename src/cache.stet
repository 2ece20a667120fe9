// Where a notes folder's index is kept, outside that folder. Losing it only costs time.
import bytes { Bytes }
import codec
import crc
import io
import settings
import sha256
import tasks
import unicode
import ./index { Index }

// An index from a build that reads notes or splits words differently is no use, whether it's saved
// or a watcher still has it. Raise the number when that changes.
const rules_number = 5
const word_rules = "{rules_number}, Unicode {unicode.version}"

// A watcher also has to agree on what requests and answers mean. Raise this when they change, which
// leaves the saved index in use. Both numbers only rise, so their sum never names an old socket.
const protocol_number = 3
const socket_number = rules_number + protocol_number

data Saved { word_rules: Text, index: Index }

Saved is Bytes { is_saved = true }

pub data Damaged {}

pub type Cache { pub readonly folder: Path }

pub fn Cache.of(notes: Path) -> Cache {
  root = settings.path("XDG_CACHE_HOME/notesearch")
    else settings.path("HOME/.cache/notesearch")
    else fail settings.invalid("HOME", "it isn't set")

  // The name is hidden so that the cache is never searched, even if it's inside the notes folder.
  key = codec.hex(sha256.sha256(io.real_path(notes))[..8])
  Cache { folder: "{root}/.{key}" }
}

fn Cache.index_file(self) -> Path { "{@folder}/index" }
pub fn Cache.lock_file(self) -> Path { "{@folder}/lock" }
pub fn Cache.socket(self) -> Path { "{@folder}/sock.{socket_number}" }

// The file ends in a checksum, since a changed byte could otherwise hide a note for good.
fn encode(saved: Saved) -> List<u8> {
  var contents = bytes.encode(saved)
  contents.put_le32(crc.crc32(0, contents))
  contents
}

fn decode(contents: [u8]) -> Saved? {
  end = contents.size - 4
  checksum = try contents.le32(end)
  if crc.crc32(0, contents[..end]) != checksum { return none }
  bytes.try_decode<Saved>(contents[..end])
}

fn Cache.read_index(self) -> Index {
  contents = io.read(@index_file()) catch io.Error { reason: :missing, .. } { return Index.new() }
  saved = decode(contents) else fail Damaged {}
  if saved.word_rules == word_rules { saved.index } else { Index.new() }
}

// Returns the saved index, which may be out of date, or an empty one if there's none to use.
pub fn Cache.load(self) -> Index {
  @read_index() catch e {
    match e {
      Damaged(_) => Log.line("notesearch: the saved index is damaged, so it isn't used")
      io.Error(reason) => if not tasks.is_canceled() {
        Log.line("notesearch: the saved index isn't used: {reason}")
      }
    }

    Index.new()
  }
}

// Compacts the index first, so that deleted words aren't saved.
pub fn Cache.save(self, edit notes: Index) {
  notes.compact()
  io.save_private(@index_file(), encode(Saved { word_rules, index: notes }))
}
