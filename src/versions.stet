// Reads one whole version of a note, or says why it can't. Every word that's indexed or shown comes
// through `read`.
import bytes { Bytes }
import file_details
import io
import sha256
import system { FileTime, FsError }
import unix { FileInfo }
import ./encodings
import ./names { NotePath }

// Identifies a file, whatever its name.
pub data Identity { device: Int, inode: Int }

// Differs once a file has been touched. `changed` is the time that no program can put back, so it
// shows an edit that kept the size and the modification time.
pub data Stamp { identity: Identity, size: Int, modified: FileTime, changed: FileTime }

// Identifies a version's contents. All files that aren't text have the same one.
pub data Fingerprint { size: Size, hash: [u8; 32], is_text: Bool = true }

pub Stamp is Bytes
pub Fingerprint is Bytes

// A file that isn't text has an empty `text`.
pub data Version {
  stamp: Stamp,
  fingerprint: Fingerprint,
  text: Text,
  is_fresh: Bool = false,  // It had only just changed, so another write could leave the same stamp.
  is_open: Bool = false,   // A program has it open for writing.
}

// A version that's known to have been whole, which is all that can excuse reading an open note.
// - `earlier`: the note may have been saved since, so this only helps if it's still all there is.
// - `latest`: it was the newest when the search began, so it will do even if more follows it now.
// - `baseline`: the note hasn't been closed since, so what follows it is no part of another save.
//   Only the watcher can know that, and it has to make sure of it again after the read.
// - `new`: the file is in its `first_second`, so none of it is whole until it's closed.
pub type Known = nothing | new | earlier(Fingerprint) | latest(Fingerprint) | baseline(Fingerprint)

// What the index knew of a file, which says whether zeros in it may be room that a save set aside.
// - `perhaps_text`: it was empty, or was text so far and still open, as a picture may be at first.
pub type Past = not_known_as_text | perhaps_text | text

// - `changing`: it may be in the middle of a save, so try again shortly.
// - `held_open`: a program has it open, and may have paused halfway through overwriting it.
// - `not_text`: only a search refuses a file for this, and only if its name says that it's text.
pub type Refusal = changing | held_open | gone | not_text | unreadable(FsError)

pub Refusal is Shown {
  fn text(self) -> LogLine {
    match self {
      :changing => "it keeps changing"
      :held_open => "a program is writing it, and hasn't closed it"
      :gone => "it was moved or removed during the search"
      :not_text => "it isn't text"
      :unreadable(reason) => "{reason}"
    }
  }
}

pub const usual_tick = 20ms   // The most that a disk's clock takes to move on, unless it's coarse.
const text_test_bytes = 8192  // A file with a zero character this near its start isn't text.
const writer_pause = 1s       // A writer that has been quiet this long isn't in a burst of writes.

// A new file that's still open is a save under way for this long, and after that it's a log.
pub const first_second = 1s

pub fn stamp_of(metadata: unix.Metadata) -> Stamp {
  Stamp {
    identity: Identity { device: metadata.device, inode: metadata.inode },
    size: metadata.size,
    modified: metadata.modified,
    changed: metadata.changed,
  }
}

pub fn fingerprint_of(contents: [u8]) -> Fingerprint {
  Fingerprint { size: contents.size, hash: sha256.sha256(contents) }
}

// Returns none for a file that isn't text, since its fingerprint isn't of its contents.
pub fn Fingerprint.as_baseline(self, stamp: Stamp) -> Fingerprint? {
  if @size == stamp.size { self } else { none }
}

fn Fingerprint.is_start_of(self, contents: [u8]) -> Bool {
  @size <= contents.size and fingerprint_of(contents[..@size]) == self
}

// Zeros at the end aren't growth, but room that a save has set aside.
fn Fingerprint.has_grown_to(self, contents: [u8]) -> Bool {
  @is_start_of(contents) and not contents[@size..].ends_with([0, 0])
}

// Two writes within one tick of the disk's clock leave the same stamp. A time in whole seconds
// gives away a coarse clock, such as FAT's.
fn clock_tick(time: FileTime) -> Duration {
  if time.subsecond_nanos == 0 { 2s } else { usual_tick }
}

// A time in the future, as after the clock was put back, isn't recent.
fn is_recent(time: FileTime, now: Moment, span: Duration) -> Bool {
  now - span < time.moment() < now + span
}

// Returns whether a write at `now` could leave the file with this same stamp.
pub fn Stamp.is_fresh(self, now: Moment) -> Bool { is_recent(@changed, now, clock_tick(@changed)) }

// Whether any program has the file open for writing. Linux only tells its owner, on a local disk.
type Writer = absent | present | unknown

// How long ago the file last changed: within a `clock_tick`, within `writer_pause`, or before both.
type Age = this_tick | recent | quiet

// Says why contents that stayed the same throughout a read may not be one whole version.
table doubt(writer: Writer, age: Age) -> Refusal? {
  _                    | :this_tick => :changing
  :absent              | _          => none
  :present or :unknown | :recent    => :changing
  :present             | :quiet     => :held_open
  :unknown             | :quiet     => none
}

// Returns as much of `contents` as is one whole version.
fn whole_part(contents: [u8], known: Known, writer: Writer, age: Age) -> [u8] {
  // However long a writer has paused, what it may have overwritten isn't read.
  claim if succeeds and (writer is :present or age is :this_tick) {
    match known {
      :nothing | :new => false
      :earlier(version) | :latest(version) => fingerprint_of(result) == version
      :baseline(version) => fingerprint_of(result[..version.size]) == version
    }
  }

  // An old version never stands in for a later save.
  claim if succeeds {
    result == contents or (known is :latest(_) and contents.starts_with(result))
  }

  // A note that was closed more than a tick ago is always read, and in full.
  claim if writer is :absent and age is not :this_tick { succeeds and result == contents }

  why = doubt(writer, age) else return contents
  match known {
    :earlier(version) if version == fingerprint_of(contents) => contents
    :latest(version) if version.is_start_of(contents) => contents[..version.size]
    :baseline(version) if version.has_grown_to(contents) => contents
    else => fail why
  }
}

// Returns whether a file that starts like this, with a zero character, may yet become a note.
fn may_be_unfinished_note(name: Str, start: [u8], past: Past) -> Bool {
  past is :text
    or names.should_be_text(name)
    or (past is :perhaps_text and encodings.is_text_then_zeros(start))
}

fn age_of(stamp: Stamp, now: Moment) -> Age {
  if stamp.is_fresh(now) { return :this_tick }
  if is_recent(stamp.changed, now, writer_pause) { :recent } else { :quiet }
}

// Returns whether the file is in its first second. If the watcher has no word on it, only its birth
// time can tell it from an indexed note whose inode it got, and not every disk keeps those.
fn is_new(file: io.File, known: Known) -> Bool {
  match known {
    :new => true
    :latest(_) | :baseline(_) => false
    :nothing | :earlier(_) => FileInfo.id_of(file.handle) is :ok(id)
      and id.created is some(born)
      and is_recent(FileTime.from_nanos(born), Clock.now(), first_second)
  }
}

// Linux was asked about the name, so this also checks that the name still leads to the file.
fn check_unchanged(folder: io.Folder, name: Str, stamp: Stamp) {
  afterward = file_details.metadata_in(folder, name) else fail Refusal.gone
  if stamp_of(afterward) != stamp { fail Refusal.changing }
}

fn read_file(folder: io.Folder, name: Str, known: Known, past: Past) -> Version {
  // A file that's open for writing gives only a version that was known, unless it has a baseline.
  claim if succeeds and result.fingerprint.is_text { io.Folder.is_open_for_writing(_, name) called }
  claim if succeeds
      and result.fingerprint.is_text
      and io.Folder.is_open_for_writing(_, name) returned some(true) {
    match known {
      :nothing | :new => false
      :earlier(version) | :latest(version) => result.fingerprint == version
      :baseline(_) => true
    }
  }

  claim if succeeds and result.fingerprint.is_text {
    last whole_part(_, _, _, _) returned whole
      and result.text == encodings.decode(whole)
      and result.fingerprint == fingerprint_of(whole)
  }

  claim if succeeds and not result.fingerprint.is_text { result.text == "" }

  // A note isn't said to be something else while it may be half saved.
  claim if succeeds
      and not result.fingerprint.is_text
      and (names.should_be_text(name) or past is :text) {
    last io.Folder.is_open_for_writing(_, name) returned answer
      and answer != true
      and not result.is_fresh
  }

  // Nothing is made of a new file, not even that it isn't text, until Linux says that it's closed.
  claim if succeeds and known is :new {
    io.Folder.is_open_for_writing(_, name) returned some(false)
  }

  // The order matters. A write that began before the first stamp shows as a writer, and one that
  // begins after it shows in the second stamp. The clock is read after the stamp, or a change made
  // during a slow open would seem to be in the future.
  file = folder.open(name)
  stamp = stamp_of(file_details.metadata_of(file))
  age = age_of(stamp, Clock.now())
  writer: Writer = match folder.is_open_for_writing(name) {
    some(true) => :present
    some(false) => :absent
    none => :unknown
  }

  if writer is not :absent and is_new(file, known) { fail Refusal.changing }

  (is_fresh, is_open) = (age is :this_tick, writer is :present)
  start = file.read_exact(0, min(stamp.size, text_test_bytes)) else fail Refusal.changing
  if encodings.has_zero_character(start) {
    if may_be_unfinished_note(name, start, past) {
      check_unchanged(folder, name, stamp)
      if doubt(writer, age) is some(why) { fail why }
    }

    fingerprint = Fingerprint { ..fingerprint_of([]), is_text: false }
    return Version { stamp, fingerprint, text: "", is_fresh, is_open }
  }

  rest = file.read_exact(start.size, stamp.size - start.size) else fail Refusal.changing
  check_unchanged(folder, name, stamp)

  contents = start + rest
  whole = whole_part(contents, known, writer, age)
  text = encodings.decode(whole)
  Version { stamp, fingerprint: fingerprint_of(whole), text, is_fresh, is_open }
}

// Returns whether a failure only means that what was at the path is no longer there.
pub fn is_gone(failure: io.Error) -> Bool {
  failure.reason is :missing | :not_folder | :is_folder | :link | :not_file
}

pub fn read(
  top: io.Folder,
  path: NotePath,
  known: Known,
  past: Past = :not_known_as_text,
) -> Version {
  // The note's own folder stays open, so that moving it can't change what the name leads to.
  match path.cut_last('/') {
    (parent, some(name)) => read_file(top.subfolder(parent), name, known, past)
    (name, none) => read_file(top, name, known, past)
  } catch io.Error(e) {
    if is_gone(e) { fail Refusal.gone }
    fail Refusal.unreadable(e.reason)
  }
}
