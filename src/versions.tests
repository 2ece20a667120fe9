import sim
import system { FakeDisk }
import tasks
import ./helpers { ByteOrder, utf16, utf16_file }

with Fs, Disk, FileInfo, FileControl = FakeDisk.new()

fn text_of(path: NotePath, known: Known = :nothing) -> Text {
  read(io.Folder.open_to_read("."), path, known).text
}

// Each way of knowing that the note once held `text`.
fn each_known(text: Str) -> Known {
  version = fingerprint_of(text)
  each(Known.earlier(version), :latest(version), :baseline(version))
}

fn pause(time: Duration) { _ = tasks.sleep(time) }

// The fake disk's clock starts on a whole second, which looks like a coarse clock.
fn leave_whole_second() { pause(50ms) }

test "a saved note is read once the disk's clock has moved on" {
  sim.set_max_delay(0ms)
  leave_whole_second()
  io.save("a", "milk")
  expect text_of("a") fails Refusal.changing
  expect text_of("a", each_known("milk")) == "milk"
  pause(30ms)
  expect text_of("a") == "milk"
}

test "a note that's half overwritten is refused until it's closed" {
  leave_whole_second()
  io.save("a", "old old")
  file = io.open_to_write("a")
  file.write_at(0, "new")
  known = each_known("old old")
  pause(100ms)
  expect text_of("a", known) fails Refusal.changing
  expect text_of("a") fails Refusal.changing
  pause(1h)
  expect text_of("a", known) fails Refusal.held_open
  expect text_of("a") fails Refusal.held_open
  file.write_at(4, "new")
  file.close()
  pause(30ms)
  expect text_of("a", known) == "new new"
}

test "a note that stays open is only read past a known version if that's a baseline" {
  leave_whole_second()
  io.save("a", "one")
  file = io.open_to_write("a")
  file.add(" two")
  is_quiet = each(false, true)
  if is_quiet { pause(3s) }
  for start in ["one", ""] {
    version = fingerprint_of(start)
    expect text_of("a", :baseline(version)) == "one two"
    expect text_of("a", :latest(version)) == start
    if is_quiet {
      expect text_of("a", :earlier(version)) fails Refusal.held_open
    } else {
      expect text_of("a", :earlier(version)) fails Refusal.changing
    }
  }

  expect text_of("a", each_known("one two")) == "one two"
}

test "a file that isn't text has no words, and bad UTF-8 spoils only itself" {
  io.save("picture", concat(["milk", [0]]))
  io.save("latin", concat(["caf", [0xe9], " milk"]))
  long = "milk ".repeat(4000)
  io.save("long", long)
  pause(3s)
  expect text_of("picture") == ""
  expect not read(io.Folder.open_to_read("."), "picture", :nothing).fingerprint.is_text
  expect text_of("latin") == "caf\u{fffd} milk"
  expect text_of("long") == long
}

fn text_in(contents: [u8]) -> Text {
  io.save("a", contents, durable: false)
  pause(3s)
  text_of("a")
}

type Letter = Char where it != '\u{0}'
type Half = u16 where 0xd800 <= it <= 0xdfff
type Piece = letter(Letter) | half_of_pair(Half)

test "UTF-16 reads as it was written, with U+FFFD for what's broken" (
  pieces: List<Piece>,
  order: ByteOrder,
  odd_byte: u8?,
) {
  var units = List<u16>(), expected = "", is_after_first_half = false
  for piece in pieces {
    match piece {
      :letter(c) => {
        units.extend_utf16("{c}")
        expected.push_char(c)
      }
      :half_of_pair(half) => {
        if is_after_first_half and half >= 0xdc00 { continue }  // That would make a pair.
        units.push(half)
        expected.push_char('\u{fffd}')
      }
    }

    is_after_first_half = piece is :half_of_pair(0xd800..=0xdbff)
  }

  var contents = utf16_file(units, order)
  if odd_byte is some(byte) {
    contents.push(byte)
    expected.push_char('\u{fffd}')
  }

  if not expected.has('\n') { expected = expected.replace("\r", "\n") }
  expect text_in(contents) == expected
}

test "UTF-16 is text unless a whole character in its first 8 KB is zero" {
  order = each(ByteOrder.all)
  for text in ["aĀa", "a".repeat(4095) + "\u{0}"] { expect text_in(utf16(text, order)) == text }
  for text in ["\u{0}a", "a".repeat(4094) + "\u{0}"] { expect text_in(utf16(text, order)) == "" }
}

test "an open UTF-16 note is read as far as a UTF-8 one would be" {
  order = each(ByteOrder.all)
  file = io.open_to_write("a")
  file.add(utf16("one two", order))
  pause(3s)
  version = fingerprint_of(utf16("one", order))
  expect text_of("a", :baseline(version)) == "one two" and text_of("a", :latest(version)) == "one"
  expect text_of("a", :earlier(version)) fails Refusal.held_open
}

test "only a regular file is a note, and one that can't be read says why" {
  io.make_folders("folder")
  io.save("secret", "milk")
  file_details.make_symlink("secret", "link")
  file_details.make_pipe("pipe", 0o600)
  file_details.chmod("secret", 0)
  expect text_of(each("missing", "folder", "link", "pipe", "secret/a")) fails Refusal.gone
  expect text_of("secret") fails Refusal.unreadable(:denied)
}

test "a time far from now, on either side, is quiet" {
  changed = FileTime.from_seconds(each(Int.min_value(), 0, 4_000_000_000, Int.max_value()))
  stamp = Stamp { identity: Identity { device: 1, inode: 1 }, size: 0, modified: changed, changed }
  expect age_of(stamp, Clock.now()) is :quiet
}

test "a disk whose clock counts whole seconds gets two of them" {
  io.save("a", "milk")
  pause(1.5s)
  expect text_of("a") fails Refusal.changing
  pause(1s)
  expect text_of("a") == "milk"
}

test "if the system can't say who has a note open, it has to be quiet for a second" {
  leave_whole_second()
  io.save("a", "milk")
  pause(100ms)
  FileInfo.has_writer_in.answer_next(:unknown)
  expect text_of("a") fails Refusal.changing
  pause(1s)
  FileInfo.has_writer_in.answer_next(:unknown)
  expect text_of("a") == "milk"
}

// The fake disk keeps no birth times.
fn report_birth(time: Moment) {
  FileInfo.id_of.answer_next(:ok(unix.FileIdentity { mount: 1, created: time.micros() * 1000 }))
}

test "with no word from a watcher, an open file isn't read until it's a second old" {
  sim.set_max_delay(0ms)
  leave_whole_second()
  born = Clock.now()
  file = io.open_to_write("a", durable: false)
  contents = each("", "milk", "\u{0}\u{0}")
  file.add(contents)
  earlier = Known.earlier(fingerprint_of(contents))
  age = each(0ms, 500ms, 999ms, 1s)
  pause(age)
  report_birth(born)
  if age < 1s {
    expect text_of("a", each(Known.nothing, earlier)) fails Refusal.changing
  } else {
    expect text_of("a", earlier) == contents.trim_chars("\u{0}")
  }

  file.close()
}
