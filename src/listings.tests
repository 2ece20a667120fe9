import sim
import system { FakeDisk }

fn disk_with_notes() -> FakeDisk {
  var disk = FakeDisk.new()
  for path in ["a", "a~", "work/b", "work/.b.swp", "work/old/c", ".git/d"] { disk.files[path] = [] }
  disk
}

with Fs, Disk, FileInfo, FileControl = disk_with_notes()

fn listed(path: Str) -> Text {
  var listing = Listing {}
  listing.add_tree(io.Folder.open_to_read("."), path, _ => {})
  problems = listing.skipped.map(skipped => "({skipped.path}: {skipped.reason})")
  (listing.notes.map((note, _) => "{note}").sorted() + problems).join(" ")
}

test listed {
  ""        => "a work/b work/old/c"
  "work"    => "work/b work/old/c"
  "work/b"  => "work/b"
  "missing" => ""
  "a/b"     => ""
  ".git"    => ""
}

test "links aren't followed" {
  file_details.make_symlink("work", "shortcut")
  expect listed("") == "a work/b work/old/c"
  expect listed("shortcut/b") == ""
}

test "a folder that can't be read is named, and the rest is listed" {
  file_details.chmod("work/old", 0)
  expect listed("") == "a work/b (work/old: access is denied)"
}

test "a note that keeps moving isn't passed over because it moved twice in one tick of the clock" {
  sim.set_max_delay(0ms)
  _ = tasks.sleep(50ms)
  io.rename("a", "work/a")
  listing = tasks.cancel_when(
    () => list_all(io.Folder.open_to_read(".")),
    () => while tasks.sleep(1ms) is :woke {
      io.rename("work/a", "a", durable: false) catch _ {}
      io.rename("a", "work/a", durable: false) catch _ {}
    },
  )
  expect listing.skipped.has(moving("work"))
}
