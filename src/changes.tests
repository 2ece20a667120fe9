import system { Disks, FakeDisk }
import unix { FakeWatch }

with Fs, Disk, Disks, FileInfo, FileControl = FakeDisk.new(), Watch = FakeWatch.new()

fn watch_notes() -> Changes {
  io.make_folders("notes/work")
  io.make_folders("cache")
  var changes = Changes.open("notes", "cache")
  for folder in ["", "work"] { changes.watch(folder) }
  changes
}

fn Changes.news(edit self) -> List<Text> {
  @catch_up()
  @take_touched().keys().sorted()
}

test "catching up finds each path that has changed, once" {
  var changes = watch_notes()
  expect changes.news() == []

  io.save("notes/work/a", "milk")
  io.save("notes/.a.swp", "milk")
  io.rename("notes/work/a", "notes/b")
  expect changes.news() == ["b", "work/a"]
  expect changes.news() == []
}

test "a moved folder is reported under its new name once it's watched again" {
  var changes = watch_notes()
  io.rename("notes/work", "notes/home")
  expect changes.news() == ["home", "work"]

  changes.rewatch(Set.of(["home", "work"]), (edit again) => again.watch("home") catch _ {})
  io.save("notes/home/a", "milk")
  expect changes.news() == ["home/a"]
}

test "a folder that has left is no longer watched" {
  var changes = watch_notes()
  watches = Fs.watch_count_()
  io.rename("notes/work", "elsewhere")
  changes.rewatch(Set.of(changes.news()), (edit _) => {})
  io.save("elsewhere/a", "milk")
  expect changes.news() == [] and Fs.watch_count_() == watches - 1
}

test "lost events touch everything, and that marker doesn't end the next wait early" {
  var changes = watch_notes()
  Watch.read.answer_next(:ok([unix.Change { id: -1, kind: :events_lost }]))
  old_marker = changes.marker_id
  expect changes.news() == [""]

  io.save("notes/a", "milk")
  Watch.read.answer_next(:ok([unix.Change { id: old_marker, kind: :metadata_changed }]))
  expect changes.news() == ["a"]
}
