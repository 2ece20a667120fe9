import system { Disks, FakeDisk }
import unix { FakeWatch }

with Fs, Disk, Disks, FileInfo, FileControl = FakeDisk.new(), Watch = FakeWatch.new()

fn watch_notes() -> Changes {
  io.make_folders("notes/work")
  io.make_folders("cache")
  var changes = Changes.open("notes", "cache")
  for folder in ["", "work"] { _ = changes.watch(folder) }
  changes
}

fn Changes.news(edit self) -> List<Text> {
  @catch_up()
  @take_touched().keys().sorted()
}

test "catching up finds each path that has changed, once" {
  var changes = watch_notes()
  expect changes.news() == []

  io.save("notes/work/a", "milk")
  io.save("notes/.a.swp", "milk")
  io.rename("notes/work/a", "notes/b")
  expect changes.news() == ["b", "work/a"]
  expect changes.news() == []
}

test "a moved folder is reported under its new name once it's watched again" {
  var changes = watch_notes()
  io.rename("notes/work", "notes/home")
  expect changes.news() == ["home", "work"]

  changes.rewatch(Set.of(["home", "work"]), (edit again) => _ = again.watch("home") catch _ {})
  io.save("notes/home/a", "milk")
  expect changes.news() == ["home/a"]
}

test "a folder that has left is no longer watched" {
  var changes = watch_notes()
  watches = Fs.watch_count_()
  io.rename("notes/work", "elsewhere")
  changes.rewatch(Set.of(changes.news()), (edit _) => {})
  io.save("elsewhere/a", "milk")
  expect changes.news() == [] and Fs.watch_count_() == watches - 1
}

test "lost events touch everything, and that marker doesn't end the next wait early" {
  var changes = watch_notes()
  Watch.read.answer_next(:ok([unix.Change { id: -1, kind: :events_lost }]))
  old_marker = changes.marker_id
  expect changes.news() == [""]

  io.save("notes/a", "milk")
  Watch.read.answer_next(:ok([unix.Change { id: old_marker, kind: :metadata_changed }]))
  expect changes.news() == ["a"]
}

const milk = versions.fingerprint_of("milk")

// Returns a watcher that knows what work/a holds.
fn watch_milk() -> Changes {
  var changes = watch_notes()
  io.save("notes/work/a", "milk")
  _ = changes.news()
  changes.set_baseline("work/a", milk)
  changes
}

test "a baseline outlasts writes to its note, and whatever happens to the others" {
  var changes = watch_milk()
  file = io.open_to_write("notes/work/a")
  file.add(" and eggs")
  file_details.chmod(each("notes/work/a", "notes/work"), 0o700)
  io.save("notes/work/b", "tea")
  io.make_folders("notes/home")
  changes.touch("")
  _ = changes.news()
  expect changes.baseline("work/a") == milk
  file.close()
}

type Interruption = close | replace | move_and_back | move_folder_and_back | overflow

test "a baseline ends once its note may have been saved again" {
  var changes = watch_milk()
  match each(Interruption.all) {
    :close => io.open_to_write("notes/work/a").add(" and eggs")
    :replace => io.save("notes/work/a", "milk and eggs")
    :move_and_back => {
      io.rename("notes/work/a", "outside")
      io.rename("outside", "notes/work/a")
    }
    :move_folder_and_back => {
      io.rename("notes/work", "outside")
      io.rename("outside", "notes/work")
    }
    :overflow => Watch.read.answer_next(:ok([unix.Change { id: -1, kind: :events_lost }]))
  }

  changes.catch_up()
  expect changes.baseline("work/a") is none
  _ = changes.take_touched()
  expect changes.baseline("work/a") is none
}

test "a file that's created in a moved folder isn't taken for a new one at the old path" {
  var changes = watch_notes()
  io.rename("notes/work", "notes/home")
  io.make_folders("notes/work")
  files = [io.open_to_write("notes/home/a"), io.open_to_write("notes/b")]
  expect changes.news().has("work/a")
  expect changes.take_new_files() == Set.of(["b"])
  for file in take files { file.close() }
}
