import system { Disks, FakeDisk, FakeEnv }
import tasks
import unix { FakeWatch }

with Env = FakeEnv { vars: Map.of_pairs([("HOME", "/home/ann")]), arguments: [] },
  Fs, Disk, Disks, FileInfo, FileControl = FakeDisk.new(),
  Watch = FakeWatch.new()

fn Indexer.settle(edit self) {
  @schedule_round()
  _ = tasks.sleep(3s)
  @work()
  expect @tracker.index.waiting() == []
}

type Name = a | b | c
type WordCount = Int where 0 <= it <= 30
type Step = save(Name, WordCount) | remove(Name)
type Steps = List<Step> where it.size <= 20

test "a settled index holds at most twice as many words as the notes have" (steps: Steps) {
  io.make_folders("notes")
  store = Cache.of("notes")
  io.make_private_folders(store.folder)
  var state = Indexer.start("notes", store), word_counts = Map<Name, Int>()
  for step in steps {
    match step {
      :save(note, count) => {
        io.save("notes/{note.name}", "tea ".repeat(count), durable: false)
        word_counts[note] = count
      }
      :remove(note) => {
        io.remove("notes/{note.name}", durable: false)
        word_counts[note] = 0
      }
    }

    state.settle()
    word_count = word_counts.values().sum()
    expect word_count <= state.tracker.index.entry_count() <= 2 * word_count
  }
}
