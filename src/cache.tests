import system { FakeDisk, FakeEnv, FakeLog }
import tasks
import ./versions

with Env = FakeEnv { vars: Map.of_pairs([("HOME", "/home/ann")]), arguments: [] },
  Fs, Disk, FileInfo, FileControl = FakeDisk.new(),
  Log = FakeLog.new()

fn new_cache() -> Cache {
  io.make_folders("notes")
  cache = Cache.of("notes")
  io.make_private_folders(cache.folder)
  cache
}

fn index_note(edit notes: Index, text: Str) {
  io.save("notes/a", text)
  _ = tasks.sleep(3s)
  notes.put("a", versions.read(io.Folder.open_to_read("notes"), "a", :nothing))
}

test "a folder has one cache, however its path is spelled" {
  cache = new_cache()
  io.make_folders("other")
  expect Cache.of("other/../notes/").folder.display() == cache.folder.display()
  expect Cache.of("other").folder.display() != cache.folder.display()
}

test "an index comes back as it was saved, without the words that were deleted" {
  cache = new_cache()
  var notes = cache.load()
  expect notes == Index.new() and Log.lines == []

  index_note(edit notes, "secret milk")
  index_note(edit notes, "oat milk")
  cache.save(edit notes)
  expect cache.load() == notes
  expect io.read(cache.index_file()).contains("oat")
  expect not io.read(cache.index_file()).contains("secret")
}

test "a damaged index is reported, and isn't used" (position: u16, is_cut: Bool) {
  cache = new_cache()
  var notes = Index.new()
  index_note(edit notes, "oat milk")
  cache.save(edit notes)

  var contents = io.read(cache.index_file())
  at = Int(position) % contents.size
  if is_cut { contents.truncate(at) } else { contents[at] ^= 1 }
  io.save(cache.index_file(), contents)
  expect cache.load() == Index.new() and Log.lines.size == 1
}

test "an index with other rules for words isn't used" {
  cache = new_cache()
  var notes = Index.new()
  index_note(edit notes, "oat milk")
  earlier_rules: Text = "{each(0..rules_number)}, Unicode {unicode.version}"
  io.save(cache.index_file(), encode(Saved { word_rules: earlier_rules, index: notes }))
  expect cache.load() == Index.new() and Log.lines == []
}

// An earlier build saved this, for a folder with "milk" in a, a.bak1 and logseq/bak/a.
const index_with_backups: [u8] = embed "golden/index-with-backups"

test "an index from before some backups were left out still opens, without them" {
  saved = decode(index_with_backups) else panic("it isn't damaged")
  expect saved.index.size() == 1 and saved.index.past("a") is :text
  expect saved.index.current_fingerprint("a") == versions.fingerprint_of("oat milk\n")
}
