import file_details
import sim
import system { Disks, FakeDisk, FakeLog }
import tasks
import unix { FakeWatch }
import ./queries
import ./search

with Fs, Disk, Disks, FileInfo, FileControl = FakeDisk.new(),
  Watch = FakeWatch.new(),
  Log = FakeLog.new()

fn start_tracker(take saved: Index = Index.new()) -> Tracker {
  io.make_folders("notes")
  io.make_folders("cache")
  Tracker.start("notes", "cache", saved)
}

fn Tracker.settle(edit self) {
  _ = tasks.sleep(3s)
  @refresh()
  for path in @index.waiting() { @index_note(io.Folder.open_to_read("notes"), path) }
}

fn Tracker.find(edit self, term: Text, unwanted: [Text] = []) -> search.Results {
  query = queries.parse([term], unwanted)
  search.run(io.Folder.open_to_read("notes"), query, none, () => @shortlist(query))
}

fn Tracker.paths_with(edit self, phrase: Text) -> Text {
  results = @find(phrase)
  expect results.skipped == []
  results.hits.map(hit => "{hit.path}").sorted().join(" ")
}

// Overwrites a file in place, as `io.save` doesn't.
fn write(path: Str, text: Str) {
  file = io.Folder.open_to_edit("notes").open_to_write(path, durable: false)
  file.resize(0)
  file.add(text)
}

test "an edit is found before it's indexed, and after" {
  var tracker = start_tracker()
  write("a", "oat milk")
  tracker.settle()
  write("a", "soy milk")
  expect tracker.paths_with("soy milk") == "a" and tracker.paths_with("oat") == ""
  expect tracker.index.waiting() == ["a"]
  tracker.settle()
  expect tracker.paths_with("soy milk") == "a" and tracker.index.waiting() == []
}

test "a new note is found while its first writer has it open, but not while its second has" {
  var tracker = start_tracker()
  file = io.open_to_write("notes/a")
  file.add("oat milk")
  expect tracker.paths_with("milk") == "a"

  write("b", "green tea")
  second = io.open_to_write("notes/b")
  second.write_at(0, "black")
  results = tracker.find("black tea")
  expect results.hits == [] and results.skipped.map(skipped => copy skipped.path) == ["b"]
  second.close()
  file.close()
}

test "a restart finds an edit that came within a clock tick of the last one" {
  sim.set_max_delay(0ms)
  var tracker = start_tracker()
  write("a", "oat")
  tracker.settle()
  write("a", "oat milk")
  tracker.refresh()
  tracker.index_note(io.Folder.open_to_read("notes"), "a") catch _ {}
  write("a", "soy milk")
  tracker = start_tracker(tracker.index)
  expect tracker.paths_with("soy") == "a"
}

type Move = rename_note | rename_folder

test "a moved note keeps its entries, whether or not the watcher was running" {
  var tracker = start_tracker()
  io.make_folders("notes/work")
  write("work/a", "oat milk")
  tracker.settle()
  moved: NotePath = match each(Move.all) {
    :rename_note => {
      io.rename("notes/work/a", "notes/b")
      "b"
    }
    :rename_folder => {
      io.rename("notes/work", "notes/home")
      "home/a"
    }
  }

  // Nothing has been indexed since the move.
  if each(false, true) { tracker = start_tracker(tracker.index) } else { tracker.refresh() }
  expect tracker.index.last_fingerprint(moved) == versions.fingerprint_of("oat milk")
  expect tracker.index.size() == 1
}

test "an edit through a hard link is found under both names" {
  var tracker = start_tracker()
  write("a", "oat")
  tracker.settle()
  file_details.make_hard_link("notes/a", "notes/b")
  tracker.settle()
  write(each("a", "b"), "soy")
  expect tracker.paths_with("soy") == "a b"
}

// The fake disk may report a write under any of a file's names, so this drops what it has reported.
fn Tracker.miss_events(self) {
  while tasks.limit_waits(1s, () => @changes.wait()) is :ok(_) {}
}

test "a link that's pointed at another note makes that note's own name be checked too" {
  var tracker = start_tracker()
  for name in ["mon", "tue"] { write(name, "oat") }
  file_details.make_hard_link("notes/mon", "notes/today")
  tracker.settle()
  io.remove("notes/today")
  file_details.make_hard_link("notes/tue", "notes/today")
  tracker.settle()
  write("today", "soy")
  tracker.miss_events()
  expect tracker.paths_with("soy") == "today tue"
}

test "folders that there's no watch left for are still current" {
  Fs.max_watches = each(1, 2)
  var tracker = start_tracker()
  io.make_folders("notes/work")
  write("work/a", "oat")
  tracker.settle()
  write("work/a", "soy")
  expect tracker.paths_with("soy") == "work/a" and Log.lines.size == 1
}

test "a link that comes and goes in a folder with no watch doesn't hide an edit" {
  Fs.max_watches = 2
  var tracker = start_tracker()
  io.make_folders("notes/work")
  write("a", "oat")
  tracker.settle()
  file_details.make_hard_link("notes/a", "notes/work/b")
  write("work/b", "soy")
  tracker.miss_events()
  io.remove_tree(each("notes/work/b", "notes/work"))
  expect tracker.paths_with("soy") == "a"
}

test "a folder is named while it can't be read, and searched once it can" {
  var tracker = start_tracker()
  io.make_folders("notes/work")
  write("work/a", "oat")
  tracker.settle()
  file_details.chmod("notes/work", 0)
  for _ in 0..2 {
    expect tracker.find("oat").skipped == [Skipped { path: "work", reason: "access is denied" }]
  }

  file_details.chmod("notes/work", 0o700)
  expect tracker.paths_with("oat") == "work/a"
}

test "a folder that's put in place of the whole one is followed" {
  var tracker = start_tracker()
  write("a", "oat")
  tracker.settle()
  io.rename("notes", "old")
  expect tracker.refresh() fails _
  io.make_folders("notes")
  write("b", "oat")
  expect tracker.paths_with("oat") == "b"
}

table Name | text: Str | is_note: Bool | should_be_text: Bool {
  plain    | "a"       | true          | false
  markdown | "b.md"    | true          | true
  capitals | "C.TXT"   | true          | true
  backup   | "b.md~"   | false         | false
  swap     | ".a.swp"  | false         | false
  hidden   | ".b.md"   | false         | false
}

table Shelf | text: Str | is_searched: Bool {
  work      | "work"    | true
  home      | "home"    | true
  trash     | ".trash"  | false
}

table Contents | text: Str {
  oat          | "oat milk"
  soy          | "soy milk"
  reversed     | "milk oat"
  both         | "soy oat milk"
  empty        | ""
  damaged      | "\u{0}oat milk"
}

data Spot { shelf: Shelf, name: Name }

type Step =
  | overwrite(Spot, Contents)
  | save(Spot, Contents)
  | move(from: Size, Spot)
  | remove(Size)
  | move_shelf(Shelf, Shelf)
  | index_one
  | compact
  | search
  | restart

type Steps = List<Step> where it.size <= 40

fn Spot.path(self) -> Text { "{@shelf.text}/{@name.text}" }

// Makes the change on the disk and in the model, which has each file's contents.
fn apply(step: Step, edit model: Map<Spot, Contents>) {
  top = io.Folder.open_to_edit("notes")
  for shelf in Shelf.all { top.make_folders(shelf.text, durable: false) }
  spots = model.keys()
  match step {
    :overwrite(spot, contents) => {
      write(spot.path(), contents.text)
      model[spot] = contents
    }
    :save(spot, contents) => {
      top.save(spot.path(), contents.text, durable: false)
      model[spot] = contents
    }
    :move(choice, to) if not spots.is_empty() => {
      from = spots[choice % spots.size]
      top.rename(from.path(), to.path(), durable: false)
      model[to] = model.swap_remove(from) else panic("it's in the model")
    }
    :remove(choice) if not spots.is_empty() => {
      spot = spots[choice % spots.size]
      top.remove(spot.path(), durable: false)
      _ = model.swap_remove(spot)
    }
    :move_shelf(from, to) if from != to => {
      top.remove_tree(to.text, durable: false)
      top.rename(from.text, to.text, durable: false)
      model.retain((spot, _) => spot.shelf != to)
      for spot in spots.filter(spot => spot.shelf == from) {
        model[Spot { ..spot, shelf: to }] = model.swap_remove(spot) else panic("it's in the model")
      }
    }
    else => {}
  }
}

// A term, the unwanted ones, and the names and contents that match together.
const searches: List<(Text, List<Text>, List<Name>, List<Contents>)> = [
  ("milk", [], Name.all, [:oat, :soy, :reversed, :both]),
  ("oat milk", [], Name.all, [:oat, :both]),
  ("soy", [], Name.all, [:soy, :both]),
  ("m* o*|soy", ["s* oat"], Name.all, [:soy, :reversed]),
  ("a|c|md|work", ["soy"], [:plain, :capitals], [:oat, :reversed, :empty]),
  ("soy", ["b"], [:plain, :capitals], [:soy, :both]),
]

fn Tracker.check_against(edit self, model: Map<Spot, Contents>) {
  notes = model.filter((spot, _) => spot.shelf.is_searched and spot.name.is_note)
  named = notes.filter((spot, contents) => contents is :damaged and spot.name.should_be_text)
  for (term, unwanted, called, matching) in searches {
    found = notes.filter((spot, contents) => called.has(spot.name) and matching.has(contents))
    results = @find(term, unwanted)
    expect results.hits.map(hit => "{hit.path}").sorted()
      == found.map((spot, _) => spot.path()).sorted()
    expect skipped_paths(results).sorted() == named.map((spot, _) => spot.path()).sorted()
  }

  // Each note's name is split already, and none is kept after its note has gone.
  expect @split_names.size() == notes.size
  expect notes.all((spot, _) => @split_names.get(spot.path()) is not none)
}

test "searches agree with a model at any time, and with a new index in the end" (steps: Steps) {
  set_time_limit(120s)
  sim.set_max_delay(0ms)  // So that edits often fall within one tick of the disk's clock.
  var tracker = start_tracker(), model = Map<Spot, Contents>(), saved = Index.new()
  for step in steps {
    apply(step, edit model)
    match step {
      :index_one => {
        tracker.refresh()
        path = tracker.index.waiting().first() else continue
        _ = tasks.sleep(30ms)
        tracker.index_note(io.Folder.open_to_read("notes"), path) catch Refusal(why) {
          expect why is :changing
        }
      }
      :compact => {
        tracker.index.compact()
        saved = tracker.index
      }
      :search => tracker.check_against(model)
      :restart => tracker = start_tracker(saved)
      else => {}
    }
  }

  tracker.check_against(model)
  tracker.settle()
  tracker.check_against(model)

  // The results are checked against the files, which could hide a wrong index. So compare that too.
  var fresh = start_tracker()
  fresh.settle()
  for (term, unwanted, _, _) in searches {
    query = queries.parse([term], unwanted)
    expect tracker.index.waiting() == []
    expect tracker.shortlist(query).unindexed.size == tracker.find(term, unwanted).skipped.size
    expect tracker.shortlist(query).ranking.best_first()
      == fresh.shortlist(query).ranking.best_first()
  }
}

// Saves two more lines in a note that holds "ffff".
fn save_more() {
  file = io.open_to_write("notes/a")
  file.add("eeee\neeee\n")
  file.close()
}

// Starts to overwrite those lines, and leaves the note open.
fn half_overwrite() -> io.File {
  file = io.open_to_write("notes/a")
  file.write_at(0, "ffff\nffff\n")
  file
}

fn shown_lines(results: search.Results) -> List<Text> {
  results.hits.flat_map(hit => hit.lines.map(line => copy line.text))
}

fn skipped_paths(results: search.Results) -> List<Text> {
  results.skipped.map(skipped => copy skipped.path)
}

test "a save that the watcher only hears of after it has read the note isn't taken for growth" {
  var tracker = start_tracker()
  write("a", "ffff\n")
  tracker.settle()
  save_more()
  file = half_overwrite()
  _ = tasks.sleep(3s)
  expect tracker.index_note(io.Folder.open_to_read("notes"), "a") fails Refusal.changing
  results = tracker.find("ffff eeee")
  expect results.hits == [] and skipped_paths(results) == ["a"]
  file.close()
}

test "a save that comes after the watcher's answer isn't taken for growth" {
  var tracker = start_tracker()
  write("a", "ffff\n")
  tracker.settle()
  if each(false, true) { file_details.chmod("notes/a", 0o600) }  // Now it's waiting.
  query = queries.parse(["ffff"])
  shortlist = tracker.shortlist(query)
  save_more()
  file = half_overwrite()
  results = search.run(io.Folder.open_to_read("notes"), query, none, () => shortlist)
  expect results.skipped == [] and shown_lines(results) == ["ffff"]
  file.close()
}

type Blindness = old_link | new_link | removed_link | new_folder

test "a save that no event reports isn't taken for growth" {
  var tracker = start_tracker()
  write("a", "ffff\n")
  blindness = each(Blindness.all)
  if blindness is :old_link { file_details.make_hard_link("notes/a", "outside") }
  tracker.settle()
  match blindness {
    :old_link => {}
    :new_link => file_details.make_hard_link("notes/a", "outside")
    :removed_link => {
      file_details.make_hard_link("notes/a", "outside")
      tracker.changes.touch("")
      tracker.refresh()
      io.remove("outside")
    }
    :new_folder => {
      io.rename("notes", "old")
      io.make_folders("notes")
      write("a", "ffff\n")
    }
  }

  // The fake disk reports more than Linux would, so its events are thrown away.
  save_more()
  tracker.miss_events()
  file = half_overwrite()
  _ = tasks.sleep(3s)
  if blindness is :old_link {
    expect tracker.index_note(io.Folder.open_to_read("notes"), "a") fails Refusal.held_open
  }

  results = tracker.find("ffff eeee")
  expect results.hits == [] and skipped_paths(results) == ["a"]
  file.close()
}

test "text that's being written over a file which wasn't text isn't taken for growth" {
  var tracker = start_tracker()
  write("a", "\u{0}\u{0}\u{0}\u{0} eeee")
  tracker.settle()
  if each(false, true) { tracker = start_tracker(tracker.index) }
  file = io.open_to_write("notes/a")
  file.write_at(0, "ffff")
  results = tracker.find("ffff eeee")
  expect results.hits == [] and skipped_paths(results) == ["a"]
  file.close()
}

// What one program after another does to a note, a line at a time, and what the watcher does.
type WriterStep = append | overwrite | truncate | write_line | close | refresh | index | restart
type WriterSteps = List<WriterStep> where it.size <= 24

// The note's lines, where its writer is in them, and how many times it has been opened. Every save
// starts with the same line, and has its own number on the others.
data Draft { lines: List<Text> = [], next_line: Size = 0, save: Size = 0 }

fn Draft.write_line(edit self, file: io.File) {
  line: Text = if @next_line == 0 { "tea 00" } else { "tea {@save.zero_pad(2)}" }
  file.write_at(@next_line * (line.size + 1), "{line}\n")
  if @next_line == @lines.size { @lines.push(line) } else { @lines[@next_line] = line }
  @next_line += 1
}

test "whatever its writers do, a note is shown whole or is named" (steps: WriterSteps) {
  set_time_limit(120s)
  sim.set_max_delay(0ms)
  var tracker = start_tracker(), draft = Draft {}
  var writer: io.File? = none
  for step in steps {
    match step {
      :append | :overwrite | :truncate => {
        writer = none
        file = io.open_to_write("notes/a", durable: false)
        if step is :truncate {
          file.resize(0)
          draft.lines = []
        }

        draft.save += 1
        draft.next_line = if step is :append { draft.lines.size } else { 0 }
        for _ in 0..2 { draft.write_line(file) }
        writer = file
      }
      :write_line => if writer is some(file) { draft.write_line(file) }
      :close => writer = none
      :refresh => tracker.refresh()
      :index => {
        _ = tasks.sleep(30ms)
        tracker.index_note(io.Folder.open_to_read("notes"), "a") catch Refusal(_) {}
      }
      :restart => tracker = start_tracker(tracker.index)
    }

    // A search moves the baseline on, so it mustn't follow every step.
    if Sim.below(3) != 0 { continue }
    results = tracker.find("tea")
    if writer is none {
      expect results.skipped == [] and shown_lines(results) == draft.lines
    } else if results.skipped == [] {
      // No line is left over from the save that's being overwritten.
      expect draft.next_line == draft.lines.size and shown_lines(results) == draft.lines
    } else {
      expect results.hits == [] and skipped_paths(results) == ["a"]
    }
  }
}

// Changes a note as a write through a mapping can: with no event, and no new size or time.
fn write_unseen(path: Str, text: Str) { Fs.files["notes/{path}"] = copy text.bytes }

test "a restart finds what was written through a mapping after the note was indexed" {
  var tracker = start_tracker()
  file = io.open_to_write("notes/a")
  file.add("draft")
  tracker.refresh()  // Its first second starts now.
  tracker.settle()
  before = tracker.index.stamp("a")
  write_unseen("a", "final")
  file.close()
  tracker = start_tracker(tracker.index)
  expect tracker.index.stamp("a") == before
  expect tracker.paths_with("final") == "a"
}

// Only a program's first write through its mapping is sure to change the note's stamp.
type MappingStep = map | write_unseen | unmap | index | move_folder | check_all | restart

test "after a restart or a check of every note, none is missed in silence" {
  set_time_limit(120s)
  steps = List.filled_by(3, _ => each(MappingStep.all))
  io.make_folders("notes/0")
  var tracker = start_tracker(), folder = "0", earlier = "", word = ""
  var mapped: io.File? = none
  for number, step in [MappingStep.map] + steps + [MappingStep.restart] {
    path = "{folder}/a"
    match step {
      :map => {
        file = io.Folder.open_to_edit("notes").open_to_write(path, durable: false)
        earlier.add("{word}\n")
        word = number.zero_pad(4)
        file.add("\n{word}")
        mapped = file
      }
      :write_unseen => if mapped is not none {
        word = number.zero_pad(4)
        write_unseen(path, earlier + word)
      }
      :unmap => mapped = none
      :index => {
        tracker.refresh()  // A new file's first second starts now.
        _ = tasks.sleep(3s)
        tracker.refresh()
        tracker.index_note(io.Folder.open_to_read("notes"), path) catch Refusal(_) {}
      }
      :move_folder => {
        io.rename("notes/{folder}", "notes/{number}")
        folder = "{number}"
      }
      :check_all => tracker.changes.touch("")
      :restart => tracker = start_tracker(tracker.index)
    }

    if step is not :check_all | :restart { continue }
    results = tracker.find(word)
    expect shown_lines(results) == [word]
      or (mapped is not none and skipped_paths(results) == [path])
  }
}

test "reading an open note again doesn't have the index saved again" {
  var tracker = start_tracker()
  file = io.open_to_write("notes/a")
  file.add("draft")
  tracker.refresh()  // Its first second starts now.
  tracker.settle()
  tracker.is_unsaved = false
  tracker.changes.touch("")
  tracker.settle()
  expect tracker.index.waiting() == [] and not tracker.is_unsaved
  file.close()
}

test "an open note doesn't pass for an empty one because it wasn't text before" {
  var tracker = start_tracker()
  write("a.md", "\u{0}oat")
  tracker.settle()
  file = io.open_to_write("notes/a.md")
  file.resize(0)
  expect skipped_paths(tracker.find("oat")) == ["a.md"]
  file.close()
  expect tracker.paths_with("oat") == ""
}

test "a note that becomes a picture after the watcher's answer isn't found by its name" {
  var tracker = start_tracker()
  write("tax.png", "")
  tracker.settle()
  expect tracker.paths_with("tax") == "tax.png"

  query = queries.parse(["tax"])
  shortlist = tracker.shortlist(query)
  write("tax.png", "PNG\u{0}")
  results = search.run(io.Folder.open_to_read("notes"), query, none, () => shortlist)
  expect results.hits == [] and results.skipped == []
}

test "a note's later text is found, and its next log too, though its first writer was unheard" {
  var tracker = start_tracker()
  file = io.open_to_write("notes/a")
  tracker.refresh()  // Its first second starts now.
  file.add("Monday")
  tracker.miss_events()
  tracker.settle()
  file.add(" dentist")
  file.close()
  tracker.miss_events()
  expect tracker.paths_with("dentist") == "a"

  tracker.settle()
  log = io.open_to_write("notes/a")
  log.add(" doctor")
  expect tracker.paths_with("doctor") == "a"
  log.close()
}
