// These tests run the real main on a simulated machine.
import file_details
import io
import sim
import tasks
import server/scenarios {
  CommandResult, HostProcess, main_host, run_command, start_command, wait, write_file,
}
import ./helpers { ByteOrder, utf16 }

with scenarios

fn with_notes(scene: fn()) {
  scenarios.run(main, autostart: false, settings: ["HOME=/home/ann"], () => {
    write_file("notes/shopping.txt", "eggs\nOat milk\nmore milk\n")
    write_file("notes/work/plan.md", "Ask whether the milk is oat or soy.\n")
    write_file("notes/work/plan.md~", "oat milk\n")
    write_file("notes/.shopping.txt.swp", "oat milk\n")
    scene()
  })
}

fn find(terms: Str) -> CommandResult { run_command("search notes {terms}") }

// The paths that a search lists, in order. It mustn't have skipped anything.
fn paths_with(terms: Str) -> Text {
  result = find(terms)
  expect result.stderr == ""
  result.stdout.lines().filter(line => not line.starts_with(" ")).join(" ")
}

test "results are ranked paths with their matching lines" {
  with_notes(() => {
    shopping = "shopping.txt\n  2: Oat milk\n  3: more milk\n"
    plan = "work/plan.md\n  1: Ask whether the milk is oat or soy.\n"
    expect find("milk oat") == CommandResult { stdout: shopping + plan }
    expect find("milk -n 1") == CommandResult { stdout: shopping }
    expect find("'oat milk'") == CommandResult { stdout: "shopping.txt\n  2: Oat milk\n" }
    expect find("eggs soy") == CommandResult { exit_code: 1 }
  })
}

test "a mistake on the command line exits with 2" {
  with_notes(() => {
    expect find("milk '?!'")
      == CommandResult { exit_code: 2, stderr: "notesearch: each term needs a letter or a digit\n" }
    expect run_command("search nowhere milk")
      == CommandResult { exit_code: 2, stderr: "notesearch: \"nowhere\": no such file or folder\n" }
    expect find(each("", "milk -n 0")).exit_code == 2
  })
}

test "a note can't control the terminal" {
  with_notes(() => {
    write_file("notes/a\nb", "\u{feff}tea\t\u{1b}[2J")
    expect find("tea").stdout == "a\u{fffd}b\n  1: tea \u{fffd}[2J\n"
  })
}

test "a note that can't be read is named, and the others are still searched" {
  with_notes(() => {
    file_details.chmod("notes/shopping.txt", 0)
    result = find("milk")
    expect result.exit_code == 2 and result.stdout.starts_with("work/plan.md\n")
    expect result.stderr == "notesearch: skipped shopping.txt: access is denied\n"
  })
}

// Pauses `work` before one of its file operations, of which there are fewer than `last`, and makes
// a change meanwhile. The test runs once for each operation.
fn pause_for<T>(last: Int, work: concurrent fn() -> T, change: concurrent fn()) -> T {
  operation = each(1..=last)
  (result, changed) = sim.pause_at_file_operation(operation, 1m, work, _ => change())
  if operation == last { expect changed is none }  // So no operation was left out.
  result
}

fn find_during(terms: Str, change: concurrent fn()) -> CommandResult {
  pause_for(120, () => find(terms), change)
}

fn move(from: Str, to: Str) {
  io.Folder.open_to_edit("notes").rename(from, to) catch e { panic("{e}") }
}

test "a note that's rewritten during a search is seen as one version or the other" {
  with_notes(() => {
    filler = "\n" + "-".repeat(9000) + "\n"  // The two lines are read by different calls.
    write_file("notes/a", "tea old{filler}tea old")
    result = find_during("tea", () => write_file("notes/a", "tea new{filler}tea new"))
    expect result.stdout is "a\n  1: tea old\n  3: tea old\n" | "a\n  1: tea new\n  3: tea new\n"
  })
}

fn start_watcher() -> HostProcess {
  process = start_command("watch notes")
  wait(5s)
  process
}

fn stop(process: HostProcess) {
  process.signal(:term)
  expect process.wait_for_exit(1m) == 143 and process.stderr() == ""
}

fn saved_index_has(word: Str) -> Bool {
  io.walk("/home/ann", _ => true).any(entry => {
    entry.name.ends_with("/index") and io.read(entry.path).contains(word)
  })
}

test "the watcher saves its index at first, every few minutes, and when it's stopped" {
  with_notes(() => {
    process = start_watcher()
    expect saved_index_has("eggs")

    io.save("notes/shopping.txt", "bread")
    wait(6m)
    expect saved_index_has("bread") and not saved_index_has("eggs")

    io.remove("notes/shopping.txt")
    wait(1s)
    stop(process)
    expect not saved_index_has("bread")
  })
}

test "a watcher that's stopped as it saves doesn't say that the index wasn't saved" {
  with_notes(() => {
    process = start_command("watch notes")
    pause_for(200, () => wait(5s), () => process.signal(:term))
    process.signal(:term)
    _ = process.wait_for_exit(1m)
    expect not process.stderr().contains("wasn't saved")
  })
}

test "whenever the watcher is stopped, it says nothing and leaves an index that can be used" {
  with_notes(() => {
    stop(start_watcher())
    io.save("notes/shopping.txt", "bread")
    wait(5s)
    process = start_command("watch notes")
    pause_for(200, () => wait(5s), () => process.signal(:term))
    stop(process)
    expect paths_with("bread") == "shopping.txt" and paths_with("milk") == "work/plan.md"
  })
}

test "a watcher does say so if its index wasn't saved" {
  with_notes(() => {
    process = start_watcher()
    io.save("notes/shopping.txt", "bread")
    wait(5s)
    main_host().edit_disk(disk => { disk.free_bytes = 0 })
    process.signal(:term)
    expect process.wait_for_exit(1m) == 143 and not saved_index_has("bread")
    expect process.stderr().starts_with("notesearch: the index wasn't saved: ")
  })
}

test "a second watcher refuses to start" {
  with_notes(() => {
    _ = start_watcher()
    expect run_command("watch ./notes/")
      == CommandResult { exit_code: 2, stderr: "notesearch: another watcher has this folder\n" }
  })
}

test "the watcher says so and ends if its folder goes" {
  with_notes(() => {
    process = start_watcher()
    io.rename("notes", "moved")
    expect process.wait_for_exit(1s) == 2
    expect process.stderr() == "notesearch: \"notes\": no such file or folder\n"
  })
}

fn status() -> Text { run_command("status notes").stdout }

test "a search finds a note that's still waiting to be indexed" {
  with_notes(() => {
    expect run_command("status notes")
      == CommandResult { exit_code: 1, stdout: "no watcher answers for this folder\n" }
    _ = start_watcher()
    expect status() == "watching 2 files, 0 waiting to be indexed\n"

    wait(500ms)
    io.save("notes/shopping.txt", "rye bread")
    expect find("'rye bread'") == CommandResult { stdout: "shopping.txt\n  1: rye bread\n" }
    expect status() == "watching 2 files, 1 waiting to be indexed\n"
    expect paths_with("eggs") == ""

    wait(5s)
    expect status() == "watching 2 files, 0 waiting to be indexed\n"
    expect paths_with("'rye bread'") == "shopping.txt"
  })
}

test "a restart catches up on edits, moves and removals that it missed" {
  with_notes(() => {
    write_file("notes/old.txt", "milk")
    process = start_watcher()
    process.signal(each(:term, :kill))
    _ = process.wait_for_exit(1m)

    // This edit keeps the size and the modification time.
    before = file_details.metadata("notes/shopping.txt", true) else panic("it's there")
    io.open_to_write("notes/shopping.txt").write_at(0, "figs")
    file_details.set_times("notes/shopping.txt", before.modified, before.accessed)
    io.rename("notes/work", "notes/home")
    io.remove("notes/old.txt")

    if each(false, true) { _ = start_watcher() }
    expect paths_with("figs") == "shopping.txt" and paths_with("eggs") == ""
    expect paths_with("milk") == "shopping.txt home/plan.md"
  })
}

test "a note that's moved during a search is found under one name" {
  with_notes(() => {
    if each(true, false) { _ = start_watcher() }
    io.save("notes/work/new.txt", "green tea")
    result = find_during("tea", () => move("work", "home"))
    expect result.stdout is "work/new.txt\n  1: green tea\n" | "home/new.txt\n  1: green tea\n"
    expect result.exit_code == 0
  })
}

const held_open = "notesearch: skipped a: a program is writing it, and hasn't closed it\n"

test "a note that's left half overwritten is named, and not mixed" {
  with_notes(() => {
    write_file("notes/a", "green tea")
    _ = start_watcher()
    file = io.open_to_write("notes/a")
    file.write_at(0, "black")
    expect find("black tea") == CommandResult { exit_code: 2, stderr: held_open }

    file.write_at(6, "ink")
    file.close()
    expect paths_with("'black ink'") == "a" and paths_with("tea") == ""
  })
}

test "people who save and search at the same time each find their own sentence" {
  with_notes(() => {
    _ = start_watcher()
    simulate(
      only: [],
      () => tasks.each_index(
        3,
        person => for round in 0..2 {
          write_file("notes/{person}.txt", "person {person} round {round}")
          expect paths_with("'person {person} round {round}'") == "{person}.txt"
        },
      ),
    )
  })
}

test "whatever fails while the watcher runs, later searches are right" {
  with_notes(() => {
    stop(start_watcher())
    io.save("notes/shopping.txt", "rye bread")
    io.sync_tree("notes")
    simulate(() => {
      process = start_watcher()
      _ = find("bread")
      process.signal(:term)
      _ = process.wait_for_exit(1m)
    })

    if each(false, true) { _ = start_watcher() }
    expect paths_with("bread") == "shopping.txt" and paths_with("milk") == "work/plan.md"
  })
}

test "a search doesn't match one word from before an edit and one from after it" {
  with_notes(() => {
    write_file("notes/a", "green tea")
    _ = start_watcher()
    result = find_during("green tea", () => write_file("notes/a", "green ink"))
    expect result == CommandResult { stdout: "a\n  1: green tea\n" }
      or result == CommandResult { exit_code: 1 }
  })
}

test "a search gives up on a note that never stops changing, and names it" {
  with_notes(() => {
    sim.set_max_delay(0ms)
    write_file("notes/a", "eggs")
    result = tasks.cancel_when(
      () => find("eggs"),
      () => while tasks.sleep(5ms) is :woke { write_file("notes/a", "eggs") },
    )
    expect result == CommandResult {
      exit_code: 2,
      stdout: "shopping.txt\n  1: eggs\n",
      stderr: "notesearch: skipped a: it keeps changing\n",
    }
  })
}

test "an edit that no event reports is found within a minute" {
  with_notes(() => {
    _ = start_watcher()
    main_host().edit_disk(disk => { disk.files["notes/unreported"] = copy "green tea".bytes })
    expect paths_with("tea") == ""
    wait(1m)
    expect paths_with("tea") == "unreported"
  })
}

test "a watcher doesn't answer for a folder that its path no longer leads to" {
  with_notes(() => {
    write_file("other/a", "green tea")
    file_details.make_symlink("notes", "link")
    process = start_command("watch link")
    wait(5s)
    io.remove("link")
    file_details.make_symlink("other", "link")
    expect paths_with("eggs") == "shopping.txt"
    expect process.wait_for_exit(1s) == 2
  })
}

// Saves two more lines in a, and at once starts to overwrite it with a version that begins as the
// old one did. Returns the file, still open, with one line from each.
fn save_and_half_overwrite(start: Str) -> io.File {
  io.open_to_write("notes/a").add("eeee\neeee\n")
  file = io.open_to_write("notes/a")
  file.write_at(0, "{start}ffff\n")
  file
}

type Watching = throughout | stopped | restarted

test "an open note doesn't pass for grown if it was saved after it was indexed" {
  with_notes(() => {
    start = each("head\n", "")
    watching = each(Watching.all)
    write_file("notes/a", start)
    process = start_watcher()
    if watching is not :throughout { stop(process) }
    file = save_and_half_overwrite(start)
    if watching is :restarted { _ = start_watcher() }

    // The second search comes after the watcher has had time to index it.
    for _ in 0..2 {
      expect find("eeee ffff") == CommandResult { exit_code: 2, stderr: held_open }
      wait(2m)
    }

    file.write_at(start.size + 5, "ffff\n")
    file.close()
    expect paths_with("'ffff ffff'") == "a" and paths_with("eeee") == ""
  })
}

test "a log that stays open is searched as it grows, whatever the watcher is doing" {
  with_notes(() => {
    is_new = each(false, true)
    if not is_new { write_file("notes/log", "start\n") }
    _ = start_watcher()
    log = io.open_to_write("notes/log")
    for number, pause in [0s, 0s, 100ms, 1s, 0s, 2m, 0s] {
      log.add("entry {number}\n")
      wait(pause)
      expect paths_with("'entry {number}'") == "log"
    }

    wait(5s)
    expect status() == "watching 3 files, 0 waiting to be indexed\n"
    log.close()
  })
}

test "a log that's never quiet is searched too" {
  with_notes(() => {
    sim.set_max_delay(0ms)
    _ = start_watcher()
    log = io.open_to_write("notes/log")
    log.add("started\n")
    found = tasks.cancel_when(
      () => {
        wait(1s)
        paths_with("started")
      },
      () => while tasks.sleep(5ms) is :woke {
        log.add("more\n") catch _ {}
      },
    )
    expect found == "log"
  })
}

test "an open note that hasn't changed is searched after it's moved, with a watcher or without" {
  with_notes(() => {
    process = start_watcher()
    file = io.open_to_write("notes/shopping.txt")
    if each(false, true) { stop(process) }
    io.rename("notes/shopping.txt", "notes/list.txt")
    expect paths_with("eggs") == "list.txt"
    file.close()
  })
}

test "notes rank the same whether they're indexed, waiting or read with no watcher" {
  with_notes(() => {
    // While these are there, "oat" is the commoner word.
    for name in ["c", "d", "e"] { write_file("notes/{name}", "oat") }
    write_file("notes/a", "oat tea tea")
    write_file("notes/b", "oat oat tea")
    process = start_watcher()
    expect paths_with("oat tea") == "a b"

    for name in ["c", "d", "e"] { io.save("notes/{name}", "tea") }
    if each(false, true) { wait(5s) }
    if each(false, true) { stop(process) }
    expect paths_with("oat tea") == "b a" and paths_with("oat tea -n 1") == "b"
  })
}

// Each file and folder's name, mode and times, and each file's contents.
fn describe_notes() -> List<Text> {
  io.walk("notes", _ => true).map(entry => {
    metadata = file_details.metadata(entry.path, false) else panic("it was just listed")
    contents = if metadata.kind is :file { io.read_text(entry.path) } else { "" }
    "{entry.name} {metadata.mode} {metadata.modified.moment()} {metadata.changed.moment()} {contents}"
  })
}

test "no command changes anything in the notes folder" {
  with_notes(() => {
    before = describe_notes()
    wait(1s)
    expect paths_with("eggs") == "shopping.txt"
    process = start_watcher()
    expect paths_with("eggs") == "shopping.txt" and status().starts_with("watching")
    wait(6m)
    stop(process)
    expect describe_notes() == before
  })
}

test "a half-overwritten note isn't indexed because its folder was moved as it was read" {
  with_notes(() => {
    write_file("notes/work/a", "green tea")
    file = io.open_to_write("notes/work/a")
    file.write_at(0, "black")
    wait(5s)
    _ = pause_for(150, start_watcher, () => move("work", "home"))
    result = find("black tea")
    expect result.stdout == "" and result.exit_code == 2
    file.close()
  })
}

// Ways for work/a to stop being the name of the file that it was.
type Departure = note_moves | folder_moves | note_is_replaced | folder_is_replaced

fn depart(departure: Departure) {
  match departure {
    :note_moves | :note_is_replaced => move("work/a", "work/b")
    :folder_moves | :folder_is_replaced => move("work", "home")
  }

  if departure is :note_is_replaced | :folder_is_replaced { write_file("notes/work/a", "ink") }
}

test "however a half-overwritten note loses its name as it's read, its versions aren't mixed" {
  set_time_limit(120s)
  with_notes(() => {
    write_file("notes/work/a", "green tea")
    is_watched = each(false, true)
    if not is_watched { stop(start_watcher()) }
    file = io.open_to_write("notes/work/a")
    if is_watched { file.write_at(0, "black") }
    wait(5s)

    departure = each(Departure.all)
    delay = each(0s, 2s)
    result = pause_for(
      if is_watched { 150 } else { 120 },
      () => {
        if is_watched { _ = start_watcher() }
        find("tea")
      },
      () => {
        if not is_watched {
          file.write_at(0, "black") catch e { panic("{e}") }
        }

        depart(departure)
        wait(delay)
      },
    )
    expect not result.stdout.contains("black tea")
    file.close()
  })
}

// Linux then doesn't say whether the note is open.
fn give_to_another_user(path: Path) {
  file_details.chmod(path, 0o666)
  main_host().edit_disk(disk => { disk.user = 1000 })
}

fn time_since_change(path: Path) -> Duration {
  metadata = file_details.metadata(path, false) else panic("it's there")
  Clock.now() - metadata.changed.moment()
}

test "another user's note needs its quiet second, however long a read is held up" {
  with_notes(() => {
    write_file("notes/a", "green tea")
    give_to_another_user("notes/a")
    wait(5s)
    result = find_during("tea", () => {
      wait(3s)
      io.open_to_write("notes/a").write_at(0, "black") catch e { panic("{e}") }
    })

    expect not result.stdout.contains("black") or time_since_change("notes/a") >= 1s
  })
}

// Each moves the only note that has tea, which starts as work/a.
type Shuffle = depart(Departure) | to_top | to_other_folder | swap

fn shuffle(how: Shuffle) {
  match how {
    :depart(departure) => depart(departure)
    :to_top => move("work/a", "a")
    :to_other_folder => move("work/a", "zoo/a")
    :swap => {
      move("work/a", "work/.a")
      move("shopping.txt", "work/a")
      move("work/.a", "shopping.txt")
    }
  }
}

type Help = no_index | saved_index | watcher | watcher_without_watches

fn get_help(help: Help) {
  match help {
    :no_index => wait(5s)
    :saved_index => stop(start_watcher())
    :watcher => _ = start_watcher()
    :watcher_without_watches => {
      main_host().edit_disk(disk => { disk.max_watches = 1 })
      _ = start_watcher()
    }
  }
}

test "however a note is moved during a search, it's found once" {
  set_time_limit(120s)
  with_notes(() => {
    write_file("notes/work/a", "green tea")
    write_file("notes/zoo/b", "bears")
    get_help(each(Help.all))

    others: List<Shuffle> = [:to_top, :to_other_folder, :swap]
    how = each(Departure.all.map(departure => Shuffle.depart(departure)) + others)
    result = pause_for(170, () => find("tea"), () => shuffle(how))
    expect result.exit_code == 0 and result.stdout.count("green tea") == 1
  })
}

fn time_of(work: fn()) -> Duration {
  started = Clock.monotonic()
  work()
  Clock.monotonic() - started
}

test "a search's 3 seconds for saves count all of the time that it waits" {
  with_notes(() => {
    sim.set_max_delay(0ms)
    write_file("notes/a", "eggs")
    time = tasks.cancel_when(
      () => time_of(() => expect find("eggs").stderr.contains("skipped a: it keeps changing")),
      () => while tasks.sleep(5ms) is :woke {
        write_file("notes/a", "eggs")
        write_file("notes/work/{Clock.now().ms()}", "")
      },
    )
    expect 3s <= time < 4s
  })
}

test "a note that Notepad saved as UTF-16 is found" {
  with_notes(() => {
    write_file("notes/win.txt", utf16("Oat milk\r\n"))
    if each(false, true) { _ = start_watcher() }
    expect find("'oat milk'")
      == CommandResult { stdout: "win.txt\n  1: Oat milk\nshopping.txt\n  2: Oat milk\n" }
  })
}

type Word = oat | milk | accented | chinese | emoji | line_break
type Words = List<Word> where it.size <= 12

table spelling(word: Word) -> Str {
  :oat        => "Oat "
  :milk       => "milk "
  :accented   => "café "
  :chinese    => "上"  // One of its bytes is a line feed's.
  :emoji      => "🥛"
  :line_break => "\r\n"
}

test "a note has the same words, lines and rank in UTF-16 as in UTF-8" (words: Words) {
  with_notes(() => {
    text = words.map(word => spelling(word)).join("") + "milk"
    write_file("notes/a", text)
    expected = find("milk")
    write_file("notes/a", utf16(text, each(ByteOrder.all)))
    expect find("milk") == expected
    _ = start_watcher()
    expect find("milk") == expected
  })
}

const crashed = "Monday\n\u{0}\u{0}\u{0}\u{0}Tuesday dentist\n"

fn not_text(path: Str) -> Text { "notesearch: skipped {path}: it isn't text\n" }

test "a .md or .txt file that isn't text is named, and the others are still searched" {
  with_notes(() => {
    (path, contents) = each(
      ("crash.md", crashed),
      ("old/LIST.TXT", "E\u{0}g\u{0}g\u{0}s\u{0}"),
      ("zero.txt", "\u{0}"),
    )
    write_file("notes/plan.md", "Call the dentist\n")
    write_file("notes/short.md", "Dentist\n")
    io.make_folders("notes/old")
    io.Folder.open_to_edit("notes").save(path, contents)
    if each(false, true) { _ = start_watcher() }

    (best, stderr) = ("short.md\n  1: Dentist\n", not_text(path))
    expect find("dentist")
      == CommandResult { exit_code: 2, stdout: "{best}plan.md\n  1: Call the dentist\n", stderr }
    expect find("dentist -n 1") == CommandResult { exit_code: 2, stdout: best, stderr }
    expect find("zebra") == CommandResult { exit_code: 2, stderr }
  })
}

test "empty notes, and other files that aren't text, aren't named" {
  with_notes(() => {
    write_file("notes/photo.png", "PNG\u{0}dentist")
    write_file("notes/crash.md.bak", crashed)
    write_file("notes/.crash.md", crashed)
    write_file("notes/.trash/crash.txt", crashed)
    write_file("notes/folder.md/cmd", crashed)
    write_file("notes/empty.md", "")
    write_file("notes/plan.md", "Call the dentist\n")
    if each(false, true) { _ = start_watcher() }
    expect find("dentist") == CommandResult { stdout: "plan.md\n  1: Call the dentist\n" }
  })
}

test "Turkish capitals match their small letters, and other accents still count" {
  with_notes(() => {
    write_file("notes/trip.md", "İstanbul\nISTANBUL\nAnkara\nI\u{307}stanbul\ni\u{307}stanbul\n")
    write_file("notes/a.md", "ILIK SU İÇ\n")
    write_file("notes/b.md", "Ilık su\n")
    write_file("notes/c.md", "su ılık\n")
    write_file("notes/d.md", "sí\nsî\nSİ\nşi\n")
    if each(false, true) { _ = start_watcher() }
    expect find("istanbul") == CommandResult {
      stdout: "trip.md\n  1: İstanbul\n  2: ISTANBUL\n  4: I\u{307}stanbul\n  5: i\u{307}stanbul\n",
    }

    expect find("'ılık su'")
      == CommandResult { stdout: "b.md\n  1: Ilık su\na.md\n  1: ILIK SU İÇ\n" }
    expect find("si") == CommandResult { stdout: "d.md\n  3: Sİ\n" }
  })
}

const first_half = "first half\n"
const second_half = "second half zebra\n"
const zebra_found = CommandResult { stdout: "work/v.md\n  2: second half zebra\n" }

// Does `work`, while the file gets both halves and is closed after `pause`.
fn finish_during<T>(take file: io.File, pause: Duration, work: concurrent fn() -> T) -> T {
  var open: io.File? = file
  (_, result) = tasks.all(() => {
    wait(pause)
    if open.take() is some(last) { last.write_at(0, first_half + second_half) }
  }, work)

  result
}

test "a search in the middle of a Vim save finds what both versions have" {
  with_notes(() => {
    sim.set_max_delay(0ms)
    write_file("notes/work/v.md", first_half + second_half)
    _ = start_watcher()
    move("work/v.md", "work/v.md~")
    file = io.open_to_write("notes/work/v.md")
    file.add(first_half)
    expect finish_during(file, 300ms, () => find("zebra")) == zebra_found
  })
}

// Ways for a new file to get the name work/v.md.
type Rewrite = vim | git | first_save | in_new_folder

// Returns the new file, open and empty.
fn start_rewrite(how: Rewrite) -> io.File {
  match how {
    :vim => move("work/v.md", "work/v.md~")
    :git => io.remove("notes/work/v.md")
    :first_save => {
      io.remove("notes/work/v.md")
      wait(5s)
    }
    :in_new_folder => {
      io.remove_tree("notes/work")
      io.make_folders("notes/work")
    }
  }

  io.open_to_write("notes/work/v.md", durable: false)
}

test "a new file that's closed within a second is never searched half written" {
  set_time_limit(120s)
  with_notes(() => {
    sim.set_max_delay(0ms)
    write_file("notes/work/v.md", first_half + second_half)
    get_help(each(Help.all))
    file = start_rewrite(each(Rewrite.all))
    file.add(each("", first_half))

    // The watcher may have tried to index it by then. Two people search at once.
    (searched, closed) = each((0ms, 10ms), (0ms, 990ms), (500ms, 990ms), (985ms, 990ms))
    (results, time) = finish_during(file, closed, () => {
      started = Clock.monotonic()
      wait(searched)
      (tasks.all(() => find("zebra"), () => find("zebra")), Clock.monotonic() - started)
    })

    expect results == (zebra_found, zebra_found) and time < closed + 200ms
  })
}

test "whichever step a search is at as a new file's second ends, it has all of one that was closed" {
  set_time_limit(120s)
  with_notes(() => {
    sim.set_max_delay(0ms)
    _ = start_watcher()
    file = io.open_to_write("notes/work/v.md", durable: false)
    file.add(each("", first_half))
    wait(985ms)
    expect finish_during(file, 10ms, () => find_during("zebra", () => wait(20ms))) == zebra_found
  })
}

test "a new file whose room is set aside first isn't taken for one that isn't text" {
  with_notes(() => {
    sim.set_max_delay(0ms)
    _ = start_watcher()
    name = each("v.md", "v")
    file = io.open_to_write("notes/{name}")
    file.resize(first_half.size)
    wait(500ms)
    expect finish_during(file, 300ms, () => paths_with("zebra")) == name
  })
}

test "a new file that's still open after its first second is a log, and isn't waited for again" {
  with_notes(() => {
    sim.set_max_delay(0ms)
    _ = start_watcher()
    logs = List.filled_by(5, number => io.open_to_write("notes/log{number}"))
    for log in logs { log.add("started\n") }
    if each(false, true) { give_to_another_user("notes/log0") }
    wait(400ms)
    all = "log0 log1 log2 log3 log4"
    expect 550ms <= time_of(() => expect paths_with("started") == all) < 750ms
    expect time_of(() => expect paths_with("started") == all) < 50ms
    for log in take logs { log.close() }
  })
}

test "the wait for a new file is part of a search's 3 seconds" {
  with_notes(() => {
    sim.set_max_delay(0ms)
    _ = start_watcher()
    write_file("notes/a", "eggs")
    log = io.open_to_write("notes/log")
    log.add("eggs")
    time = tasks.cancel_when(
      () => time_of(() => {
        result = find("eggs")
        expect result.stdout.starts_with("log\n")
        expect result.stderr == "notesearch: skipped a: it keeps changing\n"
      }),
      () => while tasks.sleep(5ms) is :woke { write_file("notes/a", "eggs") },
    )
    expect 3s <= time < 3.5s
    log.close()
  })
}

test "new logs that never stop coming hold a search up for 3 seconds, and the last are named" {
  with_notes(() => {
    sim.set_max_delay(0ms)
    _ = start_watcher()
    time = tasks.cancel_when(
      () => {
        wait(500ms)
        time_of(() => {
          result = find("eggs")
          expect result.stdout == "shopping.txt\n  1: eggs\n" and result.exit_code == 2
          expect result.stderr.contains("skipped log7") and not result.stderr.contains("log4")
        })
      },
      () => {
        var logs = List<io.File>()
        while tasks.sleep(400ms) is :woke {
          logs.push(io.open_to_write("notes/log{logs.size}") catch _ { break })
        }
      },
    )
    expect 3s <= time < 3.5s
  })
}

test "a search doesn't ask a watcher that an earlier build started" {
  with_notes(() => {
    // This one stands in for it: it has an old socket's name, and knows nothing of win.txt.
    _ = start_watcher()
    main_host().edit_disk(disk => { disk.files["notes/win.txt"] = utf16("green tea") })
    socket = io.walk("/home/ann", _ => true).first_where(entry => entry.name.contains("/sock"))
      else panic("the watcher is listening")
    (folder, _) = socket.name.cut_last('/')
    old_name = each("socket", "sock.5", "sock.6", "sock.7")
    io.Folder.open_to_edit("/home/ann").rename(socket.name, "{folder}/{old_name}")
    expect paths_with("tea") == "win.txt"
  })
}

// Searches a folder that has only these notes: directly, from an index, and while they wait for
// one.
fn check_search(terms: Str, notes: [(Str, Str)], expected: CommandResult) {
  scenarios.run(main, autostart: false, settings: ["HOME=/home/ann"], () => {
    (help, is_waiting) = each(
      (Help.no_index, false),
      (Help.saved_index, false),
      (Help.watcher, false),
      (Help.watcher, true),
    )
    io.make_folders("notes")
    if is_waiting { get_help(help) }
    for (path, text) in notes {
      top = io.Folder.open_to_edit("notes")
      if path.cut_last('/') is (folder, some(_)) { top.make_folders(folder) }
      top.save(path, text)
    }

    if not is_waiting { get_help(help) }
    expect find(terms) == expected
  })
}

test "any word of a phrase may be a beginning" {
  check_search(
    "'renew* pass*'",
    [
      ("a.md", "We renewed\npassports today\nPass the salt\n"),
      ("b.md", "Renew passport\n"),
      ("c.md", "Renew the passport\nPassport renewal\n"),
    ],
    CommandResult {
      stdout: "b.md\n  1: Renew passport\na.md\n  1: We renewed\n  2: passports today\n",
    },
  )
}

const stray_star = CommandResult { exit_code: 2, stderr: "notesearch: a * can only end a word\n" }

test "a * that doesn't end a word is an error" {
  with_notes(() => expect find("milk {each("'*ing'", "'col*r'", "'budg**'")}") == stray_star)
}

test "beginnings are compared as whole words are" {
  check_search(
    "'budg*' 'cafe*|ist*'",
    [
      ("a.md", "Budgeting\nrebudget\nbudg\nbud\ncafé\ncafe\u{301}s\nCafeteria\nİstanbul\n"),
      ("b.md", "Budget for the café\n"),
    ],
    CommandResult { stdout: "a.md\n  1: Budgeting\n  3: budg\n  7: Cafeteria\n  8: İstanbul\n" },
  )
}

test "alternatives that start together count once, and all show their lines" {
  check_search(
    "'oat | oat milk|o*'",
    [("a.md", "Oat\nmilk\nmilk\n"), ("b.md", "Olives\nrice\nonions\n"), ("c.md", "Goat milk\n")],
    CommandResult { stdout: "b.md\n  1: Olives\n  3: onions\na.md\n  1: Oat\n  2: milk\n" },
  )
}

test "terms with the same alternatives count once" {
  check_search(
    "'car|bike' 'oil|wax' 'WAX|oil'",
    [
      ("a.md", "car oil oil\n"),
      ("b.md", "car bike oil\n"),
      ("c.md", "car bike\n"),
      ("d.md", "oil\n"),
      ("e.md", "oil\n"),
    ],
    CommandResult { stdout: "b.md\n  1: car bike oil\na.md\n  1: car oil oil\n" },
  )
}

const no_word = CommandResult {
  exit_code: 2,
  stderr: "notesearch: each term needs a letter or a digit\n",
}

test "each alternative needs a word" { check_search("'tea|'", [("a.md", "tea|\n")], no_word) }

test "-n counts the notes that --not leaves, and one that can't be searched is still named" {
  check_search(
    "'invoice*' --not 'paid in full|cancel*' -n 1 --not draft",
    [
      ("a.md", "Invoice\nCancelled\n"),
      ("b.md", "Draft invoices\n"),
      ("c.md", "Invoice paid\nin full\n"),
      ("d.md", "Invoice 12\nPaid in part only\n"),
      ("e.md", "Invoices to send out before the month ends\n"),
      ("crash.md", "draft\u{0}"),
    ],
    CommandResult { exit_code: 2, stdout: "d.md\n  1: Invoice 12\n", stderr: not_text("crash.md") },
  )
}

test "notes that are left out still count toward rarity" {
  check_search(
    "tea milk --not old",
    [
      ("a.md", "tea tea milk\n"),
      ("b.md", "tea milk milk\n"),
      ("c.md", "old tea\n"),
      ("d.md", "tea milk\nold\n"),
    ],
    CommandResult { stdout: "b.md\n  1: tea milk milk\na.md\n  1: tea tea milk\n" },
  )
}

test "--not has a term's errors, and doesn't stand in for an ordinary term" {
  with_notes(() => {
    write_file("notes/a.md", "Paint the door\n")
    expect find("paint --not 'col*r'") == stray_star
    expect find("'col*r' --not 'tea|'") == no_word and find("paint --not=") == no_word
    result = find(each("--not paint", "paint --not"))
    expect result.exit_code == 2 and result.stdout == ""
  })
}

test "--not may stand wherever -n may, and nothing is found if it leaves nothing" {
  with_notes(() => {
    arguments = each("--not soy notes milk", "notes --not soy milk", "notes milk --not=-soy milk")
    expect run_command("search {arguments}")
      == CommandResult { stdout: "shopping.txt\n  2: Oat milk\n  3: more milk\n" }
    expect find("milk --not oat") == CommandResult { exit_code: 1 }
  })
}

test "--not goes by the version that was saved a moment ago" {
  with_notes(() => {
    write_file("notes/a", "tea done")
    write_file("notes/b", "tea")
    get_help(each(Help.all))
    expect paths_with("tea --not done") == "b"
    io.save("notes/a", "tea")
    io.save("notes/b", "tea done")
    expect paths_with("tea --not done -n 1") == "a"
  })
}

test "wanted and unwanted terms are judged on one version, whenever a note is saved" {
  set_time_limit(120s)
  with_notes(() => {
    (before, after) = each(("tea done", "ink"), ("ink", "tea done"), ("tea", "tea done"))
    write_file("notes/a", before)
    get_help(each(Help.no_index, Help.watcher))
    result = find_during("'te*' --not done", () => write_file("notes/a", after))
    expect result == CommandResult { exit_code: 1 }
      or (before == "tea" and result == CommandResult { stdout: "a\n  1: tea\n" })
  })
}

test "the help shows beginnings, alternatives and --not, with their quotes" {
  with_notes(() => {
    help = run_command(each("--help", "search --help")).stdout
    for example in ["'budg*'", "'oat milk|soy*'", "--not 'paid in full|cancel*'"] {
      expect help.contains(example)
    }
  })
}

test "a name is searched without its ending" {
  check_search(
    "'md|org|05|smith'",
    [
      ("plan.MD", "Paint\n"),
      ("todo.org", "Paint\n"),
      ("2026.01.05", "Snow\n"),
      ("Dr. Smith", "Tuesday\n"),
      ("org.chart.md", "Boxes\n"),
    ],
    CommandResult { stdout: "2026.01.05\nDr. Smith\norg.chart.md\n" },
  )
}

test "one term may be in the name and another in the text, but a phrase can't be in both" {
  check_search(
    "'oat milk' price",
    [
      ("oat_milk.md", "Brands\nPrice per litre\n"),
      ("oat.md", "Milk price\n"),
      ("milk.md", "Price of oat\n"),
      ("oat-milk-brands.md", "None yet\n"),
    ],
    CommandResult { stdout: "oat_milk.md\n  2: Price per litre\n" },
  )
}

test "names are compared as text is, even if no note has a word in it" {
  check_search(
    "'ist* café'",
    [("İstanbul cafe\u{301}.md", ""), ("istanbul cafe.md", ""), ("ISTHMUS-CAFÉ.txt", "---\n")],
    CommandResult { stdout: "ISTHMUS-CAFÉ.txt\nİstanbul cafe\u{301}.md\n" },
  )
}

test "a file that isn't text isn't found by its name" {
  check_search(
    "tax",
    [("tax.png", "PNG\u{0}"), ("tax-2025.md", "Paid\u{0}\n"), ("tax-2026.md", "Paid\n")],
    CommandResult { exit_code: 2, stdout: "tax-2026.md\n", stderr: not_text("tax-2025.md") },
  )
}

test "a note that can't be searched is skipped, whether its name is wanted or unwanted" {
  with_notes(() => {
    write_file("notes/a", "green tea")
    get_help(each(Help.all))
    file = io.open_to_write("notes/a")
    file.write_at(0, "black")
    for terms in ["a", "tea --not a"] {
      expect find(terms) == CommandResult { exit_code: 2, stderr: held_open }
    }

    file.close()
    expect find("a") == CommandResult { stdout: "a\n" }
  })
}

test "a note that was renamed a moment ago is found by its new name only" {
  with_notes(() => {
    get_help(each(Help.all))
    expect paths_with("plan") == "work/plan.md" and paths_with("shopping") == "shopping.txt"
    move("work/plan.md", "work/draft.md")
    for _ in 0..2 {
      expect paths_with("draft") == "work/draft.md" and paths_with("plan") == ""
      expect paths_with("milk --not draft") == "shopping.txt"
      wait(5s)
    }
  })
}

test "a note that's renamed during a search for its name is found once" {
  set_time_limit(120s)
  with_notes(() => {
    write_file("notes/work/tax.md", "")
    get_help(each(Help.no_index, Help.watcher))
    result = find_during("tax", () => move("work/tax.md", "tax-2026.md"))
    expect result.exit_code == 0 and result.stdout is "work/tax.md\n" | "tax-2026.md\n"
  })
}

test "--not goes by a note's name too, but not by its folder's" {
  check_search(
    "plan --not 'draft*'",
    [
      ("plan-draft.md", "The plan\n"),
      ("Drafts.md", "A plan\n"),
      ("plan-b.md", "Still a draft\n"),
      ("drafts/plan.md", "Paint the door\n"),
      ("week.md", "No plan yet\n"),
    ],
    CommandResult { stdout: "drafts/plan.md\nweek.md\n  1: No plan yet\n" },
  )
}

test "notes with the term in their names come first, and are the path alone if no line has it" {
  check_search(
    "tax",
    [
      ("work/tax-2026.md", "Paid 400 in March\n"),
      ("Tax.TXT", ""),
      ("tax-return.md", "Forms\nSend the tax forms\n"),
      ("diary.md", "Tax, tax, tax\n"),
      ("tax/receipts.md", "Petrol\n"),
      ("taxi.md", "Call at six\n"),
    ],
    CommandResult {
      stdout: "tax-return.md\n  2: Send the tax forms\nTax.TXT\nwork/tax-2026.md\n"
        + "diary.md\n  1: Tax, tax, tax\n",
    },
  )
}

test "more terms in a name come first, each counts once, and -n counts a path alone" {
  check_search(
    "tea milk TEA -n 3",
    [
      ("with-milk-tea.md", "Warm the pot\n"),
      ("tea-tea.md", "milk one two\n"),
      ("milk.md", "tea tea two\n"),
      ("a.md", "tea milk\n"),
    ],
    CommandResult {
      stdout: "with-milk-tea.md\nmilk.md\n  1: tea tea two\ntea-tea.md\n  1: milk one two\n",
    },
  )
}

test "the help says that names are searched" {
  with_notes(() => {
    expect run_command(each("--help", "search --help")).stdout.contains("in their name")
  })
}

test "a listed ending with a number straight after it is a backup" {
  backups: List<Str> = ["plan.md.bak1", "plan.TMP12", "plan.md.save.2", "work.orig2/a.md"]
  notes: List<Str> = ["bak1", "plan.bak1.md", "plan.bak1a", "plan.md", "plan.md.old"]
  check_dentist(backups, notes)
}

// Every file says "dentist", and only `notes` are found.
fn check_dentist(backups: [Str], notes: [Str]) {
  check_search("dentist", (backups + notes).map(path => (path, "dentist\n"[..])), CommandResult {
    stdout: notes.map(path => "{path}\n  1: dentist\n").join(""),
  })
}

test "Logseq's old copies are backups" {
  backups: List<Str> = [
    "logseq/bak/pages/plan/2027-01-07.Desktop.md",
    "logseq/version-files/base/pages/plan.md",
    "work/logseq/bak/plan.md",
  ]
  notes: List<Str> = [
    "bak/plan.md",
    "logseq/bak.md",
    "logseq/bakery/plan.md",
    "logseq/pages/bak/plan.md",
    "my-logseq/bak/plan.md",
    "pages/plan.md",
  ]
  check_dentist(backups, notes)
}

test "a backup isn't found by its name, or named as skipped" {
  check_search(
    "tax",
    [
      ("tax.md.bak1", "Paid\n"),
      ("logseq/bak/tax.md", "Paid\n"),
      ("logseq/version-files/crash.md", "tax\u{0}\n"),
      ("plan.md", "Paint the door\n"),
    ],
    CommandResult { exit_code: 1 },
  )
}

test "backups don't count toward rarity" {
  check_search(
    "tea milk",
    [
      ("a.md", "tea tea milk\n"),
      ("b.md", "tea milk milk\n"),
      ("logseq/bak/c.md", "tea\n"),
      ("c.md.bak1", "tea\n"),
    ],
    CommandResult { stdout: "a.md\n  1: tea tea milk\nb.md\n  1: tea milk milk\n" },
  )
}

test "only the path below the searched folder can make a backup" {
  with_notes(() => {
    write_file("notes/logseq/bak/plan.md", "dentist\n")
    write_file("notes/logseq/logseq/bak/plan.md", "dentist\n")
    expect run_command("search notes/logseq dentist")
      == CommandResult { stdout: "bak/plan.md\n  1: dentist\n" }
  })
}

test "each CR ends a line in an old Mac note" {
  check_search("'oat milk' tea", [("mac.txt", "Eggs\rOat\rmilk\r\rTea\r")], CommandResult {
    stdout: "mac.txt\n  2: Oat\n  3: milk\n  5: Tea\n",
  })
}

test "a CR alone ends no line in a note that has an LF" {
  check_search("done", [("copy.txt", "half\rall done\nchecked\r\ndone again\r\n")], CommandResult {
    stdout: "copy.txt\n  1: half\u{fffd}all done\n  3: done again\n",
  })
}

type LineText = blank | tea | milk
type LineTexts = List<LineText> where it.size <= 8

test "a note has the lines that were written, whichever system's line ends they have" (
  lines: LineTexts,
  order: ByteOrder?,
) {
  with_notes(() => {
    line_end = each("\n", "\r\n", "\r")
    text = lines.map(line => if line is :blank { "" } else { line.name }).join(line_end)
      + each("", line_end)
    write_file("notes/a", if order is some(chosen) { utf16(text, chosen) } else { copy text.bytes })

    var expected = if lines.has(:tea) { "a\n" } else { "" }
    for at, line in lines {
      if line is :tea { expected.add("  {at + 1}: tea\n") }
    }

    expect find("tea").stdout == expected
  })
}

// Puts a symbolic link in place of a folder.
fn link_folder(path: Str, target: Path) {
  {
    at = Path.inside("notes", path) else panic("it's a plain path")
    io.remove_tree(at)
    file_details.make_symlink(target, at)
  } catch e {
    panic("{e}")
  }
}

test "a folder's edits are found after a link to it replaced another, as the watcher started" {
  with_notes(() => {
    write_file("notes/journal/a.md", "Monday\n")
    io.make_folders("notes/diary")
    _ = pause_for(200, start_watcher, () => link_folder("diary", "journal"))
    write_file("notes/journal/a.md", "Monday\ndentist\n")
    expect paths_with("dentist") == "journal/a.md"
  })
}

// Once the watcher has settled, saves `word` in every folder, and expects it to be found in each.
fn check_every_folder(word: Str) {
  wait(3s)
  top = io.Folder.open_to_edit("notes")
  folders = top.walk("", _ => true).filter(entry => entry.stat.kind is :folder)
  notes = (folders.map(folder => "{folder.name}/note") + ["note"]).sorted()
  for note in notes { top.save(note, word, durable: false) }
  expect paths_with(word) == notes.join(" ")
}

test "whichever folder becomes a link to another, and whenever, every folder is still watched" {
  set_time_limit(120s)
  with_notes(() => {
    for folder in ["a", "a/in", "b", "b/in"] { write_file("notes/{folder}/note", "Monday") }
    is_running = each(false, true)
    if is_running {
      _ = start_watcher()

      // So they're listed.
      for folder in ["a", "b"] { file_details.chmod("notes/{folder}", 0o700) }
    }

    (path, target): (Str, Path) = each(("a", "b"), ("b", "a"), ("a/in", ".."), ("b/in", "../a"))
    pause_for(
      170,
      () => if is_running { wait(5s) } else { _ = start_watcher() },
      () => link_folder(path, target),
    )

    check_every_folder("dentist")

    // Nor does the link take a watch with it when it goes.
    top = io.Folder.open_to_edit("notes")
    top.remove_tree(path)
    if is_running { top.make_folders(path) }
    check_every_folder("doctor")
  })
}

// Empties a note, sets its size, and writes the first `written` bytes of `text`.
fn start_sized_save(path: Str, text: [u8], written: Int = 0) -> io.File {
  file = io.Folder.open_to_edit("notes").open_to_write(path, durable: false)
  file.resize(0)
  file.resize(text.size)
  file.write_at(0, text[..written])
  file
}

// Searches, while the file gets all of `text` and is closed after 0.3 s.
fn find_in_pause(terms: Str, take file: io.File, text: [u8]) -> CommandResult {
  var open: io.File? = file
  (_, result) = tasks.all(
    () => {
      wait(300ms)
      if open.take() is some(last) { last.write_at(0, text) }
    },
    () => find(terms),
  )

  result
}

const friday = "dentist Friday\n"

test "a save that sets the size first is waited for" {
  with_notes(() => {
    sim.set_max_delay(0ms)
    name = each("plan.org", "plan.md")
    write_file("notes/{name}", "dentist Monday\n")
    get_help(each(Help.saved_index, Help.watcher))
    expect find_in_pause("dentist", start_sized_save(name, friday), friday)
      == CommandResult { stdout: "{name}\n  1: {friday}" }
  })
}

// What happens to plan.org between being indexed and being saved.
type Prelude = nothing | is_renamed | is_replaced | was_empty | was_long

test "however a note's room is set aside and filled, it's found whole or is named" {
  set_time_limit(120s)
  with_notes(() => {
    sim.set_max_delay(0ms)
    prelude = each(Prelude.all)
    filler: Text = if prelude is :was_long { "-".repeat(9000) } else { "" }
    write_file("notes/plan.org", if prelude is :was_empty { "" } else { "dentist{filler}" })
    help = each(Help.saved_index, Help.watcher, Help.watcher_without_watches)
    get_help(help)

    name = if prelude is :is_renamed { "work/week.org" } else { "plan.org" }
    if prelude is :is_renamed { move("plan.org", name) }
    if prelude is :is_replaced { move("plan.org", "plan.org~") }

    text = "dentist{filler}\nFriday dentist\n"
    contents = if each(false, true) { utf16(text) } else { copy text.bytes }
    file = start_sized_save(name, contents, each(0, contents.size - 6))

    // The save may outlast the wait.
    if each(false, true) {
      wait(each(0s, 2m))
      result = find("dentist")
      expect result.exit_code == 2 and result.stdout == ""
      expect result.stderr.starts_with("notesearch: skipped {name}: a program is writing it")
      file.write_at(0, contents)
      file.close()
      expect paths_with("'friday dentist'") == name
    } else {
      expect find_in_pause("dentist", file, contents)
        == CommandResult { stdout: "{name}\n  1: dentist{filler}\n  2: Friday dentist\n" }
    }
  })
}

test "a search finds a note whichever step it's at when a save sets the size" {
  set_time_limit(120s)
  with_notes(() => {
    sim.set_max_delay(0ms)
    write_file("notes/plan.org", "dentist Monday\n")
    get_help(each(Help.saved_index, Help.watcher))
    if each(false, true) { file_details.chmod("notes/plan.org", 0o600) }  // Now it's waiting.
    operation = each(1..=120)
    (result, file) = sim.pause_at_file_operation(
      operation,
      1m,
      () => find("dentist"),
      _ => start_sized_save("plan.org", friday) catch e { panic("{e}") },
    )

    if operation == 120 { expect file is none }  // So no operation was left out.
    expect result.stdout == "plan.org\n  1: dentist Monday\n"
      or result.stderr.starts_with("notesearch: skipped plan.org")
  })
}

// What film.mp4 is before its pictures are written.
type FilmStart = new | picture | empty_and_closed | empty_and_open | header_and_open

test "a film that's being written holds no search up" {
  with_notes(() => {
    sim.set_max_delay(0ms)
    start = each(FilmStart.all)
    if start is :picture { write_file("notes/film.mp4", "\u{0}old") }
    if start is :empty_and_closed { write_file("notes/film.mp4", "") }
    process = start_watcher()
    file = io.open_to_write("notes/film.mp4")
    if start is :header_and_open { file.add("FILM 1\n") }
    if start is not :new { wait(5s) }
    if each(false, true) { stop(process) }

    // Only the zeros alone that follow closed or written text can't be told from a note's save.
    if start is :new | :picture | :empty_and_open { file.resize(each(0, 100)) }
    if file.size() < 100 { file.add("\u{0}\u{0}\u{0} ftyp") }
    wait(1.1s)
    for _ in 0..2 {
      file.add("\u{0}frame")
      expect time_of(() => expect paths_with("eggs") == "shopping.txt") < 100ms
    }

    file.close()
  })
}
