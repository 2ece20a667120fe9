// notesearch watch FOLDER
// notesearch search FOLDER TERM... [--not TERM]...
// notesearch status FOLDER
import cli
import io
import printf
import sockets
import tasks
import ./cache { Cache }
import ./listings
import ./queries { Query }
import ./requests
import ./search { Results, Shortlist }
import ./watcher

// Searches a folder of text notes, as they are right now.
type Command =
  // keep the folder's index up to date, until stopped
  | watch(folder: cli.File)
  // list the notes that have every term, in their name or their text, best first.
  // A term of several words is a phrase.
  // 'budg*' takes any ending, 'oat milk|soy*' takes either alternative, and
  // --not 'paid in full|cancel*' leaves notes out
  | search(folder: cli.File, terms: Terms, SearchOptions)
  // say whether a watcher is running, and how far behind its index is
  | status(folder: cli.File)

data SearchOptions {
  limit: Limit?,         // list only the best N notes
  unwanted: List<Text>,  // leave out the notes that have this term
}

type Terms = List<Text> where it.size > 0
type Limit = Int where it >= 1

Command is cli.Cli
SearchOptions is cli.Cli { limit as "-n --limit N", unwanted as "--not TERM" }

// The exit codes are grep's.
const nothing_found: u8 = 1
const trouble: u8 = 2

// A note or its name may have characters that a terminal would act on.
fn printable(text: Str) -> Text {
  printf.replace_control_chars(text.trim_prefix("\u{feff}").replace("\t", " "))
}

fn show(results: Results) -> u8 {
  // A search that skipped a note never passes for a complete one.
  claim result == if results.skipped.size > 0 { 2 } else if results.hits.size == 0 { 1 } else { 0 }
  claim io.print_error.calls.size == results.skipped.size

  for hit in results.hits {
    Console.print(printable(hit.path))
    for line in hit.lines { Console.print("  {line.number}: {printable(line.text)}") }
  }

  for skipped in results.skipped {
    path = if skipped.path.is_empty() { "." } else { printable(skipped.path) }
    io.print_error("notesearch: skipped {path}: {skipped.reason}")
  }

  if not results.skipped.is_empty() { return trouble }
  if results.hits.is_empty() { nothing_found } else { 0 }
}

// Catches up as a watcher does when it starts, but only in memory.
fn shortlist_without_watcher(top: io.Folder, store: Cache, query: Query) -> Shortlist {
  var saved = store.load()
  listing = listings.list_all(top)
  _ = saved.reconcile(Set.of([""]), listing.notes)
  saved.shortlist(query, listing.skipped)
}

fn run_search(folder: Path, terms: [Text], options: SearchOptions) -> u8 {
  query = queries.parse(terms, options.unwanted) catch mistake {
    return io.report(trouble, "notesearch: {mistake.message}")
  }

  top = io.Folder.open_to_read(folder)
  store = Cache.of(folder)
  show(search.run(top, query, options.limit, () => {
    requests.shortlist(store, query) else shortlist_without_watcher(top, store, query)
  }))
}

fn run_status(folder: Path) -> u8 {
  status = requests.status(Cache.of(folder)) else {
    Console.print("no watcher answers for this folder")
    return nothing_found
  }

  Console.print(
    "watching {status.note_count.with_noun("file", "files")}, {status.waiting_count} waiting to be indexed"
  )
  0
}

fn run_watcher(folder: Path) {
  // The grace period is for saving the index.
  (_, received) = sockets.until_signal([:int, :term, :hup], 30s, () => {
    // A stop can cut the start short, which isn't a failure.
    watcher.run(folder) catch e {
      if not tasks.is_canceled() { fail e }
    }
  })

  if received is some(signal) { Signals.exit_with_signal(signal) }
}

fn run(command: Command) -> u8 {
  match command {
    :watch(folder) => {
      run_watcher(folder.path())
      0
    }
    :search(folder, terms, options) => run_search(folder.path(), terms, options)
    :status(folder) => run_status(folder.path())
  }
}

fn main() -> u8 {
  command = cli.read<Command>("notesearch") catch e { return cli.report(e) }
  run(command) catch e { io.report(trouble, "notesearch: {e}") }
}
