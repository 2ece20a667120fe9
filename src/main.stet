// notesearch watch FOLDER
// notesearch search FOLDER TERM...
import cli
import io
import printf
import sockets
import ./cache { Cache }
import ./listings
import ./queries
import ./search { Results }
import ./watcher

// Searches a folder of text notes, as they are right now.
type Command =
  // keep the folder's index up to date, until stopped
  | watch(folder: cli.File)
  // list the notes that have every term, best first. A term of several words is a phrase
  | search(folder: cli.File, terms: Terms, SearchOptions)

data SearchOptions {
  limit: Limit?,  // list only the best N notes
}

type Terms = List<Text> where it.size > 0
type Limit = Int where it >= 1

Command is cli.Cli
SearchOptions is cli.Cli { limit as "-n --limit N" }

// The exit codes are grep's.
const no_match: u8 = 1
const trouble: u8 = 2

// A note or its name may have characters that a terminal would act on.
fn printable(text: Str) -> Text {
  printf.replace_control_chars(text.trim_prefix("\u{feff}").replace("\t", " "))
}

fn show(results: Results) -> u8 {
  for hit in results.hits {
    Console.print(printable(hit.path))
    for line in hit.lines { Console.print("  {line.number}: {printable(line.text)}") }
  }

  for skipped in results.skipped {
    path = if skipped.path.is_empty() { "." } else { printable(skipped.path) }
    io.print_error("notesearch: skipped {path}: {skipped.reason}")
  }

  if not results.skipped.is_empty() { return trouble }
  if results.hits.is_empty() { no_match } else { 0 }
}

fn run_search(folder: Path, terms: [Text], limit: Limit?) -> u8 {
  query = queries.parse(terms)
    else return io.report(trouble, "notesearch: each term needs a letter or a digit")

  top = io.Folder.open_to_read(folder)
  store = Cache.of(folder)
  show(search.run(top, query, limit, () => {
    var saved = store.load()
    listing = listings.list_all(top)
    _ = saved.reconcile(Set.of([""]), listing.notes)
    saved.shortlist(query, listing.skipped)
  }))
}

fn run_watcher(folder: Path) {
  // The grace period is for saving the index.
  (_, received) = sockets.until_signal([:int, :term, :hup], 30s, () => watcher.run(folder))
  if received is some(signal) { Signals.exit_with_signal(signal) }
}

fn run(command: Command) -> u8 {
  match command {
    :watch(folder) => {
      run_watcher(folder.path())
      0
    }
    :search(folder, terms, options) => run_search(folder.path(), terms, options.limit)
  }
}

fn main() -> u8 {
  command = cli.read<Command>("notesearch") catch e { return cli.report(e) }
  run(command) catch e { io.report(trouble, "notesearch: {e}") }
}
