// Which files may be notes, going by their names, and what part of a name is searched. A path here
// is relative to the notes folder, which is itself "".
import ./words { Word }

// The path of a file that may be a note. The index and the results have no other kind.
pub type NotePath = Text where is_searched(it)

const backup_endings: List<Text> = [
  ".autosave", ".backup", ".bak", ".bck", ".bkp", ".crswap", ".hup", ".kate-swp", ".orig", ".save",
  ".swap", ".tmp", ".vsctmp", "___jb_bak___", "___jb_old___", "___jb_tmp___", "deadjoe",
]

// README.md's list of endings, for a name in lowercase. It's kept apart from the code's own list,
// so that a slip in either one shows.
spec fn has_listed_ending(name: [u8]) -> Bool {
  (name.size >= 4
      and name[..name.size - 1].ends_with(".sw")
      and name[name.size - 1] is 'a'..='p' | 'x')
    or name.ends_with(".swpx")
    or name.ends_with(".swap")
    or name.ends_with(".kate-swp")
    or name.ends_with(".crswap")
    or name.ends_with(".bak")
    or name.ends_with(".bck")
    or name.ends_with(".bkp")
    or name.ends_with(".backup")
    or name.ends_with(".orig")
    or name.ends_with(".save")
    or name.ends_with(".autosave")
    or name.ends_with(".hup")
    or name.ends_with(".tmp")
    or name.ends_with(".vsctmp")
    or name.ends_with("deadjoe")
    or name.ends_with("___jb_tmp___")
    or name.ends_with("___jb_old___")
    or name.ends_with("___jb_bak___")
}

// Whether all of the name from `start` on is a number, with or without a dot before it.
spec fn is_numbered_at(name: [u8], start: Int) -> Bool {
  0 <= start < name.size
    and ('0' <= name[start] <= '9' or (name[start] == '.' and start < name.size - 1))
    and every at in start + 1..name.size { '0' <= name[at] <= '9' }
}

// The names that README.md says are left out.
spec fn is_listed(name: [u8]) -> Bool {
  name.size == 0
    or name.starts_with(".")
    or name.ends_with("~")
    or (name.starts_with("#") and name.ends_with("#"))
    or has_listed_ending(name.lower_ascii())
    or any start in 0..name.size {
      is_numbered_at(name, start) and has_listed_ending(name[..start].lower_ascii())
    }
}

// The places where README.md says that Logseq keeps its old copies.
spec fn is_in_logseq_backups(path: [u8]) -> Bool {
  parts = path.parts('/')
  any at in 1..parts.size {
    parts[at - 1] == "logseq".bytes
      and (parts[at] == "bak".bytes or parts[at] == "version-files".bytes)
  }
}

// Vim counts down from .swp to .swa, and tries a folder out with .swx and .swpx.
fn is_vim_swap(name: Str) -> Bool {
  claim result
    == (name.ends_with(".swpx")
      or (name.size >= 4
        and name.bytes[..name.size - 1].ends_with(".sw")
        and name[name.size - 1] is 'a'..='p' | 'x'))

  (_, some(extension)) = name.cut_last('.') else return false
  extension.bytes is ['s', 'w', 'a'..='p' | 'x'] or extension == "swpx"
}

fn has_backup_ending(lower: Str) -> Bool {
  claim result == has_listed_ending(lower)

  is_vim_swap(lower) or backup_endings.any(ending => lower.ends_with(ending))
}

const digits = ascii_set("0123456789")

// Nano and some others number their copies, as in plan.txt.save.2 or plan.md.bak1.
fn without_copy_number(name: Str) -> Str {
  claim every start in 1..name.size {
    if is_numbered_at(name, start) and name[start - 1] is not '0'..='9' | '.' {
      result == name.bytes[..start]
    }
  }

  claim result == name or is_numbered_at(name, result.size)

  stem = name.trim_end_chars(digits)
  if stem.size == name.size { name } else { stem.trim_suffix(".") }
}

// Hidden names cover most editors' working files, and folders such as .git and .trash.
fn is_left_out(name: Str) -> Bool {
  claim result == is_listed(name)

  // The files that Vim and Emacs make by default.
  claim if name.starts_with(".") or name.ends_with("~") { result }
  claim if name.starts_with("#") and name.ends_with("#") { result }

  if name.is_empty() or name.starts_with(".") or name.ends_with("~") { return true }
  if name.starts_with("#") and name.ends_with("#") { return true }

  has_backup_ending(without_copy_number(name).lower_ascii())
}

fn has_logseq_backup(path: Str) -> Bool {
  claim result == is_in_logseq_backups(path)

  var is_in_logseq = false
  for name in path.split('/') {
    if is_in_logseq and name is "bak" | "version-files" { return true }
    is_in_logseq = name == "logseq"
  }

  false
}

proof fn hidden_part(path: [u8]) {
  claim if path.contains("/.") {
    any name in path.parts('/') { name.starts_with(".") }
  }
}

// A folder that's left out takes everything below it along.
pub fn is_searched(path: Str) -> Bool {
  claim result
    == (not is_in_logseq_backups(path) and every name in path.split('/') { not is_listed(name) })
  claim if result {
    not path.ends_with("~") and not path.starts_with(".") and not path.contains("/.")
  }

  // Without this, the proof takes a long search.
  proof hidden_part(path)
  path.split('/').all(name => not is_left_out(name)) and not has_logseq_backup(path)
}

// Whatever the list says, no .txt or .md file is lost unless it's hidden.
pub proof fn ordinary_notes_are_searched(name: Str) {
  require not name.has('/') and not name.starts_with(".")
  require name.ends_with(".txt") or name.ends_with(".md")

  claim is_searched(name)
}

// Such a file is named if it isn't text. Any other is taken for a picture or the like.
pub fn should_be_text(path: Str) -> Bool {
  lower = path.lower_ascii()
  lower.ends_with(".txt") or lower.ends_with(".md")
}

pub fn without_folders(path: Str) -> Str {
  claim path.ends_with(result) and not result.has('/')
  claim result.size == path.size or path[path.size - result.size - 1] == '/'

  (_, some(name)) = path.cut_last('/') else return path
  name
}

// Whether the name ends in a dot at `dot`, and then only letters.
spec fn has_ending_at(name: [u8], dot: Int) -> Bool {
  0 <= dot < name.size
    and name[dot] == '.'
    and every at in dot + 1..name.size { name[at] is 'a'..='z' | 'A'..='Z' }
}

fn without_ending(name: Str) -> Str {
  claim every dot in 0..name.size {
    if has_ending_at(name, dot) { result == name.bytes[..dot] }
  }

  claim result == name or has_ending_at(name, result.size)

  (stem, some(ending)) = name.cut_last('.') else return name
  if ending.bytes.all(byte => byte.is_letter()) { stem } else { name }
}

// The part of a note's path that's searched.
fn name_of(path: Str) -> Str { without_ending(without_folders(path)) }

pub fn words_of(path: Str) -> List<Word> { words.split(name_of(path)) }

pub fn folder_of(path: Str) -> Str {
  if path.cut_last('/') is (folder, some(_)) { folder } else { "" }
}

pub fn have_same_extension(first: Str, second: Str) -> Bool {
  without_folders(first).cut_last('.').1 == without_folders(second).cut_last('.').1
}

pub fn join(folder: Str, name: Str) -> Text {
  if folder.is_empty() { name } else { "{folder}/{name}" }
}

spec fn is_inside(path: [u8], folder: [u8]) -> Bool {
  if folder.size == 0 {
    path.size > 0
  } else {
    path.size > folder.size and path[..folder.size] == folder and path[folder.size] == '/'
  }
}

// Returns whether `path` is below one of `tops`.
pub fn is_below(path: Str, tops: Set<Text>) -> Bool {
  claim result == any top in tops { is_inside(path, top) }

  var rest = path
  while not rest.is_empty() {
    invariant every top in tops { is_inside(path, top) == is_inside(rest, top) }

    (parent, name) = rest.cut_last('/')
    rest = if name is none { "" } else { parent }
    if tops.has(rest) { return true }
  }

  false
}

// Returns whether `path` is one of `tops`, or is below one.
pub fn is_within(path: Str, tops: Set<Text>) -> Bool { tops.has(path) or is_below(path, tops) }
