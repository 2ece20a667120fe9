// Which files may be notes, going by their names. A path here is relative to the notes folder,
// which is itself "".

// The path of a file that may be a note. The index and the results have no other kind.
pub type NotePath = Text where is_searched(it)

const backup_endings: List<Text> = [
  ".autosave", ".backup", ".bak", ".bkp", ".kate-swp", ".orig", ".save", ".swap", ".tmp",
  "___jb_bak___", "___jb_old___", "___jb_tmp___",
]

// Vim counts down from .swp to .swa, and tries a folder out with .swx and .swpx.
fn is_vim_swap(name: Str) -> Bool {
  (_, some(extension)) = name.cut_last('.') else return false
  extension.bytes is ['s', 'w', 'a'..='p' | 'x'] or extension == "swpx"
}

// Nano and some others number their copies, as in plan.txt.save.2.
fn without_copy_number(name: Str) -> Str {
  (stem, some(extension)) = name.cut_last('.') else return name
  if extension.bytes.all(byte => byte.is_digit()) { stem } else { name }
}

// Hidden names cover most editors' working files, and folders such as .git and .trash.
fn is_left_out(name: Str) -> Bool {
  // The files that Vim and Emacs make by default.
  claim if name.starts_with(".") or name.ends_with("~") { result }
  claim if name.starts_with("#") and name.ends_with("#") { result }

  if name.is_empty() or name.starts_with(".") or name.ends_with("~") { return true }
  if name.starts_with("#") and name.ends_with("#") { return true }

  lower = without_copy_number(name).lower_ascii()
  is_vim_swap(lower) or backup_endings.any(ending => lower.ends_with(ending))
}

// A folder that's left out takes everything below it along.
pub fn is_searched(path: Str) -> Bool {
  claim if result {
    not path.ends_with("~") and not path.starts_with(".") and not path.contains("/.")
  }

  path.split('/').all(name => not is_left_out(name))
}

pub fn join(folder: Str, name: Str) -> Text {
  if folder.is_empty() { name } else { "{folder}/{name}" }
}

// Returns whether `path` is below one of `tops`.
pub fn is_below(path: Str, tops: Set<Text>) -> Bool {
  var rest = path
  while not rest.is_empty() {
    (parent, name) = rest.cut_last('/')
    rest = if name is none { "" } else { parent }
    if tops.has(rest) { return true }
  }

  false
}

// Returns whether `path` is one of `tops`, or is below one.
pub fn is_within(path: Str, tops: Set<Text>) -> Bool { tops.has(path) or is_below(path, tops) }
