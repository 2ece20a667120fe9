// The words of the notes' names, which the watcher keeps because splitting 20,000 names with
// accents takes over a tenth of a second. They follow from the paths alone, so they're no part of
// the index.
import ./names { NotePath }
import ./words { Word }

pub type SplitNames { by_path: Map<NotePath, List<Word>> = Map() }
  // So it's never stale, and using it changes no answer.
  claim every path, name in @by_path { name == names.words_of(path) }

pub fn SplitNames.new() -> SplitNames { SplitNames {} }
pub fn SplitNames.size(self) -> Size { @by_path.size }

pub fn SplitNames.get(self, path: NotePath) -> read List<Word>? {
  claim if result is some(name) { name == names.words_of(path) }

  @by_path.get(path)
}

pub fn SplitNames.add(edit self, path: NotePath) {
  if not @by_path.has(path) { @by_path[path] = names.words_of(path) }
}

pub fn SplitNames.retain(edit self, is_kept: fn(NotePath) -> Bool) {
  @by_path.retain((path, _) => is_kept(path))
}
