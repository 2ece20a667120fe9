import system { FileTime }
import ./queries

fn file(inode: Int, time: Int, text: Str) -> Version {
  at = FileTime.from_seconds(time)
  stamp = Stamp {
    identity: Identity { device: 1, inode },
    size: text.size,
    modified: at,
    changed: at,
  }

  Version { stamp, fingerprint: versions.fingerprint_of(text), text }
}

fn Index.see(edit self, tops: [Text], files: [(NotePath, Version)]) {
  _ = @reconcile(Set.of(tops), Map.of(files, ((path, version)) => (copy path, version.stamp)))
}

// The notes that the index itself says match.
fn Index.matches(self, term: Text, unwanted: [Text] = []) -> List<NotePath> {
  query = queries.parse([term], unwanted)
  @shortlist(query, []).ranking.best_first().map(candidate => copy candidate.path)
}

fn two_notes() -> Index {
  var index = Index {}
  index.put("work/a", file(1, 0, "oat milk"))
  index.put("b", file(2, 0, "green tea"))
  index
}

test "an edited note waits, and then has only its new words" {
  var index = two_notes()
  edited = file(1, 1, "soy milk")
  index.see(["work/a"], [("work/a", edited)])
  expect index.waiting() == ["work/a"] and index.matches("milk") == []

  index.put("work/a", edited)
  expect index.waiting() == [] and index.matches("soy milk") == ["work/a"]
  expect index.matches("oat") == [] and index.matches("tea") == ["b"]
}

test "the notes in a moved folder needn't be read" {
  var index = two_notes()
  index.see(["work", "home"], [("home/a", file(1, 0, "oat milk"))])
  expect index.waiting() == [] and index.matches("oat milk") == ["home/a"]
}

test "notes that swap names keep their entries, though a rename changes their stamps" {
  var index = two_notes()
  swapped: List<(NotePath, Version)> = [
    ("b", file(1, 1, "oat milk")),
    ("work/a", file(2, 1, "green tea")),
  ]
  index.see([""], swapped)
  for (path, version) in swapped { index.put(path, version) }
  expect index.matches("milk") == ["b"] and index.postings == two_notes().postings
}

test "a new file that gets a removed one's inode doesn't get its words" {
  var index = two_notes()
  new = file(2, 1, "black tea")
  index.see(["b", "c"], [("c", new)])
  expect index.matches("green") == []
  index.put("c", new)
  expect index.matches("green") == [] and index.matches("black") == ["c"]
}

test "a distrusted note waits, even if it then moves with the same stamp" {
  var index = two_notes()
  index.distrust("work/a")
  index.see(["work", "home"], [("home/a", file(1, 0, "oat milk"))])
  expect index.waiting() == ["home/a"]
}

test "compacting frees old versions, and keeps the matches" {
  var index = two_notes()
  index.put("work/a", file(1, 1, "soy milk"))
  index.compact()
  expect index.postings.version_count == 2
  expect index.matches("soy milk") == ["work/a"] and index.matches("tea") == ["b"]
}

test "a note isn't proposed while it has an unwanted term" {
  var index = two_notes()
  expect index.matches("milk|tea", ["ink", "o*"]) == ["b"]
  index.put("work/a", file(1, 1, "soy milk"))
  expect index.matches("milk|tea", ["ink", "o*"]) == ["b", "work/a"]
}

test "a file is known as text by its path or after a move, but not for a removed note's inode" {
  var index = two_notes()
  (path, version, past): (NotePath, Version, Past) = each(
    ("b", file(3, 1, "a new file"), Past.text),
    ("c", file(2, 1, "moved and saved"), Past.text),
    ("c.org", file(2, 0, "green tea"), Past.text),
    ("film.mp4", file(2, 1, "frames"), Past.not_known_as_text),
    ("c", file(3, 1, "a new note"), Past.not_known_as_text),
  )

  for _ in 0..2 {
    index.see(["b", path], [(path, version)])
    expect index.past(path) == past
  }
}
