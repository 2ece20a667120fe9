import ./queries

fn ranked(terms: [Text], notes: [(Str, Str)]) -> Text {
  query = queries.parse(terms) else panic("each term has a word")
  var ranking = Ranking.new(query)
  for (path, text) in notes {
    ranking.add(path, versions.fingerprint_of(text), query.tally(text))
  }

  ranking.best_first().map(candidate => copy candidate.path).join(" ")
}

test "only notes with every phrase are ranked" {
  expect ranked(["x", "y"], [("a", "x"), ("b", "y x"), ("c", "")]) == "b"
  expect ranked(["x"], []) == ""
}

test "more repeats, a shorter note and a rarer phrase each rank higher" {
  expect ranked(["x"], [("a", "x y y"), ("b", "x x y")]) == "b a"
  expect ranked(["x"], [("a", "x y y"), ("b", "x y")]) == "b a"
  expect ranked(["x", "y"], [("a", "x x y"), ("b", "x y y"), ("c", "x")]) == "b a"
}

test "ties go by path, whatever order the notes came in" {
  expect ranked(["x"], [("b", "x"), ("c", "x"), ("a", "x")]) == "a b c"
}
