import ./queries
import ./words

fn ranked(terms: [Text], notes: [(Str, Str)]) -> Text {
  query = queries.parse(terms)
  var ranking = Ranking.new(query)
  for (path, text) in notes {
    ranking.add(path, versions.fingerprint_of(text), query.tally([], text))
  }

  ranking.best_first().map(candidate => copy candidate.path).join(" ")
}

test "only notes with every term are ranked" {
  expect ranked(["x", "y"], [("a", "x"), ("b", "y x"), ("c", "")]) == "b"
  expect ranked(["x"], []) == ""
}

test "more repeats, a shorter note and a rarer phrase each rank higher" {
  expect ranked(["x"], [("a", "x y y"), ("b", "x x y")]) == "b a"
  expect ranked(["x"], [("a", "x y y"), ("b", "x y")]) == "b a"
  expect ranked(["x", "y"], [("a", "x x y"), ("b", "x y y"), ("c", "x")]) == "b a"
}

test "ties go by path, whatever order the notes came in" {
  expect ranked(["x"], [("b", "x"), ("c", "x"), ("a", "x")]) == "a b c"
}

// BM25 from its definition, with Lucene's weight for rarity, which is never negative.
const k1 = 1.2
const b = 0.75

fn begins_with(note: [Text], phrase: Str) -> Bool {
  for at, wanted in phrase.words().list() {
    word = note.get(at) else return false
    fits = if wanted.strip_suffix("*") is some(start) {
      word.starts_with(start)
    } else {
      word == wanted
    }

    if not fits { return false }
  }

  true
}

fn plain_count(note: [Text], term: Str) -> F64 {
  var count = 0.0
  for start in 0..note.size {
    if term.split('|').any(phrase => begins_with(note[start..], phrase)) { count += 1.0 }
  }

  count
}

fn without_repeats(terms: [Text]) -> List<Text> {
  Set.of(
    terms.map(term => Set.of(term.split('|').map(phrase => copy phrase)).keys().sorted().join("|"))
  ).keys()
}

fn plain_score(note: [Text], terms: [Text], folder: [List<Text>]) -> F64 {
  notes = folder.filter(other => not other.is_empty())
  average_length = F64(notes.sum(other => other.size)) / F64(notes.size)
  var score = 0.0
  for term in without_repeats(terms) {
    having = F64(notes.count(other => plain_count(other, term) > 0.0))
    rarity = (1.0 + (F64(notes.size) - having + 0.5) / (having + 0.5)).ln()
    count = plain_count(note, term)
    if count == 0.0 { continue }
    score += rarity * count * (k1 + 1.0)
      / (count + k1 * (1.0 - b + b * F64(note.size) / average_length))
  }

  score
}

const rounding = 1e-9

data Expected { path: Text, in_name: Int, score: F64 }

fn split_all(texts: [Text]) -> List<List<Text>> {
  texts.map(text => text.words().map(word => copy word))
}

// Each note is a name and a text, and its path is its index in `notes`.
fn check_named_notes(terms: [Text], notes: [(Text, Text)], unwanted: [Text]) {
  query = queries.parse(terms, unwanted)
  var ranking = Ranking.new(query)
  for at, (name, text) in notes {
    ranking.add(at.zero_pad(3), versions.fingerprint_of(text), query.tally(words.split(name), text))
  }

  folder = split_all(notes.map(((_, text)) => copy text))
  note_names = split_all(notes.map(((name, _)) => copy name))
  var expected = List<Expected>()
  for at, note in folder {
    name = note_names[at]
    if not terms.all(term => plain_count(note, term) + plain_count(name, term) > 0.0) { continue }
    if unwanted.any(term => plain_count(note, term) + plain_count(name, term) > 0.0) { continue }
    in_name = without_repeats(terms).count(term => plain_count(name, term) > 0.0)
    score = plain_score(note, terms, folder)
    place = expected.find_where(other => {
      other.in_name < in_name or (other.in_name == in_name and other.score < score - rounding)
    })

    expected.insert(place else expected.size, Expected { path: at.zero_pad(3), in_name, score })
  }

  best_first = ranking.best_first()
  expect best_first.map(candidate => "{candidate.path}") == expected.map(note => copy note.path)

  // The code leaves out the factor k1 + 1, which is the same for every note.
  for at, candidate in best_first {
    expect (ranking.score(candidate.tally) * (k1 + 1.0) - expected[at].score).abs() < rounding
  }
}

fn check_against_definition(terms: [Text], texts: [Text], unwanted: [Text] = []) {
  check_named_notes(terms, texts.map(text => (Text("untitled"), copy text)), unwanted)
}

test "the definition gives a score that was worked out by hand" {
  // ln(1 + 1.5 / 2.5) * 2 * 2.2 / (2 + 1.2 * (0.25 + 0.75 * 3 / 2))
  folder = split_all(["x x y", "x z", "y", ""])
  expect plain_score(folder[0], ["x"], folder).to_fixed(6) == "0.566580"
}

type Letter = x | y | z
type Letters = List<Letter> where it.size <= 12
type Folder = List<Letters> where it.size <= 20

fn text_of(letters: [Letter]) -> Text { letters.map(letter => letter.name).join(" ") }

test "notes are scored and ordered as BM25 is defined" (folder: Folder) {
  terms: List<Text> =
    each(["x"], ["x", "y"], ["x", "y", "z"], ["x y", "z"], ["x x"], ["x", "y", "x"])
  check_against_definition(terms, folder.map(letters => text_of(letters)))
}

test "a term is one term for BM25, however many words it stands for" (folder: Folder) {
  terms: List<Text> = each(
    ["x*", "z"],
    ["x|z", "xy"],
    ["x|x*"],
    ["x* x*|x z|z"],
    ["x|z", "xy", "z|x|z"],
    ["x|x*", "x*", "z"],
  )
  check_against_definition(terms, folder.map(letters => text_of(letters).replace("y", "xy")))
}

test "unwanted terms take notes out, and change no score" (folder: Folder) {
  unwanted: List<Text> = each(["z"], ["z z", "y x"], ["x z*|z y"], ["x"])
  check_against_definition(["x", "y"], folder.map(letters => text_of(letters)), unwanted)
}

test "equal scores go by path, whichever terms they come from" {
  repeats = each(2..=8)
  notes = ["x", "y", "z"].map(word => "x y z" + " {word}".repeat(repeats))
  others = List.filled(each(0..=8), Text("other"))
  check_against_definition(["x", "y", "z"], each(notes, notes.reversed()) + others)
}

test "a very long note and a word that every note has are scored as defined too" {
  check_against_definition(["x"], ["x", "x ".repeat(5000), "x" + " y".repeat(5000), "x x"])
}

type FewLetters = List<Letter> where it.size <= 3
type NamedFolder = List<(FewLetters, Letters)> where it.size <= 20

test "names decide first, and add nothing to the scores" (folder: NamedFolder) {
  terms: List<Text> = each(["x"], ["x", "y", "z"], ["x y", "z"], ["x|z", "y", "z|x"])
  unwanted: List<Text> = each([], ["z z"])
  check_named_notes(terms, folder.map(((name, text)) => (text_of(name), text_of(text))), unwanted)
}

test "notes score 0 if none has any words" {
  check_named_notes(["x"], [("x", ""), ("x y", "")], [])
}
