type Letter = a | ab | b                              // With so few words, phrases often match.
type Wanted = List<(Letter, Bool)> where it.size > 0  // The Bool is true for a beginning.
type Alternatives = List<Wanted> where it.size <= 4

fn text_of(letters: [Letter]) -> List<Word> {
  letters.map(letter => Word { key: letter.name, line: 0 })
}

fn spelled(phrase: [(Letter, Bool)]) -> Text {
  phrase.map(((letter, has_star)) => letter.name + if has_star { "*" } else { "" }).join(" ")
}

fn Postings.counts_of(self, term: Text) -> List<Size> { @counts(queries.parse([term]).terms[0]) }

fn begins_with(text: [Letter], phrase: [(Letter, Bool)]) -> Bool {
  for at, (letter, has_star) in phrase {
    word = text.get(at) else return false
    if word != letter and not (has_star and letter is :a and word is :ab) { return false }
  }

  true
}

fn plain_count(text: [Letter], term: [Wanted]) -> Size {
  var count = 0
  for start in 0..text.size {
    if term.any(phrase => begins_with(text[start..], phrase)) { count += 1 }
  }

  count
}

test "a phrase doesn't run from one version into another" {
  var postings = Postings.new()
  _ = postings.add(words.split("oat tea"))
  _ = postings.add(words.split("soy milk"))
  expect postings.counts_of("oat milk") == [0, 0]
  expect postings.counts_of("tea soy") == [0, 0]
  expect postings.counts_of("soy milk") == [0, 1]
}

test "counts agree with a plain search, before and after versions are dropped" (
  texts: List<(List<Letter>, Bool)>,
  phrase: Wanted,
  others: Alternatives,
) {
  var postings = Postings.new(), fresh = Postings.new(), live = Set<VersionId>()
  var expected_numbers = List<VersionId?>()
  for (text, is_live) in texts {
    version = postings.add(text_of(text))
    if is_live { _ = live.add(version) }
    expected_numbers.push(if is_live { fresh.add(text_of(text)) } else { none })
  }

  // Each start of the phrase is tried alone. Alternatives are cut short, so that they often
  // overlap.
  var terms = List<List<Wanted>>()
  for size in 1..=phrase.size { terms.push([copy phrase[..size]]) }
  for size in 1..=3 {
    terms.push(([phrase] + others).map(whole => copy whole.first_items(size)))
  }

  for term in terms {
    expect postings.counts_of(term.map(part => spelled(part)).join("|"))
      == texts.map(((text, _)) => plain_count(text, term))
  }

  expect postings.keep_only(live) == expected_numbers
  expect postings == fresh
}
