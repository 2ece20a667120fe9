type Letter = a | b | c  // With so few words, phrases often match.
type Letters = List<Letter> where it.size > 0

fn keys_of(letters: [Letter]) -> List<Text> { letters.map(letter => copy letter.name) }

fn text_of(letters: [Letter]) -> List<Word> { keys_of(letters).map(key => Word { key, line: 0 }) }

fn plain_count(text: [Letter], phrase: [Letter]) -> Size {
  var count = 0
  for start in 0..text.size {
    if text[start..].first_items(phrase.size) == phrase { count += 1 }
  }

  count
}

test "a phrase doesn't run from one version into another" {
  var postings = Postings.new()
  _ = postings.add(words.split("oat tea"))
  _ = postings.add(words.split("soy milk"))
  expect postings.counts(["oat", "milk"]) == [0, 0]
  expect postings.counts(["tea", "soy"]) == [0, 0]
  expect postings.counts(["soy", "milk"]) == [0, 1]
}

test "counts agree with a plain search, before and after versions are dropped" (
  texts: List<(List<Letter>, Bool)>,
  phrase: Letters,
) {
  var postings = Postings.new(), fresh = Postings.new(), live = Set<VersionId>()
  var expected_numbers = List<VersionId?>()
  for (text, is_live) in texts {
    version = postings.add(text_of(text))
    if is_live { _ = live.add(version) }
    expected_numbers.push(if is_live { fresh.add(text_of(text)) } else { none })
  }

  for size in 1..=phrase.size {
    part = phrase[..size]
    expect postings.counts(keys_of(part)) == texts.map(((text, _)) => plain_count(text, part))
  }

  expect postings.keep_only(live) == expected_numbers
  expect postings == fresh
}
