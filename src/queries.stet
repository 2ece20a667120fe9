// What a query is, and how it matches one note's name and text.
import bytes { Bytes }
import ./words { Word }

// A word to look for. If a `*` came after it, it's a beginning, which any ending may follow.
pub data Pattern { key: Text, is_beginning: Bool = false }

// Words that have to be next to each other, in this order. A single word is a phrase too.
pub type Phrase = List<Pattern> where it.size > 0

// A note has a term if its name or its text has any of these alternatives.
pub type Term = List<Phrase> where it.size > 0

// A note matches if it has every one of `terms`, and none of `unwanted`.
pub data Query { terms: List<Term>, unwanted: List<Term> = [] } where terms.size > 0

// What one note has of a query.
pub data Tally {
  counts: List<Size>,          // How often its text has each of `terms`.
  word_count: Size,            // Of its text.
  is_in_name: List<Bool>,      // Whether its name has each of `terms`.
  has_unwanted: Bool = false,  // In either.
} where is_in_name.size == counts.size

// A matching line. The first line's number is 1.
pub data Line { number: Int, text: Text }

Pattern is Ordered
pub Query is Bytes

pub table Mistake | message: LogLine {
  no_terms        | "a search needs a term"
  no_word         | "each term needs a letter or a digit"
  stray_star      | "a * can only end a word"
}

fn parse_phrase(text: Str) -> Phrase {
  var patterns = List<Pattern>()
  pieces = text.split('*').list()
  for at, piece in pieces {
    if at > 0 and words.starts_with_word(piece) { fail Mistake.stray_star }
    patterns.append(words.split(piece).map(word => Pattern { key: word.key }))
    if at == pieces.size - 1 { break }
    if not words.ends_with_word(piece) { fail Mistake.stray_star }
    patterns[patterns.size - 1].is_beginning = true
  }

  Phrase.of(patterns) else fail Mistake.no_word
}

// The alternatives are sorted, so that terms with the same set of them are equal.
fn parse_term(text: Str) -> Term {
  var phrases = text.split('|').map(alternative => parse_phrase(alternative))
  phrases.sort()
  phrases.dedup()
  phrases
}

fn lacks_word(term: Str) -> Bool {
  term.split('|').any(alternative => words.split(alternative).is_empty())
}

pub fn parse(wanted: [Text], unwanted: [Text] = []) -> Query {
  if wanted.is_empty() { fail Mistake.no_terms }

  // This mistake comes before a stray `*` in any term.
  if (wanted + unwanted).any(term => lacks_word(term)) { fail Mistake.no_word }

  var terms = List<Term>()
  for term in wanted { terms.push_unique(parse_term(term)) }
  Query { terms, unwanted: unwanted.map(term => parse_term(term)) }
}

pub spec fn Pattern.fits(self, key: Text) -> Bool {
  key == @key or (@is_beginning and @key.bytes.is_prefix_of(key.bytes))
}

pub fn Pattern.accepts(self, key: Text) -> Bool {
  claim result == @fits(key)

  if @is_beginning { key.starts_with(@key) } else { key == @key }
}

pub spec fn occurs_at(text: [Word], phrase: [Pattern], start: Int) -> Bool {
  0 <= start
    and start + phrase.size <= text.size
    and every offset in 0..phrase.size { phrase[offset].fits(text[start + offset].key) }
}

pub spec fn starts_at(text: [Word], term: [Phrase], start: Int) -> Bool {
  any phrase in term { occurs_at(text, phrase, start) }
}

pub spec fn occurs(text: [Word], term: [Phrase]) -> Bool {
  any start in 0..text.size { starts_at(text, term, start) }
}

// A position counts once, however many alternatives start there.
pub spec fn occurrences(text: [Word], term: [Phrase]) -> Int {
  range_list(0, text.size).count(start => starts_at(text, term, start))
}

spec fn Query.excludes(self, text: [Word]) -> Bool {
  any term in @unwanted { occurs(text, term) }
}

pub spec fn Query.matches(self, name: [Word], text: [Word]) -> Bool {
  not @excludes(name)
    and not @excludes(text)
    and every term in @terms { occurs(name, term) or occurs(text, term) }
}

// Whether `tally` is the right one for this note, however it was worked out.
pub spec fn Query.is_tallied(self, name: [Word], text: [Word], tally: Tally) -> Bool {
  tally.word_count == text.size
    and tally.has_unwanted == (@excludes(name) or @excludes(text))
    and tally.counts.size == @terms.size
    and every at, term in @terms {
      tally.counts[at] == occurrences(text, term) and tally.is_in_name[at] == occurs(name, term)
    }
}

// Whether the phrase starts here, and has a word on the line with this index.
spec fn reaches_line(text: [Word], phrase: [Pattern], start: Int, line: Int) -> Bool {
  occurs_at(text, phrase, start)
    and any word in text[start..start + phrase.size] { word.line == line }
}

// Whether a word of a match, by any alternative, is on the line with this index.
spec fn is_on_line(text: [Word], term: [Phrase], line: Int) -> Bool {
  any start in 0..text.size {
    any phrase in term { reaches_line(text, phrase, start, line) }
  }
}

fn is_at(text: [Word], phrase: Phrase, start: Size) -> Bool {
  claim result == occurs_at(text, phrase, start)

  if phrase.size > text.size - start { return false }
  for offset, pattern in phrase {
    if not pattern.accepts(text[start + offset].key) { return false }
  }

  true
}

// Returns each position at which the term starts.
fn starts_of(text: [Word], term: Term) -> List<Size> {
  claim every start in result { starts_at(text, term, start) }
  claim every start in 0..text.size {
    if starts_at(text, term, start) { result.has(start) }
  }

  claim result.size == occurrences(text, term)
  claim result.is_empty() == not occurs(text, term)

  var starts = List<Size>()

  // Most terms have one alternative, and are found faster without a loop over them at each word.
  if term is [only] {
    for start in 0..text.size {
      if is_at(text, only, start) { starts.push(start) }
    }

    return starts
  }

  for start in 0..text.size {
    if term.any(phrase => is_at(text, phrase, start)) { starts.push(start) }
  }

  starts
}

pub fn Query.finds_unwanted(self, text: [Word]) -> Bool {
  claim result == @excludes(text)

  @unwanted.any(term => not starts_of(text, term).is_empty())
}

pub fn Query.finds_each_term(self, name: [Word]) -> List<Bool> {
  claim result.size == @terms.size
  claim every at, term in @terms { result[at] == occurs(name, term) }

  @terms.map(term => not starts_of(name, term).is_empty())
}

pub fn Query.tally(self, name: [Word], text: Str) -> Tally {
  claim @is_tallied(name, words.split(text), result)

  found = words.split(text)
  Tally {
    counts: @terms.map(term => starts_of(found, term).size),
    word_count: found.size,
    is_in_name: @finds_each_term(name),
    has_unwanted: @finds_unwanted(name) or @finds_unwanted(found),
  }
}

// A right tally shows whether the note matches.
pub proof fn tally_decides(query: Query, name: [Word], text: [Word], tally: Tally) {
  require query.is_tallied(name, text, tally)

  claim query.matches(name, text) == tally.is_match()
}

pub fn Tally.is_match(self) -> Bool {
  not @has_unwanted and every at, count in @counts { count > 0 or @is_in_name[at] }
}

pub fn Tally.terms_in_name(self) -> Int { @is_in_name.count(is_there => is_there) }

// Returns the index of each line that the term is on, or none if the text lacks it.
fn lines_with(text: [Word], term: Term) -> Set<Size>? {
  claim (result is not none) == occurs(text, term)
  claim if result is some(lines) {
    lines.size > 0 and every line: Size { lines.has(line) == is_on_line(text, term, line) }
  }

  starts = starts_of(text, term)
  if starts.is_empty() { return none }

  var lines = Set<Size>()
  for done, start in starts {
    invariant done == 0 or lines.size > 0
    invariant every line in lines { is_on_line(text, term, line) }
    invariant every earlier in starts[..done] {
      every phrase in term {
        every line: Size {
          if reaches_line(text, phrase, earlier, line) { lines.has(line) }
        }
      }
    }

    for tried, phrase in term {
      invariant lines.size > 0 or not starts_at(text, term[..tried], start)

      if not is_at(text, phrase, start) { continue }
      for word in text[start..start + phrase.size] { _ = lines.add(word.line) }
    }
  }

  lines
}

// Returns the lines that have a word of a match on them, or none if the note doesn't match.
pub fn Query.matching_lines(self, name: [Word], text: Str) -> List<Line>? {
  // The note matches exactly when each wanted term is in this name or this text, and no unwanted
  // one is in either. No line comes from anywhere but the text.
  claim (result is not none) == @matches(name, words.split(text))
  claim if result is some(shown) {
    every line in shown { text.lines().get(line.number - 1) == line.text }
  }

  // The lines are exactly those that a match is on, each once and in order.
  claim if result is some(shown) {
    every index: Size {
      (any line in shown { line.number == index + 1 })
        == any term in @terms { is_on_line(words.split(text), term, index) }
    }
  }

  claim if result is some(shown) {
    every at in 1..shown.size { shown[at - 1].number < shown[at].number }
  }

  // A path stands alone only if its name has every term, and its text has none.
  claim if result is some(shown) and shown.is_empty() {
    every term in @terms { occurs(name, term) and not occurs(words.split(text), term) }
  }

  found = words.split(text)
  if @finds_unwanted(name) or @finds_unwanted(found) { return none }

  var matching = Set<Size>()
  for done, term in @terms {
    invariant matching.size > 0 or every earlier in @terms[..done] { not occurs(found, earlier) }
    invariant every index: Size {
      matching.has(index) == any earlier in @terms[..done] { is_on_line(found, earlier, index) }
    }

    if lines_with(found, term) is some(indexes) {
      matching.add_all(indexes)
    } else if starts_of(name, term).is_empty() {
      return none
    }
  }

  lines = text.lines()
  matching.keys().sorted().map(index => Line { number: index + 1, text: lines[index] })
}

// Whether `wide` is the same phrase, perhaps with a `*` after more of its words.
spec fn has_more_stars(wide: [Pattern], narrow: [Pattern]) -> Bool {
  wide.size == narrow.size and every at, pattern in narrow {
    wide[at].key == pattern.key and (wide[at].is_beginning or not pattern.is_beginning)
  }
}

// Whether `wide` is the same term, perhaps with more stars and more alternatives.
spec fn widens(wide: [Phrase], narrow: [Phrase]) -> Bool {
  every phrase in narrow {
    any other in wide { has_more_stars(other, phrase) }
  }
}

pub proof fn widening_loses_nothing(wide: Query, narrow: Query, name: [Word], text: Str) {
  require wide.unwanted == narrow.unwanted
  require every term in narrow.terms {
    any other in wide.terms { widens(other, term) }
  }

  require every other in wide.terms {
    any term in narrow.terms { widens(other, term) }
  }

  claim if narrow.matching_lines(name, text) returns some(before)
      and wide.matching_lines(name, text) returns after {
    after is some(lines) and every line in before { lines.has(line) }
  }

  if words.split(text) returns found {
    prove every other in wide.terms {
      every term in narrow.terms {
        if widens(other, term) {
          (occurs(name, other) or not occurs(name, term))
            and (occurs(found, other) or not occurs(found, term))
            and every line: Size {
              if is_on_line(found, term, line) { is_on_line(found, other, line) }
            }
        }
      }
    }
  }
}

// A note that's left after unwanted terms are added matched without them, with the same lines.
// `matching_lines` says that both lists are in order.
pub proof fn unwanted_terms_change_no_line(strict: Query, plain: Query, name: [Word], text: Str) {
  require strict.terms == plain.terms and plain.unwanted.is_empty()

  claim if strict.matching_lines(name, text) returns some(kept)
      and plain.matching_lines(name, text) returns all {
    all is some(lines)
      and (every line in lines { kept.has(line) })
      and every line in kept { lines.has(line) }
  }
}

// A name with none of the terms changes neither whether a note matches nor what it's ranked by.
// `names_lose_nothing` says that its lines are the same.
pub proof fn other_names_change_nothing(query: Query, name: [Word], text: [Word], tally: Tally) {
  require not query.excludes(name) and every term in query.terms { not occurs(name, term) }

  claim query.matches(name, text)
    == (not query.excludes(text) and every term in query.terms { occurs(text, term) })
  claim query.is_tallied(name, text, tally) == query.is_tallied([], text, tally)
}

// A text that matches by itself has the same lines under any name that has no unwanted term.
pub proof fn names_lose_nothing(query: Query, name: [Word], text: Str) {
  require not query.excludes(name)

  claim if query.matching_lines([], text) returns some(before)
      and query.matching_lines(name, text) returns after {
    after is some(lines)
      and (every line in before { lines.has(line) })
      and every line in lines { before.has(line) }
  }
}
