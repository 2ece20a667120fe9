// What a query is, and how it matches one text.
import bytes { Bytes }
import ./words { Word }

// A word to look for. If a `*` came after it, it's a beginning, which any ending may follow.
pub data Pattern { key: Text, is_beginning: Bool = false }

// Words that have to be next to each other, in this order. A single word is a phrase too.
pub type Phrase = List<Pattern> where it.size > 0

// A note matches if it has every phrase.
pub data Query { phrases: List<Phrase> } where phrases.size > 0

// How often one note has each of a query's phrases, and how many words it has in all.
pub data Tally { counts: List<Size>, word_count: Size }

// A matching line. The first line's number is 1.
pub data Line { number: Int, text: Text }

pub Query is Bytes

pub table Mistake | message: LogLine {
  no_terms        | "a search needs a term"
  no_word         | "each term needs a letter or a digit"
  stray_star      | "a * can only end a word"
}

fn parse_phrase(text: Str) -> Phrase {
  var patterns = List<Pattern>()
  pieces = text.split('*').list()
  for at, piece in pieces {
    if at > 0 and words.starts_with_word(piece) { fail Mistake.stray_star }
    patterns.append(words.split(piece).map(word => Pattern { key: word.key }))
    if at == pieces.size - 1 { break }
    if not words.ends_with_word(piece) { fail Mistake.stray_star }
    patterns[patterns.size - 1].is_beginning = true
  }

  Phrase.of(patterns) else fail Mistake.no_word
}

// Makes a phrase of each term.
pub fn parse(terms: [Text]) -> Query {
  if terms.is_empty() { fail Mistake.no_terms }

  // This mistake comes before a stray `*` in any term.
  if terms.any(term => words.split(term).is_empty()) { fail Mistake.no_word }

  var phrases = List<Phrase>()
  for term in terms { phrases.push_unique(parse_phrase(term)) }
  Query { phrases }
}

pub spec fn Pattern.fits(self, key: Text) -> Bool {
  key == @key or (@is_beginning and @key.bytes.is_prefix_of(key.bytes))
}

pub fn Pattern.accepts(self, key: Text) -> Bool {
  claim result == @fits(key)

  if @is_beginning { key.starts_with(@key) } else { key == @key }
}

pub spec fn occurs_at(text: [Word], phrase: [Pattern], start: Int) -> Bool {
  0 <= start
    and start + phrase.size <= text.size
    and every offset in 0..phrase.size { phrase[offset].fits(text[start + offset].key) }
}

pub spec fn occurs(text: [Word], phrase: [Pattern]) -> Bool {
  any start in 0..text.size { occurs_at(text, phrase, start) }
}

pub spec fn occurrences(text: [Word], phrase: [Pattern]) -> Int {
  range_list(0, text.size).count(start => occurs_at(text, phrase, start))
}

pub spec fn Query.matches(self, text: [Word]) -> Bool {
  every phrase in @phrases { occurs(text, phrase) }
}

// Whether `tally` is the right one for this text, however it was worked out.
pub spec fn Query.is_tallied(self, text: [Word], tally: Tally) -> Bool {
  tally.word_count == text.size
    and tally.counts.size == @phrases.size
    and every at, phrase in @phrases { tally.counts[at] == occurrences(text, phrase) }
}

// Whether a word of one of the phrase's matches is on the line with this index.
spec fn is_on_line(text: [Word], phrase: [Pattern], line: Int) -> Bool {
  any start in 0..text.size {
    occurs_at(text, phrase, start)
      and any word in text[start..start + phrase.size] { word.line == line }
  }
}

fn is_at(text: [Word], phrase: Phrase, start: Size) -> Bool {
  claim result == occurs_at(text, phrase, start)

  if phrase.size > text.size - start { return false }
  for offset, pattern in phrase {
    if not pattern.accepts(text[start + offset].key) { return false }
  }

  true
}

// Returns each position at which the phrase starts.
fn starts_of(text: [Word], phrase: Phrase) -> List<Size> {
  claim every start in result { occurs_at(text, phrase, start) }
  claim every start in 0..text.size {
    if occurs_at(text, phrase, start) { result.has(start) }
  }

  claim result.size == occurrences(text, phrase)
  claim result.is_empty() == not occurs(text, phrase)

  var starts = List<Size>()
  for start in 0..text.size {
    if is_at(text, phrase, start) { starts.push(start) }
  }

  starts
}

pub fn Query.tally(self, text: Str) -> Tally {
  claim @is_tallied(words.split(text), result)

  found = words.split(text)
  Tally { counts: @phrases.map(phrase => starts_of(found, phrase).size), word_count: found.size }
}

// A right tally shows whether the text matches.
pub proof fn tally_decides(query: Query, text: [Word], tally: Tally) {
  require query.is_tallied(text, tally)

  claim query.matches(text) == (tally.word_count > 0 and tally.is_match())
}

pub fn Tally.is_match(self) -> Bool { @counts.all(count => count > 0) }

// Returns the index of each line that the phrase is on, or none if the text lacks it.
fn lines_with(text: [Word], phrase: Phrase) -> Set<Size>? {
  claim (result is not none) == occurs(text, phrase)
  claim if result is some(lines) {
    lines.size > 0 and every line: Size { lines.has(line) == is_on_line(text, phrase, line) }
  }

  starts = starts_of(text, phrase)
  if starts.is_empty() { return none }

  var lines = Set<Size>()
  for done, start in starts {
    invariant done == 0 or lines.size > 0
    invariant every line in lines { is_on_line(text, phrase, line) }
    invariant every earlier in starts[..done] {
      every word in text[earlier..earlier + phrase.size] { lines.has(word.line) }
    }

    for word in text[start..start + phrase.size] { _ = lines.add(word.line) }
  }

  lines
}

// Returns the lines that have a word of a match on them, or none if the text lacks a phrase.
pub fn Query.matching_lines(self, text: Str) -> List<Line>? {
  // The text matches exactly when it has every phrase itself, and no line comes from anywhere else.
  claim (result is not none) == every phrase in @phrases { occurs(words.split(text), phrase) }
  claim if result is some(shown) {
    every line in shown { text.lines().get(line.number - 1) == line.text }
  }

  // The lines are exactly those that a match is on, each once and in order.
  claim if result is some(shown) {
    every index: Size {
      (any line in shown { line.number == index + 1 })
        == any phrase in @phrases { is_on_line(words.split(text), phrase, index) }
    }
  }

  claim if result is some(shown) {
    shown.size > 0 and every at in 1..shown.size { shown[at - 1].number < shown[at].number }
  }

  found = words.split(text)
  var matching = Set<Size>()
  for done, phrase in @phrases {
    invariant done == 0 or matching.size > 0
    invariant every index: Size {
      matching.has(index) == any earlier in @phrases[..done] { is_on_line(found, earlier, index) }
    }

    matching.add_all(try lines_with(found, phrase))
  }

  lines = text.lines()
  matching.keys().sorted().map(index => Line { number: index + 1, text: lines[index] })
}
