// What a query is, and how it matches one text.
import bytes { Bytes }
import ./words { Word }

// Words that have to be next to each other, in this order. A single word is a phrase too.
pub type Phrase = List<Text> where it.size > 0

// A note matches if it has every phrase.
pub data Query { phrases: List<Phrase> } where phrases.size > 0

// How often one note has each of a query's phrases, and how many words it has in all.
pub data Tally { counts: List<Size>, word_count: Size }

// A matching line. The first line's number is 1.
pub data Line { number: Int, text: Text }

pub Query is Bytes

// Makes a phrase of each term. Returns none if there are no terms, or if one has no word in it.
pub fn parse(terms: [Text]) -> Query? {
  if terms.is_empty() { return none }

  var phrases = List<Phrase>()
  for term in terms {
    phrases.push_unique(try Phrase.of(words.split(term).map(word => word.key)))
  }

  Query { phrases }
}

spec fn occurs_at(text: [Word], phrase: [Text], start: Int) -> Bool {
  0 <= start
    and start + phrase.size <= text.size
    and every offset in 0..phrase.size { text[start + offset].key == phrase[offset] }
}

spec fn occurs(text: [Word], phrase: [Text]) -> Bool {
  any start in 0..text.size { occurs_at(text, phrase, start) }
}

fn is_at(text: [Word], phrase: Phrase, start: Size) -> Bool {
  claim result == occurs_at(text, phrase, start)

  if phrase.size > text.size - start { return false }
  for offset, key in phrase {
    if text[start + offset].key != key { return false }
  }

  true
}

// Returns each position at which the phrase starts.
fn starts_of(text: [Word], phrase: Phrase) -> List<Size> {
  claim every start in result { occurs_at(text, phrase, start) }
  claim result.is_empty() == not occurs(text, phrase)

  var starts = List<Size>()
  for start in 0..text.size {
    if is_at(text, phrase, start) { starts.push(start) }
  }

  starts
}

pub fn Query.tally(self, text: Str) -> Tally {
  found = words.split(text)
  Tally { counts: @phrases.map(phrase => starts_of(found, phrase).size), word_count: found.size }
}

pub fn Tally.is_match(self) -> Bool { @counts.all(count => count > 0) }

// Returns the lines that have a word of a match on them, or none if the text lacks a phrase.
pub fn Query.matching_lines(self, text: Str) -> List<Line>? {
  // The text matches exactly when it has every phrase itself, and no line comes from anywhere else.
  claim (result is not none) == every phrase in @phrases { occurs(words.split(text), phrase) }
  claim if result is some(shown) {
    every line in shown { text.lines().get(line.number - 1) == line.text }
  }

  found = words.split(text)
  var matching = Set<Size>()
  for phrase in @phrases {
    starts = starts_of(found, phrase)
    if starts.is_empty() { return none }
    for start in starts {
      for word in found[start..start + phrase.size] { _ = matching.add(word.line) }
    }
  }

  lines = text.lines()
  matching.keys().sorted().map(index => Line { number: index + 1, text: lines[index] })
}
