// Splits text into words. Notes and queries go through the same function, so they always agree on
// what a word is.
import unicode

// A word in the form that's compared, and the index of the line that it's on.
pub data Word { key: Text, line: Size }

// - `joins`: it continues the word before it, or starts one.
// - `stands_alone`: it's a whole word. Scripts that are written without spaces are split into
//   characters, so that a phrase finds any run of them.
// - `decorates`: it's an accent or another mark, which belongs to the character before it.
type Role = joins | stands_alone | decorates | separates

fn role_of(c: Char) -> Role {
  if Int(c) < 0x80 {
    return if c is 'a'..='z' | 'A'..='Z' | '0'..='9' { :joins } else { :separates }
  }

  if unicode.category(c) is :nonspacing_mark | :spacing_mark | :enclosing_mark { return :decorates }
  if not unicode.is_letter(c) and not unicode.is_digit(c) { return :separates }
  if unicode.script(c) is :han | :hiragana | :katakana | :thai | :lao | :khmer | :myanmar {
    return :stands_alone
  }

  :joins
}

fn key_of(word: Str) -> Text {
  if word.is_ascii() { word.lower_ascii() } else { unicode.name_key(word) }
}

// Returns the words in order, so a word's index is its position.
pub fn split(text: Str) -> List<Word> {
  var words = List<Word>(), line = 0, start = 0, at = 0
  var current = Role.separates  // The role of the character at `start`.
  for c in text.chars {
    role = role_of(c)
    continues = role is :decorates or (role is :joins and current is :joins)
    if not continues {
      if current is not :separates { words.push(Word { key: key_of(text[start..at]), line }) }
      (start, current) = (at, role)
    }

    if c == '\n' { line += 1 }
    at += c.utf8_size()
  }

  if current is not :separates { words.push(Word { key: key_of(text[start..]), line }) }
  words
}
