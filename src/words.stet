// Splits text into words. Notes and queries go through the same function, so they always agree on
// what a word is.
import unicode

// A word in the form that's compared, and the index of the line that it's on.
pub data Word { key: Text, line: Size }

// - `joins`: it continues the word before it, or starts one.
// - `stands_alone`: it's a whole word. Scripts that are written without spaces are split into
//   characters, so that a phrase finds any run of them.
// - `decorates`: it's an accent or another mark, which belongs to the character before it.
type Role = joins | stands_alone | decorates | separates

// These only choose a shape for the character before them.
fn is_variation_selector(c: Char) -> Bool {
  c is '\u{fe00}'..='\u{fe0f}' | '\u{e0100}'..='\u{e01ef}'
}

// Without `inline`, reading notes takes about a tenth longer.
inline fn role_of(c: Char) -> Role {
  if Int(c) < 0x80 {
    return if c is 'a'..='z' | 'A'..='Z' | '0'..='9' { :joins } else { :separates }
  }

  if is_variation_selector(c) { return :separates }

  category = unicode.category(c)
  if category is :nonspacing_mark | :spacing_mark | :enclosing_mark { return :decorates }
  if unicode.is_letter(c) or unicode.is_digit(c) {
    return if is_unspaced(c) { :stands_alone } else { :joins }
  }

  if category is :letter_number and is_unspaced(c) { :stands_alone } else { :separates }
}

// Unicode gives some Japanese letters no script, such as the ー that both kana use.
fn is_unspaced(c: Char) -> Bool {
  script = unicode.script(c)
  c is '〆' | '〱'..='〵' | '〼' | 'ー' | 'ｰ' | '\u{ff9e}' | '\u{ff9f}'
    or script is :han | :bopomofo | :hiragana | :katakana
    or script is :thai | :lao | :khmer | :myanmar
}

const dot_above = '\u{307}'

// Whether it's a mark that goes elsewhere than a dot above, so that their order means nothing.
fn is_clear_of_dot(c: Char) -> Bool {
  Int(c) >= 0x80 and unicode.nfd("{c}{dot_above}") == unicode.nfd("{dot_above}{c}")
}

// Turkish pairs İ with i and I with ı, so all four are one letter. Unicode's own rules have left ı
// alone, and made İ an i with a dot above.
fn with_plain_i(take key: Text) -> Text {
  if not key.contains("ı") and not key.contains("\u{307}") { return key }

  var plain = "", is_on_i = false
  for c in unicode.nfd(key).chars {
    if is_on_i and c == dot_above { continue }
    plain.push_char(if c == 'ı' { 'i' } else { c })
    is_on_i = c is 'i' | 'ı' or (is_on_i and is_clear_of_dot(c))
  }

  unicode.nfc(plain)
}

fn key_of(word: Str) -> Text {
  if word.is_ascii() { word.lower_ascii() } else { with_plain_i(unicode.name_key(word)) }
}

// Returns the words in order, so a word's index is its position.
pub fn split(text: Str) -> List<Word> {
  var words = List<Word>(), line = 0, start = 0, at = 0
  var current = Role.separates  // The role of the character at `start`.
  for c in text.chars {
    role = role_of(c)
    continues = role is :decorates or (role is :joins and current is :joins)
    if not continues {
      if current is not :separates { words.push(Word { key: key_of(text[start..at]), line }) }
      (start, current) = (at, role)
    }

    if c == '\n' { line += 1 }
    at += c.utf8_size()
  }

  if current is not :separates { words.push(Word { key: key_of(text[start..]), line }) }
  words
}

pub fn starts_with_word(text: Str) -> Bool {
  text.char_list().first() is some(c) and role_of(c) is :joins | :stands_alone
}

pub fn ends_with_word(text: Str) -> Bool {
  text.char_list().last_where(c => role_of(c) is not :decorates and not is_variation_selector(c))
      is some(base)
    and role_of(base) is :joins | :stands_alone
}
