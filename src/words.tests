fn keys(text: Str) -> Text { split(text).map(word => word.key).join("|") }

test keys {
  ""                      => ""
  " -- "                  => ""
  "Buy MILK, 2 eggs."     => "buy|milk|2|eggs"
  "don't don’t"           => "don|t|don|t"
  "_stressed_ snake_case" => "stressed|snake|case"
  "CAFÉ cafe\u{301} cafe" => "café|café|cafe"
  "Straße STRASSE"        => "strasse|strasse"
  "\u{feff}first"         => "first"
  "a \u{301}b"            => "a|b"
  "去東京tower"           => "去|東|京|tower"
  "か\u{3099}き"          => "が|き"
  "ユーザーID"            => "ユ|ー|ザ|ー|id"
  "コーヒー2杯"           => "コ|ー|ヒ|ー|2|杯"
  "二〇二七"              => "二|〇|二|七"
  "葛\u{e0100}飾"         => "葛|飾"
  "हिन्दी भाषा"            => "हिन्दी|भाषा"
}

test "each word knows its line" {
  expect split("a b\r\n\nc\nd").map(word => word.line) == [0, 0, 2, 3]
}

test "a line break splits any text into the words of its two sides" (first: Text, second: Text) {
  joined = split("{first}\n{second}").map(word => word.key)
  expect joined == split(first).map(word => word.key) + split(second).map(word => word.key)
}

test "each line of a text has the words that are said to be on it" (parts: List<Text>) {
  text = parts.join(each("\n", "\r\n", "\r", " "))
  var expected = List<Word>()
  for line, line_text in text.lines() {
    expected += split(line_text).map(word => Word { key: word.key, line })
  }

  expect split(text) == expected
}

// The characters that have a Unicode property.
fn characters(property: Str) -> Set<Char> {
  ranges = unicode.property_ranges(property) else panic("there's such a property")
  var found = Set<Char>()
  for range in ranges.chunks(2) {
    for code in range[0]..=range[1] { _ = found.add(Char.of(u32(code)) else panic("it's valid")) }
  }

  found
}

test "every letter and numeral that's only written without spaces is a word by itself" {
  script = each("Han", "Bopomofo", "Hiragana", "Katakana", "Thai", "Lao", "Khmer", "Myanmar")
  for c in characters("scx={script}").difference(characters("scx=Latin")) {
    if not unicode.is_letter(c) and unicode.category(c) is not :letter_number { continue }
    expect keys("a{c}1") == "a|{unicode.name_key("{c}")}|1"
  }
}

test "choosing a character's shape doesn't change which word it is" {
  for c in characters("Variation_Selector").difference(characters("Mongolian")) {
    expect keys("葛{c}飾") == "葛|飾"
  }
}

const spellings_of_i: List<Text> = ["i", "I", "ı", "İ", "i\u{307}", "I\u{307}"]

test "every way to write i is one letter, with any accent, in any normal form" {
  letter = spellings_of_i[each(0..spellings_of_i.size)]
  expect keys("{letter}k{letter}") == "iki"
  for accent in characters("sc=Inherited") {
    if role_of(accent) is not :decorates or accent == '\u{307}' { continue }
    word = "s{letter}{accent}"
    for form in [word, unicode.nfc(word), unicode.nfd(word)] {
      expect keys(form) == unicode.name_key("si{accent}")
    }
  }
}

test "a dot above counts on any other letter, and on top of another accent" {
  for c in characters("sc=Latin") {
    key = unicode.name_key("{c}")
    if not unicode.is_letter(c) or unicode.nfd(key).contains("i") or c == 'ı' { continue }
    expect keys("ı{c}") == "i{key}" and keys("ı{c}\u{307}") != keys("ı{c}")
  }

  expect keys("í\u{307}") != keys("í")
}

test "a letter is the same word as its capital" {
  for c in characters("Cased") {
    if not unicode.is_letter(c) { continue }
    expect keys(unicode.upper("{c}")) == keys("{c}")
      and keys("{unicode.lower_char(c)}") == keys("{c}")
  }
}
