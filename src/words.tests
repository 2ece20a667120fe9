fn keys(text: Str) -> Text { split(text).map(word => word.key).join("|") }

test keys {
  ""                      => ""
  " -- "                  => ""
  "Buy MILK, 2 eggs."     => "buy|milk|2|eggs"
  "don't don’t"           => "don|t|don|t"
  "_stressed_ snake_case" => "stressed|snake|case"
  "CAFÉ cafe\u{301} cafe" => "café|café|cafe"
  "Straße STRASSE"        => "strasse|strasse"
  "\u{feff}first"         => "first"
  "a \u{301}b"            => "a|b"
  "去東京tower"           => "去|東|京|tower"
  "か\u{3099}き"          => "が|き"
  "ユーザーID"            => "ユ|ー|ザ|ー|id"
  "コーヒー2杯"           => "コ|ー|ヒ|ー|2|杯"
  "二〇二七"              => "二|〇|二|七"
  "葛\u{e0100}飾"         => "葛|飾"
  "हिन्दी भाषा"            => "हिन्दी|भाषा"
}

test "each word knows its line" {
  expect split("a b\r\n\nc\nd").map(word => word.line) == [0, 0, 2, 3]
}

test "a line break splits any text into the words of its two sides" (first: Text, second: Text) {
  joined = split("{first}\n{second}").map(word => word.key)
  expect joined == split(first).map(word => word.key) + split(second).map(word => word.key)
}

test "each line of a text has the words that are said to be on it" (parts: List<Text>) {
  text = parts.join(each("\n", "\r\n", "\r", " "))
  var expected = List<Word>()
  for line, line_text in text.lines() {
    expected += split(line_text).map(word => Word { key: word.key, line })
  }

  expect split(text) == expected
}
