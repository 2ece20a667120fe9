fn query_of(terms: Str) -> Query { parse(terms.split(',').map(term => copy term)) }

fn shown_with_name(terms: Str, name: Str, text: Str) -> Text {
  lines = query_of(terms).matching_lines(words.split(name), text) else return "no match"
  lines.map(line => "{line.number}:{line.text}").join("|")
}

fn shown(terms: Str, text: Str) -> Text { shown_with_name(terms, "", text) }

test shown {
  "milk", "tea\r\nOat MILK\r\nmilky"         => "2:Oat MILK"
  "milk,tea", "milk\nbread\ntea, milk"       => "1:milk|3:tea, milk"
  "milk,tea", "milk"                         => "no match"
  "oat milk", "milk oat"                     => "no match"
  "oat milk", "oat and milk"                 => "no match"
  "oat milk", "oat\noat\n\n- milk"           => "2:oat|4:- milk"
  "budg*", "budg\nBudgeting\nrebudget\nbud"  => "1:budg|2:Budgeting"
  "renew* pass*", "renewed\npassports\npass" => "1:renewed|2:passports"
  "oat mil*", "oats milk"                    => "no match"
  "oat* mil", "oats milk"                    => "no match"
  "ist*", "İstanbul"                         => "1:İstanbul"
  "caf*", "café\ncafe\u{301}"                => "1:café|2:cafe\u{301}"
  "cafe*", "café\ncafe\u{301}"               => "no match"
  "CAFE\u{301}*", "cafés\ncafes"             => "1:cafés"
  "stras*", "Straße"                         => "1:Straße"
  "οδος*", "οδοστρωμα"                       => "1:οδοστρωμα"
  "하*", "한\n하나"                          => "2:하나"
  "क*", "कि"                                 => "1:कि"
  "oat milk|soy*", "oat\nsoya\nmilk"         => "2:soya"
  "oat|oat milk", "oat\nmilk\nmilk"          => "1:oat|2:milk"
  "oat|soy,tea|ink", "oat soy"               => "no match"
  "oat milk", "oat|milk"                     => "1:oat|milk"
  "col r", "col*r"                           => "1:col*r"
  "milk", ""                                 => "no match"
}

test shown_with_name {
  "tax", "Tax-2026", "Paid"               => ""
  "tax", "tax", ""                        => ""
  "tax", "taxi", "Paid"                   => "no match"
  "tax", "tax", "Paid\nthe tax"           => "2:the tax"
  "tax,paid", "tax", "Paid\nin March"     => "1:Paid"
  "tax,paid", "tax", "tax"                => "no match"
  "oat milk", "oat_milk", "oat\nand milk" => ""
  "oat milk", "oat", "milk"               => "no match"
  "oat milk", "milk", "oat"               => "no match"
  "o* milk|soy", "oat milk", "rice\nsoy"  => "2:soy"
}

test "a term needs a word, and a repeated one counts once" {
  expect parse([]) fails :no_terms
  expect parse(["milk", "--"]) fails :no_word
  expect query_of("milk,MILK") == query_of("milk")
}

test "a tally counts each phrase, even where it overlaps itself" {
  expect query_of("a a,b,c").tally([], "a a a b")
    == Tally { counts: [2, 1, 0], word_count: 4, is_in_name: [false, false, false] }
}

test "a position counts once, however many alternatives start there" {
  expect query_of("tea|te*|tea pot,te*,tea|pot").tally([], "tea pot ten").counts == [2, 2, 2]
}

test "an unwanted term rules a text out, wherever it is" {
  query = parse(["tea"], ["old", "paid in full|cancel*"])
  text = each("Old tea", "tea\n\nCancelled", "paid\nin full, tea")
  expect query.matching_lines([], text) is none and not query.tally([], text).is_match()
  expect query.matching_lines([], "older\ntea\npaid in part") == [Line { number: 2, text: "tea" }]
}

test "any text is found by its own words, and the tally agrees" (text: Text, other: Text) {
  // In a note, * and | are only punctuation.
  query = parse([text.replace("*", " ").replace("|", " ")]) catch :no_word { return }
  expect query.matching_lines([], "{other}\n{text}") is not none
  expect query.tally([], other).is_match() == (query.matching_lines([], other) is not none)
}

fn spelled(phrase: Phrase) -> Text {
  phrase.map(pattern => pattern.key + if pattern.is_beginning { "*" } else { "" }).join(" ")
}

fn parsed(terms: Str) -> Text {
  query = query_of(terms) catch mistake { return mistake.name }
  query.terms.map(term => term.map(phrase => spelled(phrase)).join("|")).join(",")
}

test parsed {
  "Renew*  the pass*."   => "renew* the pass*"
  "don*'t 20*"           => "don* t 20*"
  "tea,tea*,TEA*"        => "tea,tea*"
  "cafe\u{301}*"         => "café*"
  "東京*"                => "東 京*"
  "葛\u{e0100}*"         => "葛*"
  "*ing"                 => "stray_star"
  "col*r"                => "stray_star"
  "budg**"               => "stray_star"
  "budg *"               => "stray_star"
  "* budg"               => "stray_star"
  "budg.*"               => "stray_star"
  "budg*2"               => "stray_star"
  "caf*é"                => "stray_star"
  "東*京"                => "stray_star"
  "a \u{301}*"           => "stray_star"
  "a*\u{301}*"           => "stray_star"
  "*"                    => "no_word"
  "soy* | oat milk|SOY*" => "oat milk|soy*"
  "oil|wax,WAX|oil|wax"  => "oil|wax"
  "tea*|ink"             => "ink|tea*"
  "tea|*ink"             => "stray_star"
  "tea|"                 => "no_word"
  "tea||ink"             => "no_word"
  "col*r|*"              => "no_word"
  "col*r,?"              => "no_word"
}

// Parts of terms and notes, with the characters that words are most easily misread around.
const pieces: List<Text> = [
  "e",
  "E",
  "é",
  "\u{301}",
  "\u{323}",
  "İ",
  "ß",
  "s",
  "東",
  "\u{fe0f}",
  "2",
  " ",
  "\n",
  "'",
  "*",
  "|",
]

type Pieces = List<u8> where it.size <= 8

fn text_from(picks: [u8]) -> Text { picks.map(pick => pieces[pick % pieces.size]).join("") }

test "adding a * or an alternative to a term never loses a line" (typed: Pieces, more: Pieces) {
  (term, other) = (text_from(typed), text_from(more))
  narrow = parse([term]) catch _ { return }
  text = "{other}\n{term}\n{term}{other}"
  lines = narrow.matching_lines([], text) else panic("a term finds itself")

  var wider: List<Text> = ["{term}|{other}", "{other}|{term}"]
  for at in 0..=typed.size {
    wider.push("{text_from(typed[..at])}*{text_from(typed[at..])}")
  }

  for wide_term in wider {
    // A * before an accent cuts the word in two, which doesn't widen it.
    if words.split(wide_term) != words.split(term) and wide_term.count("|") == term.count("|") {
      continue
    }

    wide = parse([wide_term]) catch _ { continue }
    expect wide.matching_lines([], text) is some(found) and lines.all(line => found.has(line))
  }
}
