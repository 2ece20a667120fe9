fn query_of(terms: Str) -> Query {
  parse(terms.split(',').map(term => copy term)) else panic("each term has a word")
}

fn shown(terms: Str, text: Str) -> Text {
  lines = query_of(terms).matching_lines(text) else return "no match"
  lines.map(line => "{line.number}:{line.text}").join("|")
}

test shown {
  "milk", "tea\r\nOat MILK\r\nmilky"   => "2:Oat MILK"
  "milk,tea", "milk\nbread\ntea, milk" => "1:milk|3:tea, milk"
  "milk,tea", "milk"                   => "no match"
  "oat milk", "milk oat"               => "no match"
  "oat milk", "oat and milk"           => "no match"
  "oat milk", "oat\noat\n\n- milk"     => "2:oat|4:- milk"
  "milk", ""                           => "no match"
}

test "a term needs a word, and a repeated one counts once" {
  expect parse([]) is none
  expect parse(["milk", "--"]) is none
  expect query_of("milk,MILK") == query_of("milk")
}

test "a tally counts each phrase, even where it overlaps itself" {
  expect query_of("a a,b,c").tally("a a a b") == Tally { counts: [2, 1, 0], word_count: 4 }
}

test "any text is found by its own words, and the tally agrees" (text: Text, other: Text) {
  query = parse([text]) else return
  expect query.matching_lines("{other}\n{text}") is not none
  expect query.tally(other).is_match() == (query.matching_lines(other) is not none)
}
