// Lemmas about sorted places.
part of postings

proof fn pairs_are_in_order(places: [Place]) {
  require is_in_order(places)

  claim every later in 0..places.size {
    every earlier in 0..later { comes_before(places[earlier], places[later]) }
  }
}

// Each of a version's positions is in the list at most once.
proof fn counts_positions(places: [Place], version: Int, end: Int) {
  require is_in_order(places) and end >= 0

  claim places.count(place => place.version == version and place.position < end)
    == range_list(0, end).count(position => has_place(places, version, position))

  if end > 0 {
    counts_positions(places, version, end - 1)
    counts_one(places, version, end - 1)
  }
}

proof fn counts_one(places: [Place], version: Int, position: Int) {
  require is_in_order(places)

  claim places.count(place => place.version == version and place.position < position + 1)
    == places.count(place => place.version == version and place.position < position)
      + Int(has_place(places, version, position))

  if places.size > 0 { counts_one(places[..places.size - 1], version, position) }
}

proof fn finds_pattern(postings: Postings, pattern: Pattern, version: VersionId, text: [Word]) {
  require postings.holds(version, text)

  claim every position: Int {
    postings.has_fit(pattern, version, position)
      == (0 <= position < text.size and pattern.fits(text[position].key))
  } by {
    prove if 0 <= position < text.size { postings.has(text[position].key, version, position) }
  }
}

proof fn finds_phrase(
  postings: Postings,
  phrase: Phrase,
  version: VersionId,
  text: [Word],
  start: Int,
) {
  require postings.holds(version, text)

  claim postings.has_phrase(phrase, version, start) == queries.occurs_at(text, phrase, start)

  prove every offset, pattern in phrase {
    postings.has_fit(pattern, version, start + offset)
      == (0 <= start + offset < text.size and pattern.fits(text[start + offset].key))
  } by {
    finds_pattern(postings, pattern, version, text)
  }
}

proof fn counts_occurrences(
  postings: Postings,
  starts: [Place],
  term: Term,
  version: VersionId,
  text: [Word],
) {
  require is_in_order(starts) and postings.holds(version, text)
  require every start: Int {
    has_place(starts, version, start) == postings.has_term(term, version, start)
  }

  claim starts.count(place => place.version == version) == queries.occurrences(text, term)

  prove every start: Int {
    postings.has_term(term, version, start) == queries.starts_at(text, term, start)
  } by {
    prove every phrase in term {
      postings.has_phrase(phrase, version, start) == queries.occurs_at(text, phrase, start)
    } by {
      finds_phrase(postings, phrase, version, text, start)
    }
  }

  prove every place in starts {
    if place.version == version { place.position < text.size }
  } by {
    prove has_place(starts, version, place.position)
  }

  counts_positions(starts, version, text.size)
}
