// The words of the index, and their positions. It knows no paths: each version of a note that's
// added gets a new number, and a phrase is only ever matched within one number.
part proofs/postings

import bytes { Bytes }
import ./queries { Pattern, Phrase, Term }
import ./words { Word }

pub type VersionId = u32

data Place { version: VersionId, position: u32 }

pub type Postings { places: Map<Text, List<Place>> = Map(), pub readonly version_count: Size = 0 }
  // So a version that's added starts with no words but its own.
  claim every _, places in @places {
    every place in places { place.version < @version_count }
  }

  claim every _, places in @places { is_in_order(places) }

// By version and then by position, with no place twice.
spec fn is_in_order(places: [Place]) -> Bool {
  every at in 1..places.size { comes_before(places[at - 1], places[at]) }
}

spec fn comes_before(first: Place, second: Place) -> Bool {
  first.version < second.version
    or (first.version == second.version and first.position < second.position)
}

spec fn has_place(places: [Place], version: Int, position: Int) -> Bool {
  any place in places { place.version == version and place.position == position }
}

spec fn Postings.has(self, key: Text, version: Int, position: Int) -> Bool {
  @places.get(key) is some(places) and has_place(places, version, position)
}

// Whether the version has exactly the words of `text`, each at its position.
pub spec fn Postings.holds(self, version: Int, text: [Word]) -> Bool {
  0 <= version < @version_count and every key: Text, position: Int {
    @has(key, version, position) == (0 <= position < text.size and text[position].key == key)
  }
}

pub Postings is Bytes

pub fn Postings.new() -> Postings { Postings {} }

// Counts the words of all of its versions.
pub fn Postings.size(self) -> Int { @places.map((_, places) => Int(places.size)).sum() }

// Adds a version's words, and returns its number. A version that it replaces keeps its places until
// the next `keep_only`, so an edit costs only as much as the note is long.
pub fn Postings.add(edit self, text: [Word]) -> VersionId {
  claim result == old @version_count and @version_count == result + 1
  claim @holds(result, text)
  claim every other: VersionId, held: List<Word> {
    if (old self).holds(other, held) { @holds(other, held) }
  }

  version = VersionId(@version_count)
  @version_count += 1
  for position, word in text {
    invariant every _, places in @places {
      is_in_order(places) and every place in places {
        place.version < version or (place.version == version and place.position < position)
      }
    }

    invariant every key: Text, other: Int, at: Int {
      @has(key, other, at)
        == if other == version {
          0 <= at < position and text[at].key == key
        } else {
          (old self).has(key, other, at)
        }
    }

    @places.get_or_insert(word.key, []).push(Place { version, position: u32(position) })
  }

  version
}

fn Place.is_before(self, version: VersionId, position: Int) -> Bool {
  @version < version or (@version == version and @position < position)
}

// Returns the starts that have one of `places` exactly `offset` words later.
fn followed_by(starts: [Place], places: [Place], offset: Size) -> List<Place> {
  proved require is_in_order(starts) and is_in_order(places)

  claim result == starts.filter(start => has_place(places, start.version, start.position + offset))
  claim is_in_order(result)

  // A phrase never goes on in another version.
  claim every start in result {
    starts.has(start) and any place in places {
      place.version == start.version and place.position == start.position + offset
    }
  }

  proof pairs_are_in_order(starts)
  proof pairs_are_in_order(places)
  var kept = List<Place>(), next = 0
  for done, start in starts {
    invariant kept
      == starts[..done].filter(start => has_place(places, start.version, start.position + offset))
    invariant every passed in places[..next] {
      every later in starts[done..] { passed.is_before(later.version, later.position + offset) }
    }

    wanted = Int(start.position) + offset
    while next < places.size and places[next].is_before(start.version, wanted) { next += 1 }
    place = places.get(next) else break
    if place.version == start.version and place.position == wanted { kept.push(start) }
  }

  kept
}

// The order of places as one number, which sorts much faster than a pair.
fn Place.order(self) -> Int { (Int(@version) - (1 << 31)) * (1 << 32) + @position }

fn in_order(take places: List<Place>) -> List<Place> {
  claim is_in_order(result)
  claim every version: Int, position: Int {
    has_place(result, version, position) == has_place(old places, version, position)
  }

  places.sort_by_int(place => place.order())
  places.dedup()
  places
}

spec fn Postings.has_fit(self, pattern: Pattern, version: Int, position: Int) -> Bool {
  any key, places in @places { pattern.fits(key) and has_place(places, version, position) }
}

fn Postings.places_of(self, pattern: Pattern) -> List<Place> {
  claim is_in_order(result)
  claim every version: Int, position: Int {
    has_place(result, version, position) == @has_fit(pattern, version, position)
  }

  if not pattern.is_beginning { return copy (@places.get(pattern.key) else return []) }

  var found = List<Place>()
  for key, places in @places {
    invariant every version: Int, position: Int {
      has_place(found, version, position) == any seen, listed in @places {
        not _rest.has(seen) and pattern.fits(seen) and has_place(listed, version, position)
      }
    }

    if pattern.accepts(key) { found.extend(places) }
  }

  in_order(found)
}

spec fn Postings.has_phrase(self, phrase: [Pattern], version: Int, start: Int) -> Bool {
  every offset, pattern in phrase { @has_fit(pattern, version, start + offset) }
}

fn Postings.starts_of(self, phrase: Phrase) -> List<Place> {
  claim is_in_order(result)
  claim every version: Int, start: Int {
    has_place(result, version, start) == @has_phrase(phrase, version, start)
  }

  var starts = @places_of(phrase[0])
  for offset in 1..phrase.size {
    // What's left are the starts of the phrase's first `offset` words.
    invariant every version: Int, start: Int {
      has_place(starts, version, start) == @has_phrase(phrase[..offset], version, start)
    }

    pattern = phrase[offset]
    if pattern.is_beginning {
      starts = followed_by(starts, @places_of(pattern), offset)
    } else {
      // A whole word's places needn't be copied.
      places = @places.get(pattern.key) else return []
      starts = followed_by(starts, places, offset)
    }
  }

  starts
}

spec fn Postings.has_term(self, term: [Phrase], version: Int, start: Int) -> Bool {
  any phrase in term { @has_phrase(phrase, version, start) }
}

fn Postings.starts_of_any(self, term: Term) -> List<Place> {
  claim is_in_order(result)
  claim every version: Int, start: Int {
    has_place(result, version, start) == @has_term(term, version, start)
  }

  if term is [only] { return @starts_of(only) }
  in_order(term.flat_map(phrase => @starts_of(phrase)))
}

// Returns how many times each version has the term, by the version's number.
pub fn Postings.counts(self, term: Term) -> List<Size> {
  claim result.size == @version_count
  claim every version: VersionId, text: List<Word> {
    if @holds(version, text) { result[version] == queries.occurrences(text, term) }
  }

  var counts = List.filled(@version_count, Size(0))
  starts = @starts_of_any(term)
  for done, start in starts {
    invariant every version, count in counts {
      count == starts[..done].count(place => place.version == version)
    }

    counts[start.version] += 1
  }

  prove every version: VersionId, text: List<Word> {
    if @holds(version, text) { counts[version] == queries.occurrences(text, term) }
  } by {
    counts_occurrences(self, starts, term, version, text)
  }

  counts
}

// Drops every version that isn't in `live`, and numbers the others from 0 again, in the same order.
// Returns each version's new number, by its old one.
pub fn Postings.keep_only(edit self, live: Set<VersionId>) -> List<VersionId?> {
  claim result.size == old @version_count
  claim every version, number in result {
    if number is some(id) {
      live.has(VersionId(version)) and id < @version_count
    } else {
      not live.has(VersionId(version))
    }
  }

  // Each version that's kept has the words that it had, and gets nobody else's.
  claim every version: VersionId, text: List<Word> {
    if (old self).holds(version, text) and result[version] is some(id) { @holds(id, text) }
  }

  var renumbered = List<VersionId?>(), kept = 0
  for version in 0..@version_count {
    invariant kept < version
      or every earlier, number in renumbered { number is some(id) and id == earlier }

    is_live = live.has(VersionId(version))
    renumbered.push(if is_live { VersionId(kept) } else { none })
    kept += Int(is_live)
  }

  if kept == @version_count { return renumbered }

  for _, edit places in @places { places = renumber(places, renumbered) }
  prove every key, before in old @places {
    @places.get(key) is some(after) and is_renumbered(before, renumbered, after)
  }

  prove every key, after in @places {
    (old @places).get(key) is some(before) and is_renumbered(before, renumbered, after)
  }

  @places.retain((_, places) => not places.is_empty())
  @version_count = kept
  renumbered
}

spec fn keeps_order(renumbered: [VersionId?]) -> Bool {
  every later in 0..renumbered.size {
    every earlier in 0..later {
      if renumbered[earlier] is some(first) and renumbered[later] is some(second) { first < second }
    }
  }
}

spec fn is_renumbered(before: [Place], renumbered: [VersionId?], after: [Place]) -> Bool {
  is_in_order(after)
    and (every place in after { renumbered.has(place.version) })
    and every version, number in renumbered {
      if number is some(id) {
        every position: Int {
          has_place(after, id, position) == has_place(before, version, position)
        }
      }
    }
}

fn renumber(places: [Place], renumbered: [VersionId?]) -> List<Place> {
  proved require is_in_order(places) and keeps_order(renumbered)

  claim is_renumbered(places, renumbered, result)

  proof pairs_are_in_order(places)
  places.filter_map(place => Place { ..place, version: try renumbered[place.version] })
}
