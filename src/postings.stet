// The words of the index, and their positions. It knows no paths: each version of a note that's
// added gets a new number, and a phrase is only ever matched within one number.
import bytes { Bytes }
import ./queries { Phrase }

pub type VersionId = u32

data Place { version: VersionId, position: u32 }

// Each word's places are sorted by version, and then by position.
pub type Postings { places: Map<Text, List<Place>> = Map(), pub readonly version_count: Size = 0 }
  // So a version that's added starts with no words but its own.
  claim every _, places in @places {
    every place in places { place.version < @version_count }
  }

pub Postings is Bytes

pub fn Postings.new() -> Postings { Postings {} }

// Adds a version's words, and returns its number. A version that it replaces keeps its places until
// the next `keep_only`, so an edit costs only as much as the note is long.
pub fn Postings.add(edit self, keys: [Text]) -> VersionId {
  claim result == old @version_count and @version_count == result + 1

  version = VersionId(@version_count)
  @version_count += 1
  for position, key in keys {
    @places.get_or_insert(key, []).push(Place { version, position: u32(position) })
  }

  version
}

fn Place.is_before(self, version: VersionId, position: Int) -> Bool {
  @version < version or (@version == version and @position < position)
}

// Returns the starts that have one of `places` exactly `offset` words later.
fn followed_by(starts: [Place], places: [Place], offset: Size) -> List<Place> {
  // A phrase never goes on in another version.
  claim every start in result {
    starts.has(start) and any place in places {
      place.version == start.version and place.position == start.position + offset
    }
  }

  var kept = List<Place>(), next = 0
  for start in starts {
    wanted = Int(start.position) + offset
    while next < places.size and places[next].is_before(start.version, wanted) { next += 1 }
    place = places.get(next) else break
    if place.version == start.version and place.position == wanted { kept.push(start) }
  }

  kept
}

fn Postings.starts_of(self, phrase: Phrase) -> List<Place> {
  var starts = copy (@places.get(phrase[0]) else return [])
  for offset in 1..phrase.size {
    places = @places.get(phrase[offset]) else return []
    starts = followed_by(starts, places, offset)
  }

  starts
}

// Returns how many times each version has the phrase, by the version's number.
pub fn Postings.counts(self, phrase: Phrase) -> List<Size> {
  var counts = List.filled(@version_count, Size(0))
  for start in @starts_of(phrase) { counts[start.version] += 1 }
  counts
}

// Drops every version that isn't in `live`, and numbers the others from 0 again, in the same order.
// Returns each version's new number, by its old one.
pub fn Postings.keep_only(edit self, live: Set<VersionId>) -> List<VersionId?> {
  var renumbered = List<VersionId?>(), kept = 0
  for version in 0..@version_count {
    invariant every number in renumbered { number is none or (number is some(id) and id < kept) }

    is_live = live.has(VersionId(version))
    renumbered.push(if is_live { VersionId(kept) } else { none })
    kept += Int(is_live)
  }

  if kept == @version_count { return renumbered }

  var remaining = Map<Text, List<Place>>()
  for word, places in take replace(edit @places, Map()) {
    moved = renumber(places, renumbered)
    if not moved.is_empty() { remaining[word] = moved }
  }

  @places = remaining
  @version_count = kept
  renumbered
}

fn renumber(places: [Place], renumbered: [VersionId?]) -> List<Place> {
  claim every place in result { renumbered.has(place.version) }

  places.filter_map(place => Place { ..place, version: try renumbered[place.version] })
}
