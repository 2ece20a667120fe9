// Orders matching notes by how many terms their names have, and then by their texts' BM25: a term
// counts for more if it's rare in the folder, if the note repeats it, and if the note is short.
import bytes { Bytes }
import ./names { NotePath }
import ./queries { Query, Tally }
import ./versions { Fingerprint }

const saturation = 1.2      // How slowly a term's repeats stop adding to the score.
const length_weight = 0.75  // How much a long note is marked down.

// Each term's part of a score is rounded to a multiple of this, so that the parts add up exactly.
// Otherwise rounding could break a tie, depending on which part came first.
const score_step = 1.0 / F64(1 << 40)

// A note that matched when it was tallied, and the version that did.
pub data Candidate { path: NotePath, fingerprint: Fingerprint, tally: Tally }

// What has been learned of a folder for one query. Notes may be added in any order, whether they
// come from the index or from the disk.
pub type Ranking {
  pub readonly candidates: List<Candidate> = [],
  note_count: Size = 0,
  word_count: Size = 0,
  notes_with_term: List<Size>,
}

pub Ranking is Bytes

pub fn Ranking.new(query: Query) -> Ranking {
  Ranking { notes_with_term: List.filled(query.terms.size, 0) }
}

pub fn Ranking.add(edit self, path: NotePath, fingerprint: Fingerprint, take tally: Tally) {
  require tally.counts.size == @notes_with_term.size

  claim @candidates
    == if fingerprint.is_text and tally.is_match() {
      old @candidates + [Candidate { path, fingerprint, tally }]
    } else {
      old @candidates
    }

  // What scores are worked out from doesn't depend on names. Nor does it on unwanted terms, so the
  // notes that are left keep their order.
  claim @note_count == old @note_count + Int(tally.word_count > 0)
  claim @word_count == old @word_count + tally.word_count
  claim every term, count in tally.counts {
    @notes_with_term[term] == (old @notes_with_term)[term] + Int(tally.word_count > 0 and count > 0)
  }

  // Pictures and other attachments mustn't make the average note look short.
  if tally.word_count > 0 {
    @note_count += 1
    @word_count += tally.word_count
    for term, count in tally.counts {
      if count > 0 { @notes_with_term[term] += 1 }
    }
  }

  if fingerprint.is_text and tally.is_match() {
    @candidates.push(Candidate { path, fingerprint, tally })
  }
}

fn Ranking.score(self, tally: Tally) -> F64 {
  // If no note has any words, there's no average length.
  if tally.word_count == 0 { return 0.0 }

  relative_length = F64(tally.word_count) * F64(@note_count) / F64(@word_count)
  damping = saturation * (1.0 - length_weight + length_weight * relative_length)
  var score = 0.0
  for term, count in tally.counts {
    rarity = ((F64(@note_count) + 1.0) / (F64(@notes_with_term[term]) + 0.5)).ln()
    part = rarity * F64(count) / (F64(count) + damping)
    score += (part / score_step).round() * score_step
  }

  score
}

// Ties go by path.
pub fn Ranking.best_first(self) -> List<Candidate> {
  // No match is lost or repeated.
  claim is_permutation(result, @candidates)

  // No score puts a note ahead of one whose name has more of the terms.
  claim every at in 1..result.size {
    result[at - 1].tally.terms_in_name() >= result[at].tally.terms_in_name()
  }

  var best = @candidates.sorted_by(candidate => (-@score(candidate.tally), candidate.path[..]))
  best.sort_by_int(candidate => -candidate.tally.terms_in_name())  // Equals keep their order.
  best
}
