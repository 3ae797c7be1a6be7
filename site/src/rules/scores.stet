// The results that the browser remembers, with the latest first.
import json { Json }
import ./parade { Parade, pause_count }
import ./pull
import ./session { Session, could_be_played }

// A result from before there was a record has no picks, and nor has one whose picks are unreadable.
pub data Score { seed: Int, percent: Int, picks: List<Int>? = none }
pub Score is Json

pub fn Score.of(session: Session) -> Score {
  require session.is_complete()

  // Every parade that's played to its last pick counts, and has the picks that were made.
  claim counts(result) and result.seed == session.seed and result.picks == session.picks()

  percent = pull.measure(session.answers).percent()
  Score { seed: session.seed, percent, picks: session.picks() }
}

// A result counts if it has a pick for each pause, of someone who was in that crowd.
pub spec fn counts(score: Score) -> Bool {
  score.picks is some(picks) and picks.size == 24 and could_be_played(picks, Parade(score.seed))
}

// The finished parade, if this result counts.
pub fn Score.open(self) -> Session? {
  claim (result is not none) == counts(self)
  claim if result is some(session) {
    session.phase == :finished and session.seed == @seed and session.picks() == @picks
  }

  picks = try @picks
  if picks.size != pause_count { return none }
  session = Session.resume(@seed, picks, true)
  if session.is_complete() { session } else { none }
}

// The results in a saved text, or none if nothing in it can be read.
pub fn read_all(text: Str) -> List<Score>? {
  if json.try_decode<List<Score>>(text) is some(scores) { return scores }
  salvaged = entries_in(text).filter_map(entry => read_one(entry))
  if salvaged.is_empty() { none } else { salvaged }
}

// If the text isn't even JSON, this goes by the braces, since a result has just one pair.
fn entries_in(text: Str) -> List<Text> {
  if json.try_decode<List<json.RawJson>>(text) is some(entries) {
    return entries.map(entry => entry.json())
  }

  text.split('{').list().filter(piece => piece.contains("seed")).map(piece => {
    (inside, rest) = piece.cut('}')
    if rest is none { "\{{inside}" } else { "\{{inside}\}" }
  })
}

data WithoutPicks is Json { seed: Int, percent: Int }

// A result whose picks can't be read is taken to have none.
fn read_one(entry: Str) -> Score? {
  if json.try_decode<Score>(entry) is some(score) { return score }
  rest = try (json.try_decode<WithoutPicks>(entry) else read_up_to_picks(entry))
  Score { seed: rest.seed, percent: rest.percent }
}

// The picks are written last, so what's before them can be read even if they aren't JSON.
fn read_up_to_picks(entry: Str) -> WithoutPicks? {
  (before, some(_)) = entry.cut_text(`,"picks"`) else return none
  json.try_decode<WithoutPicks>("{before}\}")
}

pub proof fn scores_read_back(scores: List<Score>) { claim read_all(json.encode(scores)) == scores }

const scores_kept = 6

pub fn remember(edit scores: List<Score>, score: Score) {
  // A new parade's result goes in front of the five before it, and only older ones are forgotten.
  spec is_new = every other in old scores { other.seed != score.seed }
  claim if is_new { scores == [score] + (old scores)[..min(old scores.size, 5)] }
  claim if not is_new { scores == old scores }

  // A parade is listed once, however often it's finished.
  claim scores.count(other => other.seed == score.seed)
    == max(1, (old scores).count(other => other.seed == score.seed))

  // A duplicated tab can finish the same parade again, by which time its answers have been seen.
  if scores.any(other => other.seed == score.seed) { return }
  scores.insert(0, score)
  scores.truncate(min(scores.size, scores_kept))
}

pub fn forget(edit scores: List<Score>, seed: Int) {
  // That parade is gone, and all the others stay, in order.
  claim scores == (old scores).filter(score => score.seed != seed)

  scores.retain(score => score.seed != seed)
}

test "a result from before there was a record is read, doesn't count, and is written as it was" {
  text = `{"seed":100,"percent":22}`
  score = json.decode<Score>(text)
  expect score.percent == 22 and score.open() is none and json.encode(score) == text
}
