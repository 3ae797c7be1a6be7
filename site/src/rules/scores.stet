// The results that the browser remembers, with the latest first.
import json { Json }
import ./parade { Parade, pause_count }
import ./pull
import ./session { Session, could_be_played }

// A score is a parade's result as it's saved. One from before there was a record has no picks, and
// nor has one whose picks are unreadable.
pub data Score { seed: Int, percent: Int, picks: List<Int>? = none }
pub Score is Json

pub fn Score.of(session: Session) -> Score {
  require session.is_complete()

  // Every parade that's played to its last pick counts, and has the picks that were made.
  claim counts(result) and result.seed == session.seed and result.picks == session.picks()

  percent = pull.measure(session.answers).percent()
  Score { seed: session.seed, percent, picks: session.picks() }
}

// A result counts if it has a pick for each pause, of someone who was in that crowd.
pub spec fn counts(score: Score) -> Bool {
  score.picks is some(picks) and picks.size == 24 and could_be_played(picks, Parade(score.seed))
}

// The finished parade, if this result counts.
pub fn Score.open(self) -> Session? {
  claim (result is not none) == counts(self)
  claim if result is some(session) {
    session.phase == :finished and session.seed == @seed and session.picks() == @picks
  }

  picks = try @picks
  if picks.size != pause_count { return none }
  session = Session.resume(@seed, picks, true)
  if session.is_complete() { session } else { none }
}

const scores_kept = 6

pub fn remember(edit scores: List<Score>, score: Score) {
  // A new parade's result goes in front of the five before it, and only older ones are forgotten.
  spec is_new = every other in old scores { other.seed != score.seed }
  claim if is_new { scores == [score] + (old scores)[..min(old scores.size, 5)] }
  claim if not is_new { scores == old scores }

  // A parade is listed once, however often it's finished.
  claim scores.count(other => other.seed == score.seed)
    == max(1, (old scores).count(other => other.seed == score.seed))

  // A duplicated tab can finish the same parade again, by which time its answers have been seen.
  if scores.any(other => other.seed == score.seed) { return }
  scores.insert(0, score)
  scores.truncate(min(scores.size, scores_kept))
}

pub spec fn is_listed_once_each(listed: [Score]) -> Bool {
  every later in 0..listed.size {
    every earlier in 0..later { listed[earlier].seed != listed[later].seed }
  }
}

// Anything may have been saved, so this adds the results again by the ordinary rules.
pub fn latest_six(scores: [Score]) -> List<Score> {
  claim result.size <= 6 and is_listed_once_each(result)
  claim every score in result { scores.has(score) }
  claim if is_listed_once_each(scores) { result == scores[..min(scores.size, 6)] }

  var kept = List<Score>()
  for score in reverse scores { remember(edit kept, score) }
  kept
}

pub fn forget(edit scores: List<Score>, seed: Int) {
  // That parade is gone, and all the others stay, in order.
  claim scores == (old scores).filter(score => score.seed != seed)

  scores.retain(score => score.seed != seed)
}

test "a result from before there was a record is read, doesn't count, and is written as it was" {
  text = `{"seed":100,"percent":22}`
  score = json.decode<Score>(text)
  expect score.percent == 22 and score.open() is none and json.encode(score) == text
}
