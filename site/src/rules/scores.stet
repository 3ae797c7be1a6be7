// The results that the browser remembers, with the latest first.
import json { Json }

pub data Score { seed: Int, percent: Int }
pub Score is Json

const scores_kept = 6

pub fn remember(edit scores: List<Score>, score: Score) {
  // The new result goes in front of the five before it, and only older ones are forgotten.
  claim scores == [score] + (old scores)[..min(old scores.size, 5)]

  // A parade is listed once, however often it's finished.
  claim scores.count(other => other.seed == score.seed)
    == max(1, (old scores).count(other => other.seed == score.seed))

  scores.insert(0, score)
  scores.truncate(min(scores.size, scores_kept))
}
