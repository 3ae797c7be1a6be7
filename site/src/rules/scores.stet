// The results that the browser remembers, with the latest first.
import json { Json }

pub data Score { seed: Int, percent: Int }
pub Score is Json

const scores_kept = 6

pub fn remember(edit scores: List<Score>, score: Score) {
  // A new parade's result goes in front of the five before it, and only older ones are forgotten.
  spec is_new = every other in old scores { other.seed != score.seed }
  claim if is_new { scores == [score] + (old scores)[..min(old scores.size, 5)] }
  claim if not is_new { scores == old scores }

  // A parade is listed once, however often it's finished.
  claim scores.count(other => other.seed == score.seed)
    == max(1, (old scores).count(other => other.seed == score.seed))

  // A duplicated tab can finish the same parade again, by which time its answers have been seen.
  if scores.any(other => other.seed == score.seed) { return }
  scores.insert(0, score)
  scores.truncate(min(scores.size, scores_kept))
}
