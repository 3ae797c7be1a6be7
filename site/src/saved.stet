// What the browser remembers.
import json { Json }
import storage
import ./rules/bookmark { Bookmark }
import ./rules/session { Session }

data Score { seed: Int, percent: Int }
Score is Json

const scores_kept = 6

// Each tab has a parade of its own, and they all share the scores.
live place =
  storage.slot("parade", Bookmark { seed: 0, picks: [] }, area: :session, shows_notice: false)

live scores = storage.slot("scores", List<Score>(), shows_notice: false)

pub fn last_place() -> Session? { @place.found.map(found => found.open()) }
pub fn keep_place(session: Session) { @place.set(Bookmark.at(session)) }

pub fn add_score(seed: Int, percent: Int) {
  @scores.change(it => {
    it.insert(0, Score { seed, percent })
    it.truncate(min(it.size, scores_kept))
  })
}

// The pulls of the parades other than this one, with the latest first.
pub fn other_pulls(seed: Int) -> List<Int> {
  @scores.value.filter(score => score.seed != seed).map(score => score.percent)
}
