// What the browser remembers.
import storage
import ./rules/bookmark { Bookmark }
import ./rules/record { Record }
import ./rules/scores { Score }
import ./rules/session { Session }

// Each tab has a parade of its own, and they all share the scores.
live place =
  storage.slot("parade", Bookmark { seed: 0, picks: [] }, area: :session, shows_notice: false)

live results = storage.slot("scores", List<Score>(), shows_notice: false)

pub live record = Record(@results.value)
pub live combined = @record.combined()

pub fn last_place() -> Session? { @place.found.map(found => found.open()) }
pub fn keep_place(session: Session) { @place.set(Bookmark.at(session)) }

pub fn add_score(score: Score) { @results.change(it => scores.remember(edit it, score)) }
