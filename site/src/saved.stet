// What the browser remembers.
import json
import storage
import ./rules/bookmark { Bookmark }
import ./rules/record { Record }
import ./rules/scores { Score }
import ./rules/session { Session }

const scores_key = "scores"

// Each tab has a parade of its own, and they all share the scores.
live place =
  storage.slot("parade", Bookmark { seed: 0, picks: [] }, area: :session, shows_notice: false)

live results = storage.slot(scores_key, List<Score>(), shows_notice: false)

// The results that this tab couldn't save, with the latest first.
var unsaved = List<Score>()

pub live record = Record(@results.value)
pub live combined = @record.combined()

pub fn last_place() -> Session? { @place.found.map(found => found.open()) }
pub fn keep_place(session: Session) { @place.set(Bookmark.at(session)) }

pub fn add_score(score: Score) {
  @results.change(it => scores.remember(edit it, score))
  if @results.has_failed { @unsaved.insert(0, score) } else { @unsaved.clear() }
}

// A slot shows a change even if it couldn't be saved, and a reload would then bring the parade
// back. So this goes to the storage itself. If that refuses, it changes nothing and returns false.
pub fn forget(seed: Int) -> Bool {
  var stored = json.try_decode<List<Score>>(Storage.get(:local, scores_key) else "") else []
  if stored.any(score => score.seed == seed) {
    scores.forget(edit stored, seed)
    text = if stored.is_empty() { none } else { json.encode(stored) }
    if not Storage.set(:local, scores_key, text) { return false }
  }

  // The slot follows the storage, unless it's holding parades that didn't fit. They may fit now.
  scores.forget(edit @unsaved, seed)
  if @results.has_failed { @results.set(Record(@unsaved + stored).listed) }
  if not @results.has_failed { @unsaved.clear() }
  true
}

// Even full storage lets a key be removed.
pub fn forget_all() {
  _ = Storage.set(:local, scores_key, none)
  @unsaved.clear()
  if @results.has_failed { @results.set([]) }
}
