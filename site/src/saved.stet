// What the browser remembers.
import json
import storage
import ./rules/bookmark { Bookmark }
import ./rules/record { Record }
import ./rules/salvage
import ./rules/scores { Score }
import ./rules/session { Session }

const scores_key = "scores"

// Each tab has a parade of its own, and they all share the scores.
live place =
  storage.slot("parade", Bookmark { seed: 0, picks: [] }, area: :session, shows_notice: false)

// This is only read. After a save of its own that failed, a slot stops following the storage.
live results = storage.slot(
  scores_key,
  List<Score>(),
  from_text: salvage.read_all,
  on.outside_change: count_as_saved(stored()),
)

// The results that this tab couldn't save, with the latest first.
var unsaved = List<Score>()

pub live record = Record(@unsaved + @results.value)
pub live combined = @record.combined()
pub live unsaved_seeds = @unsaved.map(score => score.seed)

pub fn last_place() -> Session? { @place.found.map(found => found.open()) }
pub fn keep_place(session: Session) { @place.set(Bookmark.at(session)) }

pub fn add_score(score: Score) {
  scores.remember(edit @unsaved, score)
  save_what_fits()
}

// If the storage refuses the shorter list, this changes nothing and returns false.
pub fn forget(seed: Int) -> Bool {
  var kept = stored()
  if kept.any(score => score.seed == seed) {
    scores.forget(edit kept, seed)
    if not store(kept) { return false }
  }

  scores.forget(edit @unsaved, seed)
  save_what_fits()
  true
}

// This takes any copies that were set aside too. Even full storage lets a key be removed.
pub fn forget_all() {
  for key in Storage.keys(:local) {
    if key.cut('.').0 == scores_key { _ = Storage.set(:local, key, none) }
  }

  @unsaved.clear()
}

// The latest goes first, so that a parade with room for itself isn't held up by earlier ones.
fn save_what_fits() {
  kept = stored()
  count_as_saved(kept)
  for count in reverse 1..=@unsaved.size {
    listed = Record(@unsaved[..count] + copy kept).listed
    if store(listed) { return count_as_saved(listed) }
  }
}

// A duplicate of this tab may have saved one of its parades, and may go on to forget it.
fn count_as_saved(kept: [Score]) {
  for score in kept { scores.forget(edit @unsaved, score.seed) }
}

// What's saved at this moment, which the slot may not have heard of yet.
fn stored() -> List<Score> {
  salvage.read_all(Storage.get(:local, scores_key) else "") else []
}

// Text that can't be read is set aside, if there's room left for it.
fn store(kept: [Score]) -> Bool {
  replaced = Storage.get(:local, scores_key)
  text = if kept.is_empty() { none } else { json.encode(kept) }
  if not Storage.set(:local, scores_key, text) { return false }
  if replaced is some(unread) and salvage.read_all(unread) is none {
    _ = Storage.set(:local, "{scores_key}.unread", unread)
  }

  true
}
