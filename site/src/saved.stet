// What the browser remembers: each tab's place in its own parade, and the scores that they all
// share.
//
// A tab deals with three lists of scores, each with the latest first:
// - `stored_now()` is what's in storage at this moment. Every save starts from it, so that it can't
//   undo what another tab has just done.
// - `last_heard` is that same list, as of the last change that this tab heard of. It's there for
//   the page to draw, since a view can't read storage.
// - `unsaved` has the scores that storage had no room for. Only this tab has them, until a reload.
//
// The record shows `unsaved` on top of `last_heard`. A new score joins `unsaved`, and leaves it
// once it's in storage.
import json
import storage
import ./rules/bookmark { Bookmark }
import ./rules/record { Record }
import ./rules/salvage
import ./rules/scores { Score }
import ./rules/session { Session }

live place =
  storage.slot("parade", Bookmark { seed: 0, picks: [] }, area: :session, shows_notice: false)

pub fn last_place() -> Session? { @place.found.map(found => found.open()) }
pub fn keep_place(session: Session) { @place.set(Bookmark.at(session)) }

const scores_key = "scores"

// A copy of the scores that's set aside has a key that begins like this. `store` sets aside
// "scores.unread", and earlier versions of the page could also leave "scores.replaced".
const copy_prefix = "{scores_key}."
const unread_copy_key = "{copy_prefix}unread"

// Nothing is saved through this slot, since one whose own save fails stops following the storage.
live last_heard = storage.slot(
  scores_key,
  List<Score>(),
  from_text: salvage.read_all,
  on.outside_change: drop_from_unsaved(stored_now()),
)

var unsaved = List<Score>()

pub live record = Record(@unsaved + @last_heard.value)
pub live combined = @record.combined()
pub live unsaved_seeds = @unsaved.map(score => score.seed)

pub fn add_score(score: Score) {
  scores.remember(edit @unsaved, score)
  save_what_fits()
}

// If the storage refuses the shorter list, this changes nothing and returns false.
pub fn forget(seed: Int) -> Bool {
  var kept = stored_now()
  if kept.any(score => score.seed == seed) {
    scores.forget(edit kept, seed)
    if not store(kept) { return false }
  }

  scores.forget(edit @unsaved, seed)
  save_what_fits()
  true
}

// This can't be refused, since even full storage lets a key be removed.
pub fn forget_all() {
  for key in Storage.keys(:local) {
    if key == scores_key or key.starts_with(copy_prefix) { _ = Storage.set(:local, key, none) }
  }

  @unsaved.clear()
}

// Tries all the unsaved scores, and then leaves out the oldest, one at a time. So a parade with
// room for itself isn't held up by earlier ones.
fn save_what_fits() {
  stored = stored_now()
  drop_from_unsaved(stored)
  for how_many in reverse 1..=@unsaved.size {
    kept = scores.latest_six(@unsaved[..how_many] + copy stored)
    if store(kept) { return drop_from_unsaved(kept) }
  }
}

// A parade that's in storage is no longer unsaved, even if a duplicate of this tab put it there.
// Otherwise this tab would bring it back after the duplicate forgot it.
fn drop_from_unsaved(stored: [Score]) {
  for score in stored { scores.forget(edit @unsaved, score.seed) }
}

fn stored_now() -> List<Score> {
  salvage.read_all(Storage.get(:local, scores_key) else "") else []
}

// Returns false if the storage refuses. If this replaces text that can't be read, that's set aside
// as a copy, so long as there's room left for it.
fn store(kept: [Score]) -> Bool {
  replaced = Storage.get(:local, scores_key)
  text = if kept.is_empty() { none } else { json.encode(kept) }
  if not Storage.set(:local, scores_key, text) { return false }
  if replaced is some(unread) and salvage.read_all(unread) is none {
    _ = Storage.set(:local, unread_copy_key, unread)
  }

  true
}
