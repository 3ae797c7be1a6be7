// What's saved of a session, which is enough to rebuild it after a reload.
import json { Json }
import ./parade { pause_count }
import ./session { Session }

// The page's first version didn't save `has_moved_on`.
pub data Bookmark { seed: Int, picks: List<Int>, has_moved_on: Bool? = none }
pub Bookmark is Json

pub fn Bookmark.at(session: Session) -> Bookmark {
  Bookmark { seed: session.seed, picks: session.picks(), has_moved_on: session.has_moved_on() }
}

pub fn Bookmark.open(self) -> Session {
  Session.resume(@seed, @picks, @has_moved_on else (@picks.size >= pause_count))
}

test "a bookmark from the first version opens at its last replay, or at the chart" {
  expect json.decode<Bookmark>(`{"seed":7,"picks":[]}`).open().phase == :waiting
  expect json.decode<Bookmark>(`{"seed":7,"picks":[4,0]}`).open().phase == :revealed
  expect Bookmark { seed: 7, picks: List.filled(24, 2) }.open().phase == :finished
}
