// What's saved of a session, which is enough to rebuild it after a reload.
import json { Json }
import ./parade { pause_count }
import ./session { Session }

// The page's first version didn't save `has_moved_on`.
pub data Bookmark { seed: Int, picks: List<Int>, has_moved_on: Bool? = none }
pub Bookmark is Json

pub fn Bookmark.at(session: Session) -> Bookmark {
  Bookmark { seed: session.seed, picks: session.picks(), has_moved_on: session.has_moved_on() }
}

pub fn Bookmark.open(self) -> Session {
  Session.resume(@seed, @picks, @has_moved_on else (@picks.size >= pause_count))
}

// Any session comes back just as it was, except that a march comes back at its end.
pub proof fn a_reload_keeps_the_place(session: Session) {
  spec resumed = Bookmark.at(session).open()
  claim resumed.seed == session.seed and resumed.parade == session.parade
  claim resumed.answers == session.answers and resumed.round == session.round
  claim resumed.phase == if session.phase == :marching { :asking } else { session.phase }
}

pub proof fn a_bookmark_reads_back(bookmark: Bookmark) {
  claim json.try_decode<Bookmark>(json.encode(bookmark)) == bookmark
}

test "a bookmark from the first version opens at its last replay, or at the chart" {
  expect json.decode<Bookmark>(`{"seed":7,"picks":[]}`).open().phase == :waiting
  expect json.decode<Bookmark>(`{"seed":7,"picks":[4,0]}`).open().phase == :revealed
  expect Bookmark { seed: 7, picks: List.filled(24, 2) }.open().phase == :finished
}
