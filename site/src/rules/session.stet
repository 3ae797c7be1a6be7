// One player's way through one parade.
import ./heads { Head }
import ./parade { Parade, pause_count }
import ./pauses { Pause }

// Each round is marching, then asking, then revealed.
pub type Phase = waiting | marching | asking | revealed | finished

pub data Answer { pause: Pause, picked: Int } where pause.level.has_place(picked)

pub fn Answer.is_right(self) -> Bool { @picked == @pause.watched }

// How many degrees to the right of the watched spectator the pick was.
pub fn Answer.miss(self) -> Int {
  claim (result == 0) == @is_right()
  claim (result > 0) == (@picked > @pause.watched)
  claim result == (@picked - @pause.watched) * @pause.level.least_gap

  // The two ends of a crowd are 48° apart.
  claim -48 <= result <= 48

  @pause.level.bearing(@picked) - @pause.gaze()
}

pub type Session {
  pub readonly seed: Int,
  pub readonly parade: Parade,
  pub readonly answers: List<Answer> = [],
  pub readonly phase: Phase = :waiting,
  pub readonly round: Int = 0,
}
  claim 0 <= @round < pause_count
  claim if @phase == :waiting { @round == 0 }
  // The seed is enough to deal the same parade again.
  claim @parade == Parade(@seed)
  // Each round that's been played has just one answer, which is to that round's pause.
  claim @answers.size == if @phase is :revealed | :finished { @round + 1 } else { @round }
  claim every i in 0..@answers.size { @answers[i].pause == @parade.pauses[i] }
  // No round can be skipped.
  claim if @phase == :finished { @answers.size == pause_count }

pub fn Session.new(seed: Int) -> Session { Session { seed, parade: Parade(seed) } }

pub spec fn could_be_played(picks: [Int], parade: Parade) -> Bool {
  picks.size <= pause_count and every i, place in picks { parade.pauses[i].level.has_place(place) }
}

// Plays saved picks again by the ordinary rules, and stops at any that those refuse.
pub fn Session.resume(seed: Int, picks: [Int], has_moved_on: Bool) -> Session {
  claim result.seed == seed

  // Whatever was saved, no pick is made up.
  claim result.answers.size <= picks.size
  claim every i, answer in result.answers { answer.picked == picks[i] }

  // If the picks could have been played, none is lost.
  claim if could_be_played(picks, Parade(seed)) {
    result.answers.size == picks.size and result.has_moved_on() == has_moved_on
  }

  claim result.phase != :marching

  var session = Session(seed)
  for round, place in picks {
    invariant session.seed == seed and session.answers.size == round and not session.has_moved_on()
    invariant every i, answer in session.answers { answer.picked == picks[i] }

    session.skip_march()
    if not session.pick(place) { return session }
  }

  if has_moved_on { session.skip_march() }
  session
}

// Goes straight from the welcome or a replay to the next pause, or else to the chart.
fn Session.skip_march(edit self) {
  claim @seed == old @seed and identical(@answers, old @answers)
  claim @phase == if @is_complete() { :finished } else { :asking }

  @start()
  @move_on()
  @halt()
}

// Whether the player has left the latest pick's replay, or the welcome if there's been no pick.
pub fn Session.has_moved_on(self) -> Bool { @phase is not :waiting | :revealed }

pub fn Session.pause(self) -> Pause { @parade.pauses[@round] }
pub fn Session.head(self) -> Head { @parade.head_at(@round) }
pub fn Session.is_last_round(self) -> Bool { @round == pause_count - 1 }
pub fn Session.is_complete(self) -> Bool { @answers.size == pause_count }
pub fn Session.picks(self) -> List<Int> { @answers.map(answer => answer.picked) }

// How many of the picks so far were right.
pub fn Session.found(self) -> Int { @answers.count(answer => answer.is_right()) }

// This round's answer, once it has been given.
pub fn Session.answer(self) -> Answer? { @answers.get(@round) }

pub fn Session.start(edit self) {
  claim self
    == if old @phase == :waiting { Session { ..old self, phase: :marching } } else { old self }

  if @phase == :waiting { @phase = :marching }
}

pub fn Session.halt(edit self) {
  claim self
    == if old @phase == :marching { Session { ..old self, phase: :asking } } else { old self }

  if @phase == :marching { @phase = :asking }
}

// Returns false if the mayor isn't waiting for a pick, or if nobody stands at that place.
pub fn Session.pick(edit self, place: Int) -> Bool {
  claim result == (old @phase == :asking and (old @pause()).level.has_place(place))
  claim if result {
    @answers == old @answers + [Answer { pause: old @pause(), picked: place }]
  }

  claim @seed == old @seed and if result { @phase == :revealed }
  claim if not result { identical(self, old self) }

  if @phase != :asking or not @pause().level.has_place(place) { return false }
  @answers.push(Answer { pause: @pause(), picked: place })
  @phase = :revealed
  true
}

pub fn Session.move_on(edit self) {
  claim @seed == old @seed and identical(@answers, old @answers)
  claim if old @phase == :revealed {
    @phase == if @answers.size == 24 { :finished } else { :marching }
  } else {
    identical(self, old self)
  }

  if @phase != :revealed { return }
  if @is_last_round() {
    @phase = :finished
  } else {
    @round += 1
    @phase = :marching
  }
}

// The gaps are written out here, so that a slip in the table of levels can't narrow them.
pub proof fn nobody_stands_near_the_watched_spectator(session: Session, place: Int) {
  require session.pause().level.has_place(place), place != session.pause().watched
  claim (session.pause().level.bearing(place) - session.pause().gaze()).abs()
    >= [12, 8, 6][session.round / 8]
}

// One head is on stage for four rounds, and none of its parts comes back in another round.
pub proof fn each_head_is_new(first: Session, second: Session) {
  require first.seed == second.seed
  claim if first.round / 4 == second.round / 4 {
    first.head() == second.head()
  } else {
    first.head().sockets != second.head().sockets
      and first.head().pupils != second.head().pupils
      and first.head().nose != second.head().nose
  }
}

// Whoever finishes has answered twelve left turns and twelve right turns.
pub proof fn finished_session_is_balanced(session: Session) {
  require session.phase == :finished
  claim session.answers.count(answer => answer.pause.turn < 0) == 12
  claim session.answers.count(answer => answer.pause.turn > 0) == 12

  prove session.answers.map(answer => answer.pause) == session.parade.pauses
}
