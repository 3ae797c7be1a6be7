// Proves that the measure can't blame the nose for a habit that has nothing to do with it.
import ./pauses { is_paired }
import ./pull { drag, ignores_the_head, is_whole_parade, measure }
import ./session { Answer, Session }
import ./verdict { Verdict }

// However wrong such a player's picks are, their pull is 0%, and the verdict has no doubt of it.
pub proof fn ignoring_the_head_scores_zero(session: Session) {
  require session.phase == :finished, ignores_the_head(session.answers)
  claim is_whole_parade(session.answers)
  claim measure(session.answers).percent() == 0 and measure(session.answers).margin_percent() == 0
  claim Verdict.of(measure(session.answers)) is :unmoved | :astray

  a_complete_session_can_be_measured(session)
  ignoring_the_head_gives_no_pull(session)
}

pub proof fn a_complete_session_can_be_measured(session: Session) {
  require session.is_complete()
  claim is_whole_parade(session.answers)

  prove session.answers.map(answer => answer.pause) == session.parade.pauses
  prove session.answers.sum(answer => answer.pause.turn) == 0
  prove session.answers.sum(answer => answer.pause.turn * answer.pause.turn) == 8100
  prove every answer in session.answers { pull.has_twin(answer, session.answers) } by {
    a_twin_was_answered(session.answers, answer)
  }

  prove session.answers.all(answer => pull.has_twin(answer, session.answers))
}

proof fn a_twin_was_answered(answers: [Answer], answer: Answer) {
  require is_paired(answers.map(other => other.pause)), answers.has(answer)
  claim pull.has_twin(answer, answers)
}

pub proof fn ignoring_the_head_gives_no_pull(session: Session) {
  require session.phase == :finished, ignores_the_head(session.answers)
  claim session.answers.sum(drag) == 0

  answers = session.answers
  prove answers.map(answer => answer.pause) == session.parade.pauses
  prove every answer: Answer {
    answers.count(other => other == answer) == answers.count(other => other == twin(answer))
  } by {
    twins_are_as_common(answers, answer)
  }

  prove is_permutation(answers.map(twin), answers)
  prove answers.map(twin).sum(drag) == answers.sum(drag)
  twins_drag_the_other_way(answers)
}

spec fn twin(answer: Answer) -> Answer { Answer { ..answer, pause: answer.pause.twin() } }

proof fn twins_are_as_common(answers: [Answer], answer: Answer) {
  require is_paired(answers.map(other => other.pause)), ignores_the_head(answers)
  claim answers.count(other => other == answer) == answers.count(other => other == twin(answer))

  if answers.has(answer) or answers.has(twin(answer)) {
    // This pause always got this pick, so counting the answer is counting the pause.
    prove answers.count(other => other == answer)
      == answers.count(other => other.pause == answer.pause)

    // The twin pause got that same pick every time too.
    prove answers.count(other => other == twin(answer))
      == answers.count(other => other.pause == answer.pause.twin())
  }
}

proof fn twins_drag_the_other_way(answers: [Answer]) {
  claim answers.map(twin).sum(drag) == -answers.sum(drag)

  if answers.size > 0 { twins_drag_the_other_way(answers[..answers.size - 1]) }
}
