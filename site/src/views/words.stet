// The sentences that depend on how the game has gone.
import ../model/townsfolk { crowd_at }
import ../rules/fairness
import ../rules/flag { Flag }
import ../rules/heads { Head }
import ../rules/pull { Pull, ignores_the_head, is_whole_parade, measure }
import ../rules/session { Answer, Session }
import ../rules/verdict { Verdict }

pub fn features(head: Head) -> Text {
  "{head.sockets.title}, {head.pupils.title} and {head.nose.title}"
}

pub fn angle(degrees: Int) -> Text {
  if degrees == 0 { return "0°" }
  "{degrees.abs()}° {if degrees < 0 { "left" } else { "right" }}"
}

pub fn outcome(round: Int, answer: Answer) -> Text {
  watched = crowd_at(round, answer.pause.level)[answer.pause.watched].person.name
  if answer.is_right() { "Yes, {watched}!" } else { "It was {watched}." }
}

pub fn explanation(answer: Answer) -> Text {
  nose = "His nose pointed {angle(answer.pause.turn)}"
  miss = angle(answer.miss())
  match Flag.of(answer) {
    :exact => "{nose}, and it didn’t fool you."
    :toward => "{nose}. Your pick went toward it, {miss} of his gaze."
    :away => "{nose}. Your pick went away from it, {miss} of his gaze."
  }
}

pub fn parades(pull: Pull) -> Text { pull.parades.with_noun("parade", "parades") }

pub fn pull_and_margin(pull: Pull) -> Text {
  "{pull.percent()}%, give or take {pull.margin_percent()}"
}

pub table headline(verdict: Verdict) -> Str {
  :led     => "Led by the nose"
  :tugged  => "A gentle tug"
  :unmoved => "Nose-proof"
  :astray  => "Not the nose’s fault"
  :unclear => "Too scattered to call"
  :pushed  => "Contrary by nature"
}

// The best headline goes to just those who found at least half, and whose figures clear them.
pub proof fn nose_proof_is_earned(answers: [Answer]) {
  require is_whole_parade(answers)

  spec pull = measure(answers)
  spec found_half =
    2 * answers.count(answer => answer.picked == answer.pause.watched) >= answers.size
  spec has_no_lean = pull.percent().abs() <= pull.margin_percent()
  spec is_cleared = has_no_lean and pull.percent().abs() + pull.margin_percent() <= 20
  claim (headline(Verdict.of(pull)) == "Nose-proof") == (is_cleared and found_half)

  // Anyone else with no clear lean is told what they lacked.
  claim (headline(Verdict.of(pull)) == "Not the nose’s fault") == (is_cleared and not found_half)
  claim (headline(Verdict.of(pull)) == "Too scattered to call") == (has_no_lean and not is_cleared)
}

pub proof fn ignoring_the_head_is_never_blamed_on_it(session: Session) {
  require session.phase == :finished, ignores_the_head(session.answers)
  claim is_whole_parade(session.answers)
  claim headline(Verdict.of(measure(session.answers)))
    == if session.found() >= 12 { "Nose-proof" } else { "Not the nose’s fault" }

  fairness.ignoring_the_head_scores_zero(session)
}

pub fn meaning(pull: Pull) -> Text {
  shift = "For every 10° that he turned his head, your pick slid {(F64(pull.percent().abs()) / 10.0).to_fixed(1)}°"
  match Verdict.of(pull) {
    :led | :tugged => "{shift} the same way."
    :pushed => "{shift} the other way. You may be reading where the pupils sit in their sockets."
    :unmoved => "Your picks showed no clear lean with his nose, or against it."
    :astray => "Your picks showed no clear lean with his nose, but you found fewer than half. "
      + "Watch his pupils, and try again."
    :unclear =>
      "Your picks varied too much to tell a pull from luck. Try again, and take your time."
  }
}
