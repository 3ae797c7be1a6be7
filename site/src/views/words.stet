// The sentences that depend on how the game has gone.
import ../model/townsfolk { crowd_at }
import ../rules/heads { Head }
import ../rules/pull
import ../rules/session { Answer }

pub fn features(head: Head) -> Text {
  "{head.sockets.title}, {head.pupils.title} and {head.nose.title}"
}

pub fn angle(degrees: Int) -> Text {
  if degrees == 0 { return "0°" }
  "{degrees.abs()}° {if degrees < 0 { "left" } else { "right" }}"
}

pub fn outcome(round: Int, answer: Answer) -> Text {
  watched = crowd_at(round, answer.pause.level)[answer.pause.watched].person.name
  if answer.is_right() { "Yes, {watched}!" } else { "It was {watched}." }
}

pub fn explanation(answer: Answer) -> Text {
  nose = "His nose pointed {angle(answer.pause.turn)}"
  miss = angle(pull.miss(answer))
  match pull.lean(answer) {
    :exact => "{nose}, and it didn’t fool you."
    :toward => "{nose}, and your pick went with it, {miss} of his gaze."
    :away => "{nose}, and your pick went against it, {miss} of his gaze."
  }
}
