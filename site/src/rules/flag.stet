// What one pick is called, which goes by where it was beside his gaze and his nose.
import ./session { Answer }

pub table Flag | title: Str {
  toward       | "Pulled with the nose"
  exact        | "Spot on"
  away         | "Pushed against it"
}

// Whether a pick missed on the side of his gaze that the nose's line is on, or on the other.
pub fn Flag.of(answer: Answer) -> Flag {
  // Left to right, his gaze is between the pick and the nose's line just when it pushed away.
  spec picked = answer.pause.level.bearing(answer.picked)
  spec gaze = answer.pause.gaze()
  spec nose = answer.pause.turn
  claim (result == :exact) == (picked == gaze)
  claim (result == :away) == (picked < gaze < nose or nose < gaze < picked)
  claim (result == :toward) == (gaze < min(picked, nose) or max(picked, nose) < gaze)

  if answer.is_right() { return :exact }
  if (answer.miss() > 0) == (answer.pause.turn > answer.pause.gaze()) { :toward } else { :away }
}

// Whoever picks the spectator nearest the nose's line, or either of two that are as near, is never
// told that they pushed against it.
pub proof fn following_the_nose_is_never_pushing(answer: Answer) {
  spec level = answer.pause.level
  spec nose = answer.pause.turn
  spec is_nearest = every place in 0..level.crowd_size {
    (level.bearing(answer.picked) - nose).abs() <= (level.bearing(place) - nose).abs()
  }

  claim if is_nearest { Flag.of(answer).title != "Pushed against it" }
}
