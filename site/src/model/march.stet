// How the mayor moves between pauses.
import math { pi }
import ./pose { Pose }

// Starts and stops gently, as `progress` goes from 0 to 1.
pub fn ease(progress: F64) -> F64 { progress * progress * (3.0 - 2.0 * progress) }

// The head and the eyes swing at unrelated rates, so neither gives the other away. He only nods
// downward, since lifting his chin would slide his lower lids over his pupils.
pub fn looking_about(seconds: F64) -> Pose {
  Pose {
    turn: 24.0 * (seconds * 3.1).sin(),
    gaze: -24.0 * (seconds * 4.9).sin(),
    nod: 15.0 + 5.0 * (seconds * 9.0).sin(),
    tilt: 3.0 * (seconds * 4.5).sin(),
  }
}

// The pose partway from one pause to the next. In the middle he's just looking about.
pub fn between(from: Pose, to: Pose, progress: F64, seconds: F64) -> Pose {
  blend(blend(from, to, ease(progress)), looking_about(seconds), ease((pi * progress).sin()))
}

fn blend(from: Pose, to: Pose, share: F64) -> Pose { from + (to - from) * share }

test "a march leaves one pause and reaches the next without a jump" (seconds: u8) {
  (from, to) = (Pose { turn: -25.0, gaze: 12.0 }, Pose { turn: 10.0, gaze: -24.0 })
  expect between(from, to, 0.0, F64(seconds)) == from
  expect between(from, to, 1.0, F64(seconds)).turn.is_near(to.turn, 1e-9)
  expect between(from, to, 1.0, F64(seconds)).gaze.is_near(to.gaze, 1e-9)
}
