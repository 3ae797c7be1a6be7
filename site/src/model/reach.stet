// How far the player can turn the head by hand.
import ../rules/heads { Head }
import ../rules/pauses { Turn }
import ./eye { Eye }
import ./figure { Figure }
import ./outline { Outline, encloses }
import ./pose { Pose }

const widest_own_turn = 25
pub const widest_turn = 45

// The slider's two ends, as bearings.
pub data Reach { left: Int, right: Int }

// The lids turn with the head and the pupils don't, so far from his gaze they slide over both. An
// end that would come to that stops at the last degree where a pupil is whole.
pub fn Reach.new(head: Head, gaze: Int) -> Reach {
  // It has room for any pause's own turn, and never goes past 45°.
  claim every turn: Turn { result.left <= turn <= result.right }
  claim -45 <= result.left and result.right <= 45

  Reach { left: -furthest(head, gaze, -1), right: furthest(head, gaze, 1) }
}

// Once both pupils are cut into, turning on never frees one, so this can search from the outside.
fn furthest(head: Head, gaze: Int, side: Int) -> Int {
  for degrees in reverse widest_own_turn + 1..=widest_turn {
    pose = Pose { turn: F64(side * degrees), gaze: F64(gaze) }
    if has_a_whole_pupil(Figure(head, pose)) { return degrees }
  }

  widest_own_turn
}

fn has_a_whole_pupil(figure: Figure) -> Bool {
  front = figure.front.map(piece => piece.outline)
  is_whole(figure.near_eye, front) or is_whole(figure.far_eye, front + [figure.near_eye.shell])
}

fn is_whole(eye: Eye, covers: [Outline]) -> Bool {
  eye.pupil.all(point => {
    encloses(eye.opening, point) and not covers.any(cover => encloses(cover, point))
  })
}
