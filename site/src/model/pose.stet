import ../rules/pauses { Pause }
import ./space { Vector, on_curb, xyz }

// How the head is held and where it looks, in degrees. There's one `gaze` for both eyes, so they
// can't disagree, and it's a bearing in the street, so turning the head doesn't move it.
pub data Pose { turn: F64, gaze: F64, nod: F64 = 10.0, tilt: F64 = 0.0 }
pub Pose is vector

pub fn Pose.at(pause: Pause) -> Pose { Pose { turn: F64(pause.turn), gaze: F64(pause.gaze()) } }

// A pause, with the head turned by hand.
pub fn Pose.turned(pause: Pause, degrees: Int) -> Pose {
  claim identical(result.turn, F64(degrees))

  // However far that is, the gaze is on the watched spectator.
  claim identical(result.gaze, F64(pause.level.bearing(pause.watched)))

  Pose { ..Pose.at(pause), turn: F64(degrees) }
}

// Takes a point of a head that faces straight ahead to where this pose puts it.
pub fn Pose.place(self, point: Vector) -> Vector {
  (tilted_y, tilted_x) = rotate(point.y, point.x, @tilt)
  (y, nodded_z) = rotate(tilted_y, point.z, @nod)
  (x, z) = rotate(tilted_x, nodded_z, @turn)
  xyz(x, y, z)
}

// Turns the second axis toward the first.
fn rotate(first: F64, second: F64, degrees: F64) -> (F64, F64) {
  (sin, cos) = (degrees.to_radians().sin(), degrees.to_radians().cos())
  (first * cos + second * sin, second * cos - first * sin)
}

// The direction that an eyeball with this center points in.
pub fn Pose.aim_from(self, center: Vector) -> Vector { (on_curb(@gaze) - center).unit() }

test "a right turn takes the nose to the player's right, and a nod takes it down" {
  nose = Pose { turn: 30.0, gaze: 0.0, nod: 60.0 }.place(xyz(0, 0, 100))
  expect (nose - xyz(25, 86.6, 43.3)).length() < 0.01
}
