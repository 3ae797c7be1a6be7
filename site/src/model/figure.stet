// A posed head, flattened into the polygons that the page draws.
import ../rules/heads { Head }
import ./eye { Eye, sides, socket_shape }
import ./outline { Outline, circle }
import ./parts { Paint, Part }
import ./pose { Pose }
import ./solid { silhouette }
import ./space { Camera }

pub data Piece { paint: Paint, outline: Outline }

// These are drawn in order, so only `near_eye` and `front` can cover an eye.
pub data Figure {
  skull: List<Piece>,
  back: List<Piece>,
  far_eye: Eye,
  near_eye: Eye,
  front: List<Piece>,
}

pub fn Figure.new(head: Head, pose: Pose) -> Figure {
  // The side that the head turns toward swings away from the player.
  far = if pose.turn < 0.0 { -1.0 } else { 1.0 }
  sockets = parts.socket(head.sockets, far) + parts.socket(head.sockets, -far)
  back = parts.cheeks_and_mouth() + parts.hat(head.mayor) + sockets
  Figure {
    skull: flatten(parts.skull(), pose, :front),
    back: flatten(back, pose, :front),
    far_eye: Eye(head, pose, far),
    near_eye: Eye(head, pose, -far),
    front: flatten(parts.brows_and_mustache() + parts.nose(head.nose), pose, :front),
  }
}

// The head from above, with its hat and its lids off, so that the eyeballs show.
pub fn from_above(head: Head, pose: Pose) -> List<Piece> {
  radius = socket_shape(head.sockets).radius
  eyeballs = sides.flat_map(side => {
    eye = Eye(head, pose, side)
    pupil = eye.center + eye.aim * (radius - 12.0)
    [
      Piece { paint: :white, outline: circle(Camera.overhead.project(eye.center), radius) },
      Piece { paint: :black, outline: circle(Camera.overhead.project(pupil), 20.0) },
    ]
  })

  flatten(parts.nose(head.nose) + parts.skull(), pose, :overhead) + eyeballs
}

fn flatten(solids: [Part], pose: Pose, camera: Camera) -> List<Piece> {
  solids.map(part => Piece { paint: part.paint, outline: silhouette(part.solid, pose, camera) })
}
