// The strips of newspaper that show through the paint.
import ./outline { Outline, Point }
import ./parts { skull_radii }
import ./pose { Pose }
import ./space { Camera, xyz }

pub data Strip { edge: Outline, lines: List<List<Point>> }

// Where a strip is pasted and how it's slanted, in radians.
type Pasting { longitude: F64, latitude: F64, slant: F64 }

// Stepping by the golden ratio scatters the strips evenly, in no visible pattern.
const pastings: List<Pasting> = List.filled_by(22, i => Pasting {
  longitude: (F64(i) * 0.618).floor_mod(1.0) * 3.6 - 1.8,
  latitude: F64(i) / 21.0 * 1.9 - 0.95,
  slant: F64(i) * 1.3,
})

pub fn strips(pose: Pose) -> List<Strip> {
  torn_edge = [
    (-0.24, -0.1), (0.0, -0.11), (0.22, -0.1), (0.25, 0.0), (0.21, 0.1), (0.0, 0.11), (-0.25, 0.1),
    (-0.21, 0.02),
  ]
  pastings.map(pasting => Strip {
    edge: torn_edge.map(((along, across)) => pasting.spot(along, across, pose)),
    lines: [-0.055, 0.0, 0.055].map(across => {
      [-0.18, 0.0, 0.18].map(along => pasting.spot(along, across, pose))
    }),
  })
}

// A spot that's round the back of the skull is moved to its rim.
fn Pasting.spot(self, along: F64, across: F64, pose: Pose) -> Point {
  longitude = @longitude + along * @slant.cos() - across * @slant.sin()
  latitude = @latitude + along * @slant.sin() + across * @slant.cos()
  at = pose.place(
    xyz(longitude.sin() * latitude.cos(), latitude.sin(), longitude.cos() * latitude.cos())
  )
  seen = if at.z < 0.0 { xyz(at.x, at.y, 0).unit() } else { at }
  Camera.front.project(seen * (skull_radii.x - 4.0))
}
