// Simple solids, and their outlines from any side.
import ./outline { Outline, Point, around, hull }
import ./pose { Pose }
import ./space { Camera, Vector, xyz }

// An ellipsoid. With one radius of zero it's a disc, and with three it's a point.
pub data Blob { center: Vector, radii: Vector }

// A solid is the shape of paper that's stretched round some blobs. A disc and a point make a cone,
// two discs make a drum, two balls make a sausage, and four points make a wedge.
pub type Solid = List<Blob>

pub fn egg(center: Vector, radii: Vector) -> Blob { Blob { center, radii } }
pub fn corner(x: F64, y: F64, z: F64) -> Blob { ball(x, y, z, 0) }

pub fn ball(x: F64, y: F64, z: F64, radius: F64) -> Blob {
  egg(xyz(x, y, z), xyz(radius, radius, radius))
}

// A disc stands upright and faces forward.
pub fn disc(x: F64, y: F64, z: F64, radius: F64) -> Blob {
  egg(xyz(x, y, z), xyz(radius, radius, 0))
}

// A plate lies flat, on the axis that the head turns about.
pub fn plate(y: F64, radius: F64) -> Blob { egg(xyz(0, y, 0), xyz(radius, 0, radius)) }

pub fn silhouette(solid: [Blob], pose: Pose, camera: Camera) -> Outline {
  if solid is [blob] { return ellipse(blob, pose, camera) }
  hull(solid.flat_map(blob => ellipse(blob, pose, camera)))
}

// An ellipsoid's shadow is an ellipse. Its three axes are projected and summed into a 2 by 2
// matrix, whose Cholesky factor stretches a circle into that ellipse.
fn ellipse(blob: Blob, pose: Pose, camera: Camera) -> Outline {
  center = camera.project(pose.place(blob.center))
  axes = [xyz(blob.radii.x, 0, 0), xyz(0, blob.radii.y, 0), xyz(0, 0, blob.radii.z)].map(
    axis => camera.project(pose.place(axis))
  )
  width = axes.sum(axis => axis.x * axis.x).sqrt()
  if width == 0.0 { return [center] }
  shear = axes.sum(axis => axis.x * axis.y) / width
  height = max(axes.sum(axis => axis.y * axis.y) - shear * shear, 0.0).sqrt()
  around(if width > 70.0 { 56 } else { 24 }, angle => {
    center + Point { x: width * angle.cos(), y: shear * angle.cos() + height * angle.sin() }
  })
}
