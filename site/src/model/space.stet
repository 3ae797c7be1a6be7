// The street in three dimensions. The origin is the middle of the mayor's head, x points to the
// player's right, y points down, and z points at the player.
import ./outline { Point }

pub data Vector { x: F64, y: F64, z: F64 }
pub Vector is vector

pub fn xyz(x: F64, y: F64, z: F64) -> Vector { Vector { x, y, z } }

pub fn Vector.length(self) -> F64 { (@x * @x + @y * @y + @z * @z).sqrt() }
pub fn Vector.unit(self) -> Vector { self / @length() }

pub fn Vector.cross(self, other: Vector) -> Vector {
  xyz(@y * other.z - @z * other.y, @z * other.x - @x * other.z, @x * other.y - @y * other.x)
}

// Neither camera has perspective, so an angle reads the same anywhere in its picture.
pub type Camera = front | overhead

pub fn Camera.project(self, at: Vector) -> Point {
  match self {
    :front => Point { x: at.x, y: at.y }
    :overhead => Point { x: at.x, y: at.z }
  }
}

// How far in front of the mayor's head the spectators' faces are, and how far below it.
pub const curb_z = 1000.0
pub const curb_y = 350.0

// Where the face of a spectator at this bearing is.
pub fn on_curb(bearing: F64) -> Vector { xyz(curb_z * bearing.to_radians().tan(), curb_y, curb_z) }

expect on_curb(-45.0).x.is_near(-1000.0, 1e-9)
