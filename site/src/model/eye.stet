// An eye is a ball that swivels inside a shell. The shell and its opening turn with the head, and
// the iris and pupil are painted on the ball.
import ../rules/heads { Head, Pupils, Sockets }
import ./outline { Outline, Point, around, circle, polar }
import ./pose { Pose }
import ./space { Camera, Vector, curb_z, xyz }

// Anything that comes in a pair is built once for each of these, which multiplies its x.
pub const sides = [-1.0, 1.0]

// `across`, `up` and `down` are how many degrees the opening reaches round the ball. A `fullness`
// of 1 makes it an oval, more pinches its corners, and less squares them.
pub data SocketShape {
  radius: F64,
  spacing: F64,
  across: F64,
  up: F64,
  down: F64,
  fullness: F64 = 1.0,
}

pub table socket_shape(sockets: Sockets) -> SocketShape {
  :bulging  => SocketShape { radius: 68, spacing: 78, across: 84, up: 62, down: 72 }
  :hooded   => SocketShape { radius: 66, spacing: 80, across: 84, up: 22, down: 62, fullness: 0.8 }
  :almond   => SocketShape { radius: 66, spacing: 84, across: 88, up: 36, down: 52, fullness: 1.3 }
  :porthole => SocketShape { radius: 62, spacing: 88, across: 82, up: 70, down: 76 }
  :boxed    => SocketShape { radius: 62, spacing: 86, across: 76, up: 34, down: 48, fullness: 0.4 }
  :daisy    => SocketShape { radius: 62, spacing: 90, across: 80, up: 50, down: 66 }
}

// Where an eyeball sits in a head that faces straight ahead.
pub fn SocketShape.seat(self, side: F64) -> Vector { xyz(side * @spacing, -62, 160) }

pub data Eye {
  center: Vector,
  aim: Vector,
  shell: Outline,
  opening: Outline,
  iris: Outline,
  pupil: Outline,
}

pub fn Eye.new(head: Head, pose: Pose, side: F64) -> Eye {
  socket = socket_shape(head.sockets)
  center = pose.place(socket.seat(side))
  aim = pose.aim_from(center)
  shell = Globe {
    center,
    radius: socket.radius,
    forward: pose.place(xyz(0, 0, 1)),
    right: pose.place(xyz(1, 0, 0)),
  }

  eyeball = Globe { ..shell, forward: aim, right: xyz(0, 1, 0).cross(aim).unit() }
  Eye {
    center,
    aim,
    shell: circle(Camera.front.project(center), socket.radius),
    opening: around(48, angle => shell.wrap(opening_edge(socket, angle))),
    iris: around(32, angle => eyeball.wrap(polar(iris_radius(head.pupils), angle))),
    pupil: around(40, angle => eyeball.wrap(pupil_edge(head.pupils, angle))),
  }
}

// The two ends of the line of sight, from just clear of the eye to where it reaches the crowd.
pub fn Eye.sight_line(self, clearance: F64) -> (Vector, Vector) {
  (@center + @aim * clearance, @center + @aim * ((curb_z - @center.z) / @aim.z))
}

type Globe { center: Vector, radius: F64, forward: Vector, right: Vector }

// Where the player sees the spot that's this many degrees to the right of the globe's front, and
// below it. A spot round the back is moved to the rim, which is where a shape goes out of sight.
fn Globe.wrap(self, spot: Point) -> Point {
  arc = spot.length().to_radians()
  outward = (@right * spot.x + @forward.cross(@right) * spot.y).unit()
  direction = @forward * arc.cos() + outward * arc.sin()
  seen = if direction.z < 0.0 { xyz(direction.x, direction.y, 0).unit() } else { direction }
  Camera.front.project(@center + seen * @radius)
}

fn opening_edge(socket: SocketShape, angle: F64) -> Point {
  reach = if angle.sin() < 0.0 { -socket.up } else { socket.down }
  Point { x: socket.across * angle.cos(), y: reach * angle.sin().abs().pow(socket.fullness) }
}

table iris_radius(pupils: Pupils) -> F64 {
  :beady   => 14.0
  :inkblot => 22.0
  else     => 26.0
}

// Each shape is the same upside down, so that its middle is exactly on the line of sight.
fn pupil_edge(pupils: Pupils, angle: F64) -> Point {
  (x, y) = (angle.cos(), angle.sin())
  match pupils {
    :ringed => polar(12.0, angle)
    :inkblot => polar(18.0, angle)
    :beady => polar(9.0, angle)
    :cat => Point { x: 8.0 * x * x.abs(), y: 21.0 * y }
    :goat => Point { x: 18.0 * x.cbrt(), y: 7.0 * y.cbrt() }
    :star => Point { x: x * x.abs().pow(1.8), y: y * y.abs().pow(1.8) } * 21.0
  }
}
