import ./outline { encloses }

test "an egg's outline goes round all of the egg" (turn: i8, nod: i8, camera: Camera) {
  pose = Pose { turn: F64(turn), nod: F64(nod), gaze: 0.0 }
  center = xyz(30, -20, 50)
  shadow = silhouette([egg(center, xyz(100, 20, 60))], pose, camera)
  for latitude in around(12, angle => angle) {
    for longitude in around(12, angle => angle) {
      (x, z) = (latitude.cos() * longitude.cos(), latitude.cos() * longitude.sin())

      // This is just under the shell, since the outline's straight edges cut corners.
      point = center + xyz(100.0 * x, 20.0 * latitude.sin(), 60.0 * z) * 0.98
      expect encloses(shadow, camera.project(pose.place(point)))
    }
  }
}

test "a cone that's turned sideways is a triangle" {
  pose = Pose { turn: 90.0, nod: 0.0, gaze: 0.0 }
  shadow = silhouette([disc(0, 0, 0, 10), corner(0, 0, 100)], pose, :front)
  expect encloses(shadow, Point { x: 99.0, y: 0.0 }) and encloses(shadow, Point { x: 50.0, y: 4.0 })
  expect not encloses(shadow, Point { x: 50.0, y: 6.0 })
  expect not encloses(shadow, Point { x: -1.0, y: 0.0 })
}
