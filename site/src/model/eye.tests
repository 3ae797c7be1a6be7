import ../rules/pauses { Pause }
import ./every_case { every_pause }
import ./space { curb_z, on_curb }

fn head_with(sockets: Sockets, pupils: Pupils) -> Head {
  Head { mayor: :bumble, sockets, pupils, nose: :carrot }
}

fn middle(shape: [Point]) -> Point {
  Point { x: shape.sum(point => point.x), y: shape.sum(point => point.y) } / F64(shape.size)
}

test "at every pause, each eye's line of sight meets the watched spectator and nobody else" {
  head = head_with(each(Sockets.all), :ringed)
  for pause in every_pause() {
    for side in sides {
      eye = Eye(head, Pose.at(pause), side)
      landing = eye.center + eye.aim * ((curb_z - eye.center.z) / eye.aim.z)
      for place in 0..pause.level.crowd_size {
        distance = (on_curb(F64(pause.level.bearing(place))) - landing).length()
        expect if place == pause.watched { distance < 1e-6 } else { distance > 100.0 }
      }
    }
  }
}

test "at every pause, each pupil is drawn on its line of sight" {
  head = head_with(each(Sockets.all), each(Pupils.all))
  for pause in every_pause() {
    for side in sides {
      eye = Eye(head, Pose.at(pause), side)
      front = Camera.front.project(eye.center + eye.aim * socket_shape(head.sockets).radius)

      // A pupil's rim lies a little behind the front of the ball, and so nearer to its center.
      expect (middle(eye.pupil) - front).length() < 2.5
    }
  }
}

test "looking at the next spectator moves both pupils by enough to see" {
  head = head_with(each(Sockets.all), each(Pupils.all))
  for pause in every_pause() {
    if pause.watched == 0 { continue }
    neighbor = Pause { ..pause, watched: pause.watched - 1 }
    for side in sides {
      from = middle(Eye(head, Pose.at(neighbor), side).pupil)
      to = middle(Eye(head, Pose.at(pause), side).pupil)

      // That's 4.8 units at the hardest level, on an eyeball that's about 120 across.
      expect to.x - from.x >= 0.8 * F64(pause.level.least_gap)
      expect to.x - from.x >= 0.035 * 2.0 * socket_shape(head.sockets).radius
    }
  }
}
