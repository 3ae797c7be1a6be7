import ../rules/heads { Mayor, Nose, Pupils, Sockets }
import ./every_case { every_pause }
import ./march
import ./outline { Point, encloses }

fn overlap(a: [Point], b: [Point]) -> Bool {
  a.any(point => encloses(b, point)) or b.any(point => encloses(a, point))
}

fn is_clear(eye: Eye, covers: [Piece]) -> Bool {
  eye.pupil.all(point => encloses(eye.opening, point))
    and not covers.any(cover => overlap(eye.pupil, cover.outline))
}

fn shows_a_whole_pupil(figure: Figure) -> Bool {
  if is_clear(figure.near_eye, figure.front) { return true }
  is_clear(figure.far_eye, figure.front)
    and not overlap(figure.far_eye.pupil, figure.near_eye.shell)
}

test "every face shows a whole pupil at every pause" {
  set_time_limit(120s)
  head = Head {
    mayor: :bumble,
    sockets: each(Sockets.all),
    pupils: each(Pupils.all),
    nose: each(Nose.all),
  }

  expect every_pause().filter(pause => not shows_a_whole_pupil(Figure(head, Pose.at(pause)))) == []
}

test "the mayor who wears a face changes nothing that could cover its eyes" (
  head: Head,
  mayor: Mayor,
) {
  pose = Pose { turn: 25.0, gaze: -24.0 }
  other = Figure(Head { ..head, mayor }, pose)
  expect Figure { ..Figure(head, pose), back: other.back } == other
}

test "the check notices pupils that are behind the lids or the nose" {
  head = Head { mayor: :bumble, sockets: :almond, pupils: :ringed, nose: :tomato }
  expect not shows_a_whole_pupil(Figure(head, Pose { turn: 60.0, gaze: -24.0 }))

  var figure = Figure(head, Pose { turn: 0.0, gaze: 0.0 })
  figure.front.push(Piece { paint: :nose, outline: figure.near_eye.shell })
  expect shows_a_whole_pupil(figure)
  figure.front.push(Piece { paint: :nose, outline: figure.far_eye.shell })
  expect not shows_a_whole_pupil(figure)
}

test "a whole pupil shows all through a march" (head: Head, from: u8, to: u8, start: u8) {
  pauses = every_pause()
  (first, last) = (Pose.at(pauses[from % pauses.size]), Pose.at(pauses[to % pauses.size]))
  for step in 0..=10 {
    pose = march.between(first, last, F64(step) / 10.0, F64(start) + F64(step) / 5.0)
    expect shows_a_whole_pupil(Figure(head, pose))
  }
}

test "a whole pupil shows at the top and bottom of a nod, with the eyes hard against the turn" {
  head = Head {
    mayor: :bumble,
    sockets: each(Sockets.all),
    pupils: each(Pupils.all),
    nose: each(Nose.all),
  }

  for tick in 0..2000 {
    pose = march.looking_about(F64(tick) / 20.0)
    if (pose.turn - pose.gaze).abs() > 44.0 { expect shows_a_whole_pupil(Figure(head, pose)) }
  }
}
