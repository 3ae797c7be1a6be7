import ../rules/heads { Mayor, Nose, Pupils, Sockets }
import ./every_case { every_pause }
import ./march
import ./outline { Point, encloses }
import ./reach { Reach }

fn overlap(a: [Point], b: [Point]) -> Bool {
  a.any(point => encloses(b, point)) or b.any(point => encloses(a, point))
}

fn is_clear(eye: Eye, covers: [Piece]) -> Bool {
  eye.pupil.all(point => encloses(eye.opening, point))
    and not covers.any(cover => overlap(eye.pupil, cover.outline))
}

fn shows_a_whole_pupil(figure: Figure) -> Bool {
  if is_clear(figure.near_eye, figure.front) { return true }
  is_clear(figure.far_eye, figure.front)
    and not overlap(figure.far_eye.pupil, figure.near_eye.shell)
}

test "every face shows a whole pupil at every pause" {
  set_time_limit(120s)
  head = Head {
    mayor: :bumble,
    sockets: each(Sockets.all),
    pupils: each(Pupils.all),
    nose: each(Nose.all),
  }

  expect every_pause().filter(pause => not shows_a_whole_pupil(Figure(head, Pose.at(pause)))) == []
}

fn every_gaze() -> Set<Int> { Set.of(every_pause().map(pause => pause.gaze())) }

test "the slider reaches just those turns up to 45° at which the face shows a whole pupil" {
  set_time_limit(120s)
  head = Head {
    mayor: :bumble,
    sockets: each(Sockets.all),
    pupils: each(Pupils.all),
    nose: each(Nose.all),
  }

  for gaze in every_gaze() {
    ends = Reach(head, gaze)
    expect -45 <= ends.left <= -25 and 25 <= ends.right <= 45

    // Only a turn away from his gaze is ever cut short.
    expect (gaze > 0 or ends.left == -45) and (gaze < 0 or ends.right == 45)
    for turn in -45..=45 {
      pose = Pose { turn: F64(turn), gaze: F64(gaze) }
      expect shows_a_whole_pupil(Figure(head, pose)) == (ends.left <= turn <= ends.right)
    }
  }
}

test "the mayor who wears a face changes nothing that could cover its eyes" (
  head: Head,
  mayor: Mayor,
) {
  pose = Pose { turn: 25.0, gaze: -24.0 }
  other = Figure(Head { ..head, mayor }, pose)
  expect Figure { ..Figure(head, pose), back: other.back } == other
}

test "the check notices pupils that are behind the lids or the nose" {
  head = Head { mayor: :bumble, sockets: :almond, pupils: :ringed, nose: :tomato }
  expect not shows_a_whole_pupil(Figure(head, Pose { turn: 60.0, gaze: -24.0 }))

  var figure = Figure(head, Pose { turn: 0.0, gaze: 0.0 })
  figure.front.push(Piece { paint: :nose, outline: figure.near_eye.shell })
  expect shows_a_whole_pupil(figure)
  figure.front.push(Piece { paint: :nose, outline: figure.far_eye.shell })
  expect not shows_a_whole_pupil(figure)
}

test "a whole pupil shows all through a march" (head: Head, from: u8, to: u8, start: u8) {
  pauses = every_pause()
  (first, last) = (Pose.at(pauses[from % pauses.size]), Pose.at(pauses[to % pauses.size]))
  for step in 0..=10 {
    pose = march.between(first, last, F64(step) / 10.0, F64(start) + F64(step) / 5.0)
    expect shows_a_whole_pupil(Figure(head, pose))
  }
}

test "a whole pupil shows all through a march from either end of the slider" (
  head: Head,
  from: u8,
  to: u8,
  start: u8,
) {
  pauses = every_pause()
  (gaze, last) = (pauses[from % pauses.size].gaze(), Pose.at(pauses[to % pauses.size]))
  ends = Reach(head, gaze)
  for turn in [ends.left, ends.right] {
    first = Pose { turn: F64(turn), gaze: F64(gaze) }
    for step in 0..=20 {
      pose = march.between(first, last, F64(step) / 20.0, F64(start) + F64(step) / 10.0)
      expect shows_a_whole_pupil(Figure(head, pose))
    }
  }
}

test "a whole pupil shows at the top and bottom of a nod, with the eyes hard against the turn" {
  head = Head {
    mayor: :bumble,
    sockets: each(Sockets.all),
    pupils: each(Pupils.all),
    nose: each(Nose.all),
  }

  for tick in 0..2000 {
    pose = march.looking_about(F64(tick) / 20.0)
    if (pose.turn - pose.gaze).abs() > 44.0 { expect shows_a_whole_pupil(Figure(head, pose)) }
  }
}

// The points of a grid over the face that are inside some part of it.
type Patch = Set<(Int, Int)>

fn patch(outlines: [Outline], step: Int) -> Patch {
  var covered = Patch()
  for outline in outlines {
    for x in -240..240 by step {
      if outline.all(at => at.x < F64(x)) or outline.all(at => at.x > F64(x)) { continue }
      for y in -180..240 by step {
        if encloses(outline, Point { x: F64(x), y: F64(y) }) { covered.add((x, y)) }
      }
    }
  }

  covered
}

// The positions of each two patches that have more than three quarters of their area in common.
fn lookalikes(patches: [Patch]) -> List<(Int, Int)> {
  var pairs = List<(Int, Int)>()
  for later, second in patches {
    expect second.size >= 100
    for earlier, first in patches[..later] {
      common = first.intersection(second).size
      if 4 * common > 3 * first.union(second).size { pairs.push((earlier, later)) }
    }
  }

  pairs
}

const plain_head = Head { mayor: :bumble, sockets: :bulging, pupils: :ringed, nose: :carrot }

fn every_turn() -> List<Pose> {
  every_pause().filter(pause => pause.level == :lane and pause.gaze() == 0).map(Pose.at)
}

// This compares the lit parts, since a cork has much the outline of a tomato, but shows a flat end.
test "no two kinds of nose look alike" {
  pose = each(every_turn())
  noses = Nose.all.map(nose => {
    front = Figure(Head { ..plain_head, nose }, pose).front
    patch(front.filter(piece => piece.paint == :nose).map(piece => piece.outline), 4)
  })

  expect lookalikes(noses) == []
}

test "no two kinds of pupil look alike" {
  pose = each(every_turn())
  shapes = Pupils.all.map(pupils => {
    patch([Figure(Head { ..plain_head, pupils }, pose).near_eye.pupil], 1)
  })

  expect lookalikes(shapes) == []
}

test "no two kinds of socket look alike" {
  pose = each(every_turn())
  others = flatten(parts.cheeks_and_mouth() + parts.hat(plain_head.mayor), pose, :front)
  frames = Sockets.all.map(sockets => {
    figure = Figure(Head { ..plain_head, sockets }, pose)
    eyes = [figure.far_eye, figure.near_eye]
    rims = figure.back.filter(piece => not others.has(piece)).map(piece => piece.outline)
    patch(rims + eyes.map(eye => eye.shell), 4).difference(patch(eyes.map(eye => eye.opening), 4))
  })

  expect lookalikes(frames) == []
}
