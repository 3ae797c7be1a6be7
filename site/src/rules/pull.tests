import random
import ./parade { Parade }
import ./pauses { Pause }

fn play(seed: Int, choose: fn(Pause) -> Int) -> List<Answer> {
  Parade(seed).pauses.map(pause => Answer { pause, picked: choose(pause) })
}

fn nearest_to(pause: Pause, bearing: Int) -> Int {
  places = List.filled_by(pause.level.crowd_size, place => place)
  places.min_by(place => (pause.level.bearing(place) - bearing).abs()) else panic("no crowd")
}

test "a miss leans toward the nose if it's on the side that the head turned to" {
  pause = Pause { level: :street, watched: 3, turn: -15 }
  answers = [1, 3, 4].map(picked => Answer { pause, picked })
  expect answers.map(miss) == [-16, 0, 8]
  expect answers.map(lean) == [:toward, :exact, :away]
}

test "perfect picks have no pull" (seed: Int) {
  pull = measure(play(seed, pause => pause.watched))
  expect pull == Pull { slope: 0.0, drift: 0.0, margin: 0.0, found: 24 }
    and pull.verdict() == :unmoved
}

test "always picking the first person has no pull either" (seed: Int) {
  pull = measure(play(seed, _ => 0))
  expect pull.slope == 0.0 and pull.margin == 0.0
  by_luck = Parade(seed).pauses.count(pause => pause.watched == 0)
  expect pull.verdict() == if by_luck >= 12 { :unmoved } else { :astray }
}

test "picking whoever the nose points at is a pull of about 100%" (seed: Int) {
  pull = measure(play(seed, pause => nearest_to(pause, pause.turn)))
  expect 95 <= pull.percent() <= 105 and pull.verdict() == :led
}

test "a steady pull is found in a player who also favors the middle of the crowd" {
  pull = measure(play(1, pause => nearest_to(pause, (2 * pause.gaze() + pause.turn) / 5)))
  expect pull.verdict() == :tugged
}

test "the margin reaches a player's average pull in about 95% of parades, whatever their habits" {
  // This player sees `share` of each gaze, picks `offset` degrees to one side, and is 5° unsteady.
  (share, offset, nose) = (each(0.0, 0.5, 1.0), each(0.0, 6.0), each(-0.2, 0.0, 0.3))
  var rng = random.new(1)
  pulls = List.filled_by(1000, seed => measure(play(seed, pause => {
    seen = share * F64(pause.gaze()) + offset + nose * F64(pause.turn) + 5.0 * rng.normal()
    nearest_to(pause, seen.round().to_int_clamped())
  })))

  average = pulls.sum(pull => pull.slope) / 1000.0
  expect 925 <= pulls.count(pull => (pull.slope - average).abs() <= pull.margin) <= 975
}

test "the figures match a fit that was worked out by hand" {
  // The misses are 6° at the turns of 20° and 25° to the right, and otherwise nothing.
  var answers = List<Answer>()
  for _ in 0..3 {
    for turn in [-25, -20, -15, -10, 10, 15, 20, 25] {
      pause = Pause { level: :square, watched: 4, turn }
      answers.push(Answer { pause, picked: if turn >= 20 { 5 } else { 4 } })
    }
  }

  // The slope is 3 * 270 / 8100, and twelve half swings of 3° leave a scatter of 108 - 81 = 27.
  pull = measure(answers)
  expect pull.slope.is_near(0.1, 1e-4) and pull.drift == 1.5
  expect pull.margin.is_near(0.03831, 1e-4)
}

fn verdict_of(slope: F64, margin: F64, found: Int = 12) -> Verdict {
  Pull { slope, drift: 0.0, margin, found }.verdict()
}

expect verdict_of(0.30, 0.10) == :led
expect verdict_of(0.29, 0.10) == :tugged
expect verdict_of(0.10, 0.10) == :unmoved
expect verdict_of(-0.11, 0.10) == :pushed
expect verdict_of(0.35, 0.40) == :unclear
expect verdict_of(0.11, 0.10) == :tugged
expect verdict_of(-0.10, 0.10) == :unmoved
expect verdict_of(0.0, 0.15) == :unmoved
expect verdict_of(0.0, 0.20) == :unmoved
expect verdict_of(0.0, 0.21) == :unclear
expect verdict_of(0.10, 0.11) == :unclear
expect verdict_of(-0.10, 0.11) == :unclear
expect verdict_of(0.044, 0.164) == :unmoved  // The player reads 4 and 16.
expect verdict_of(0.10, 0.10, found: 11) == :astray
expect verdict_of(0.35, 0.40, found: 0) == :unclear
expect verdict_of(0.11, 0.10, found: 0) == :tugged
expect verdict_of(-0.11, 0.10, found: 0) == :pushed
