import random
import ./parade { Parade }
import ./pauses { Pause }
import ./verdict { Verdict }

fn play(seed: Int, choose: fn(Pause) -> Int) -> List<Answer> {
  Parade(seed).pauses.map(pause => Answer { pause, picked: choose(pause) })
}

fn nearest_to(pause: Pause, bearing: Int) -> Int {
  places = List.filled_by(pause.level.crowd_size, place => place)
  places.min_by(place => (pause.level.bearing(place) - bearing).abs()) else panic("no crowd")
}

test "perfect picks have no pull" (seed: Int) {
  pull = measure(play(seed, pause => pause.watched))
  expect pull == Pull { parades: 1, dragged: 0, drift: 0.0, margin: 0.0, found: 24 }
    and Verdict.of(pull) == :unmoved
}

test "always picking the first person has no pull either" (seed: Int) {
  pull = measure(play(seed, _ => 0))
  expect pull.slope() == 0.0 and pull.margin == 0.0
  by_luck = Parade(seed).pauses.count(pause => pause.watched == 0)
  expect Verdict.of(pull) == if by_luck >= 12 { :unmoved } else { :astray }
}

test "picking whoever the nose points at is a pull of about 100%" (seed: Int) {
  pull = measure(play(seed, pause => nearest_to(pause, pause.turn)))
  expect 95 <= pull.percent() <= 105 and Verdict.of(pull) == :led
}

test "a steady pull is found in a player who also favors the middle of the crowd" {
  pull = measure(play(1, pause => nearest_to(pause, (2 * pause.gaze() + pause.turn) / 5)))
  expect Verdict.of(pull) == :tugged
}

test "the margin reaches a player's average pull in about 95% of parades, whatever their habits" {
  // This player sees `share` of each gaze, picks `offset` degrees to one side, and is 5° unsteady.
  (share, offset, nose) = (each(0.0, 0.5, 1.0), each(0.0, 6.0), each(-0.2, 0.0, 0.3))
  var rng = random.new(1)
  pulls = List.filled_by(1000, seed => measure(play(seed, pause => {
    seen = share * F64(pause.gaze()) + offset + nose * F64(pause.turn) + 5.0 * rng.normal()
    nearest_to(pause, seen.round().to_int_clamped())
  })))

  average = pulls.sum(pull => pull.slope()) / 1000.0
  expect 925 <= pulls.count(pull => (pull.slope() - average).abs() <= pull.margin) <= 975
}

test "the figures match a fit that was worked out by hand" {
  // The misses are 6° at the turns of 20° and 25° to the right, and otherwise nothing.
  var answers = List<Answer>()
  for _ in 0..3 {
    for turn in [-25, -20, -15, -10, 10, 15, 20, 25] {
      pause = Pause { level: :square, watched: 4, turn }
      answers.push(Answer { pause, picked: if turn >= 20 { 5 } else { 4 } })
    }
  }

  // The slope is 3 * 270 / 8100, and twelve half swings of 3° leave a scatter of 108 - 81 = 27.
  pull = measure(answers)
  expect pull.slope().is_near(0.1, 1e-4) and pull.drift == 1.5
  expect pull.margin.is_near(0.03831, 1e-4)
}

fn pull_of(parades: ParadeCount, dragged: Int) -> Pull {
  Pull { parades, dragged, drift: 0.0, margin: 0.0, found: 0 }
}

test "every half percent rounds away from zero" {
  (parades, sign) = (each(2, 4, 6), each(-1, 1))
  for percent in 0..300 {
    half = 81 * parades * (2 * percent + 1) / 2
    expect pull_of(parades, sign * half).percent() == sign * (percent + 1)
    expect pull_of(parades, sign * (half - 1)).percent() == sign * percent
  }
}

// The slope and the margin in plain floats. A level has one pair of twins for each size of turn.
fn plain_fit(parades: [List<Answer>]) -> (F64, F64) {
  all = parades.flat_map(answers => answers)
  squares = F64(all.sum(answer => answer.pause.turn * answer.pause.turn))
  slope = F64(all.sum(answer => answer.pause.turn * answer.miss())) / squares
  var residues = List<F64>()
  for level in all.chunks(8) {
    for size in [10, 15, 20, 25] {
      twins = level.filter(answer => answer.pause.turn.abs() == size)
      swung = twins.sum(answer => answer.miss() * answer.pause.turn / size)
      residues.push(F64(swung) - slope * F64(2 * size))
    }
  }

  variance = residues.sum(residue => residue * residue / 2.0) / F64(residues.size - 1)
  t = [2.201, 2.069, 2.030, 2.012, 2.001, 1.994][parades.size - 1]
  (slope, t * (variance / squares).sqrt())
}

test "one to six parades match a plain fit, in any order" (seed: Int) {
  var rng = random.new(seed)
  var parades = List.filled_by(each(1..=6), _ => {
    play(rng.below(1000), pause => rng.below(pause.level.crowd_size))
  })

  pull = combine(parades)
  (slope, margin) = plain_fit(parades)
  expect (pull.slope() - slope).abs() < 1e-12 and (pull.margin - margin).abs() < 1e-12
  rng.shuffle(edit parades)
  expect combine(parades) == pull
}

test "six parades of the wildest picks match a plain fit too" {
  contrary = each(0..=6)
  parades = List.filled_by(6, seed => play(seed, pause => {
    if (pause.turn > 0) == (seed < contrary) { 0 } else { pause.level.crowd_size - 1 }
  }))

  expect (combine(parades).margin - plain_fit(parades).1).abs() < 1e-12
}

test "the margin of several parades also reaches the average pull about 95% of the time" {
  count = each(2, 6)
  var rng = random.new(1)
  pulls = List.filled_by(1000, _ => combine(List.filled_by(count, _ => {
    play(rng.below(1 << 48), pause => {
      seen = F64(pause.gaze()) + 0.2 * F64(pause.turn) + 6.0 * rng.normal()
      nearest_to(pause, seen.round().to_int_clamped())
    })
  })))

  average = pulls.sum(pull => pull.slope()) / 1000.0
  expect 925 <= pulls.count(pull => (pull.slope() - average).abs() <= pull.margin) <= 975
}
