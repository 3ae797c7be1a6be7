// Measures how far the head's direction pulled a player's picks. The pull is the slope of the
// least-squares line through their misses, plotted against the head's turn.
import ./fairness { ignores_the_head }
import ./pauses { Turn }
import ./session { Answer }

// How many degrees to the right of the watched spectator the pick was.
pub fn miss(answer: Answer) -> Int {
  claim (result == 0) == answer.is_right()
  claim (result > 0) == (answer.picked > answer.pause.watched)
  claim result == (answer.picked - answer.pause.watched) * answer.pause.level.least_gap
  claim -48 <= result <= 48

  answer.pause.level.bearing(answer.picked) - answer.pause.gaze()
}

pub table Lean | title: Str {
  toward       | "Pulled with the nose"
  exact        | "Spot on"
  away         | "Pushed against it"
}

// Whether a pick missed on the side that the head was turned to, or on the other.
pub fn lean(answer: Answer) -> Lean {
  if answer.is_right() { return :exact }
  if (miss(answer) > 0) == (answer.pause.turn > 0) { :toward } else { :away }
}

// What one answer adds to the pull.
pub fn drag(answer: Answer) -> Int {
  claim (result > 0) == (lean(answer) == :toward)
  claim (result < 0) == (lean(answer) == :away)
  claim result
    == answer.pause.turn * (answer.picked - answer.pause.watched) * answer.pause.level.least_gap
  claim -1200 <= result <= 1200

  answer.pause.turn * miss(answer)
}

pub data Pull {
  // Degrees of miss for each degree of turn.
  slope: F64,
  // The average miss, which is a habit of picking to one side, whatever the head does.
  drift: F64,
  // Half the width of the slope's 95% confidence interval.
  margin: F64,
  // How many of the picks were right.
  found: Int,
}

// Student's t for 95% confidence, with the 11 degrees of freedom that 12 pairs of twins leave.
const critical_t = 2.201

// What the squares of a parade's turns add up to.
const spread = 8100

// A whole parade's turns add up to zero, which makes the sums in `measure` simple.
pub fn is_whole_parade(answers: [Answer]) -> Bool {
  answers.size == 24
    and answers.sum(answer => answer.pause.turn) == 0
    and answers.sum(answer => answer.pause.turn * answer.pause.turn) == spread
    and answers.all(answer => has_twin(answer, answers))
}

pub fn has_twin(answer: Answer, answers: [Answer]) -> Bool {
  answers.any(other => other.pause == answer.pause.twin())
}

pub fn measure(answers: [Answer]) -> Pull {
  require is_whole_parade(answers)

  // Missing by just as much as every turn would be a drag of 8100, so each 81 is one percent.
  claim (81 * result.percent() - answers.sum(drag)).abs() <= 40
  claim result.margin_percent() >= 0
  claim result.found == answers.count(answer => answer.picked == answer.pause.watched)
  claim if ignores_the_head(answers) and answers.sum(drag) == 0 { result.margin_percent() == 0 }

  proof sum_bounds(answers, miss, -48, 48)
  proof rounds_to_the_nearest_percent(answers.sum(drag))
  slope = F64(answers.sum(drag)) / F64(spread)
  Pull {
    slope,
    drift: F64(answers.sum(miss)) / 24.0,
    margin: margin_for(scatter(answers, slope)),
    found: answers.count(answer => answer.is_right()),
  }
}

proof fn rounds_to_the_nearest_percent(total: Int) {
  require -28800 <= total <= 28800
  claim (81 * (F64(total) / 8100.0 * 100.0).round().to_int_clamped() - total).abs() <= 40
}

// The sum of the squares of what the slope leaves unexplained. A miss that twins share can't move
// the slope, so it adds no doubt, and only the swing between them counts.
fn scatter(answers: [Answer], slope: F64) -> F64 {
  proved require is_whole_parade(answers), slope.abs() <= 4.0
  claim 0.0 <= result <= 1e6
  claim if ignores_the_head(answers) and slope == 0.0 { result == 0.0 }

  distances = answers.map(answer => unexplained(swing(answer, answers), answer.pause.turn, slope))
  sum_of_squares(distances)
}

// How many degrees further right this pick was than the pick at its twin pause.
fn swing(answer: Answer, answers: [Answer]) -> Int {
  require has_twin(answer, answers)
  claim -96 <= result <= 96
  claim if ignores_the_head(answers) and answers.has(answer) { result == 0 }

  twin = answers.first_where(other => other.pause == answer.pause.twin())
  miss(answer) - miss(twin else panic("a whole parade has every pause's twin"))
}

// Each twin accounts for half of the swing between them.
fn unexplained(swung: Int, turn: Turn, slope: F64) -> F64 {
  claim if -96 <= swung <= 96 and slope.abs() <= 4.0 { result.abs() <= 200.0 }
  claim if swung == 0 and slope == 0.0 { result == 0.0 }

  F64(swung) / 2.0 - slope * F64(turn)
}

fn sum_of_squares(distances: [F64]) -> F64 {
  proved require distances.size == 24, every distance in distances { distance.abs() <= 200.0 }
  claim 0.0 <= result <= 1e6
  claim if distances.all(distance => distance == 0.0) { result == 0.0 }

  var total = 0.0
  for i, distance in distances {
    invariant 0.0 <= total <= F64(i) * 41000.0

    total += distance * distance
  }

  total
}

fn margin_for(scattered: F64) -> F64 {
  proved require 0.0 <= scattered <= 1e6
  claim 0.0 <= result <= 10.0 and if scattered == 0.0 { result == 0.0 }

  critical_t * (scattered / 11.0 / F64(spread)).sqrt()
}

pub fn Pull.miss_at(self, turn: Int) -> F64 { @drift + @slope * F64(turn) }
pub fn Pull.percent(self) -> Int { (@slope * 100.0).round().to_int_clamped() }

pub fn Pull.margin_percent(self) -> Int {
  claim if 0.0 <= @margin <= 10.0 { result >= 0 }
  claim if @margin == 0.0 { result == 0 }

  (@margin * 100.0).round().to_int_clamped()
}

pub type Verdict = led | tugged | unmoved | astray | unclear | pushed

// This goes by the rounded figures, so that it agrees with what the player reads.
pub fn Pull.verdict(self) -> Verdict {
  require @margin_percent() >= 0

  // The nose is blamed, or the player is called contrary, only for a pull beyond the margin.
  claim (result is :led | :tugged) == (@percent() > @margin_percent())
  claim (result == :pushed) == (@percent() < -@margin_percent())
  claim if result is :led | :tugged { (result == :led) == (@percent() >= 30) }
  claim if result is :unmoved | :astray | :unclear {
    (result == :unclear) == (@percent().abs() + @margin_percent() > 20)
  }

  claim if result is :unmoved | :astray { (result == :unmoved) == (@found >= 12) }

  // The nose is never cleared while the figures leave room for a pull of over 20%, either way.
  claim if result is :unmoved | :astray {
    -20 <= @percent() - @margin_percent() and @percent() + @margin_percent() <= 20
  }

  (percent, margin) = (@percent(), @margin_percent())
  if -margin <= percent <= margin {
    if percent.abs() > 20 - margin { return :unclear }
    return if @found >= 12 { :unmoved } else { :astray }
  }

  if percent < 0 { :pushed } else if percent < 30 { :tugged } else { :led }
}
