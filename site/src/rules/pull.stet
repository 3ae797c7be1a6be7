// Measures how far the head's direction pulled a player's picks. The pull is the slope of the
// least-squares line through their misses, plotted against the head's turn.
import ./session { Answer }

// How many degrees to the right of the watched spectator the pick was.
pub fn miss(answer: Answer) -> Int {
  claim (result == 0) == answer.is_right()
  claim (result > 0) == (answer.picked > answer.pause.watched)
  claim result == (answer.picked - answer.pause.watched) * answer.pause.level.least_gap
  claim -48 <= result <= 48

  answer.pause.level.bearing(answer.picked) - answer.pause.gaze()
}

pub table Lean | title: Str {
  toward       | "Pulled with the nose"
  exact        | "Spot on"
  away         | "Pushed against it"
}

// Whether a pick missed on the side that the head was turned to, or on the other.
pub fn lean(answer: Answer) -> Lean {
  if answer.is_right() { return :exact }
  if (miss(answer) > 0) == (answer.pause.turn > 0) { :toward } else { :away }
}

// What one answer adds to the pull.
pub fn drag(answer: Answer) -> Int {
  claim (result > 0) == (lean(answer) == :toward)
  claim (result < 0) == (lean(answer) == :away)
  claim result
    == answer.pause.turn * (answer.picked - answer.pause.watched) * answer.pause.level.least_gap
  claim -1200 <= result <= 1200

  answer.pause.turn * miss(answer)
}

pub data Pull {
  // Degrees of miss for each degree of turn.
  slope: F64,
  // The average miss, which is a habit of picking to one side, whatever the head does.
  drift: F64,
  // Half the width of the slope's 95% confidence interval.
  margin: F64,
}

// Student's t for 95% confidence, with the 22 degrees of freedom that a whole parade leaves.
const critical_t = 2.074

// What the squares of a parade's turns add up to.
const spread = 8100

// A whole parade's turns add up to zero, which makes the sums in `measure` simple.
pub fn is_whole_parade(answers: [Answer]) -> Bool {
  answers.size == 24
    and answers.sum(answer => answer.pause.turn) == 0
    and answers.sum(answer => answer.pause.turn * answer.pause.turn) == spread
}

pub fn measure(answers: [Answer]) -> Pull {
  require is_whole_parade(answers)

  // Missing by just as much as every turn would be a drag of 8100, so each 81 is one percent.
  claim (81 * result.percent() - answers.sum(drag)).abs() <= 40
  claim result.margin_percent() >= 0

  proof sum_bounds(answers, drag, -1200, 1200)
  proof sum_bounds(answers, miss, -48, 48)
  proof rounds_to_the_nearest_percent(answers.sum(drag))
  line = Pull {
    slope: F64(answers.sum(drag)) / F64(spread),
    drift: F64(answers.sum(miss)) / 24.0,
    margin: 0.0,
  }

  Pull { ..line, margin: margin_for(scatter(answers, line)) }
}

proof fn rounds_to_the_nearest_percent(total: Int) {
  require -28800 <= total <= 28800
  claim (81 * (F64(total) / 8100.0 * 100.0).round().to_int_clamped() - total).abs() <= 40
}

// The sum of the squares of the misses' distances from the line.
fn scatter(answers: [Answer], line: Pull) -> F64 {
  proved require answers.size == 24, line.slope.abs() <= 4.0, line.drift.abs() <= 49.0
  claim 0.0 <= result <= 1e6

  var total = 0.0
  for i, answer in answers {
    invariant 0.0 <= total <= F64(i) * 41000.0

    distance = F64(miss(answer)) - line.miss_at(answer.pause.turn)
    prove distance.abs() <= 200.0
    total += distance * distance
  }

  total
}

fn margin_for(scattered: F64) -> F64 {
  proved require 0.0 <= scattered <= 1e6
  claim 0.0 <= result <= 10.0

  critical_t * (scattered / 22.0 / F64(spread)).sqrt()
}

pub fn Pull.miss_at(self, turn: Int) -> F64 { @drift + @slope * F64(turn) }
pub fn Pull.percent(self) -> Int { (@slope * 100.0).round().to_int_clamped() }
pub fn Pull.margin_percent(self) -> Int { (@margin * 100.0).round().to_int_clamped() }

pub type Verdict = led | tugged | unmoved | unclear | pushed

// This goes by the rounded figures, so that it agrees with what the player reads.
pub fn Pull.verdict(self) -> Verdict {
  require @margin_percent() >= 0

  // The nose is blamed, or the player is called contrary, only for a pull beyond the margin.
  claim (result is :led | :tugged) == (@percent() > @margin_percent())
  claim (result == :pushed) == (@percent() < -@margin_percent())

  (percent, margin) = (@percent(), @margin_percent())
  if -margin <= percent <= margin {
    return if margin > 15 { :unclear } else { :unmoved }
  }

  if percent < 0 { :pushed } else if percent < 30 { :tugged } else { :led }
}
