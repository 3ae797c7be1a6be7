// Measures how far the head's direction pulled a player's picks. The pull is the slope of the
// least-squares line through their misses, plotted against the head's turn.
import ./session { Answer }

// How many degrees to the right of the watched spectator the pick was.
pub fn miss(answer: Answer) -> Int {
  claim (result == 0) == answer.is_right()
  claim (result > 0) == (answer.picked > answer.pause.watched)

  answer.pause.level.bearing(answer.picked) - answer.pause.gaze()
}

pub table Lean | title: Str {
  toward       | "Pulled with the nose"
  exact        | "Spot on"
  away         | "Pushed against it"
}

// Whether a pick missed on the side that the head was turned to, or on the other.
pub fn lean(answer: Answer) -> Lean {
  if answer.is_right() { return :exact }
  if (miss(answer) > 0) == (answer.pause.turn > 0) { :toward } else { :away }
}

// What one answer adds to the pull.
pub fn drag(answer: Answer) -> Int {
  claim (result > 0) == (lean(answer) == :toward)
  claim (result < 0) == (lean(answer) == :away)

  answer.pause.turn * miss(answer)
}

pub data Pull {
  // Degrees of miss for each degree of turn.
  slope: F64,
  // The average miss, which is a habit of picking to one side, whatever the head does.
  drift: F64,
  // Half the width of the slope's 95% confidence interval.
  margin: F64,
}

// Student's t for 95% confidence, with the 22 degrees of freedom that a whole parade leaves.
const critical_t = 2.074

// This takes a whole parade's answers. Its turns add up to zero, which makes the sums simple.
pub fn measure(answers: [Answer]) -> Pull {
  require answers.size == 24

  count = F64(answers.size)
  spread = F64(answers.sum(answer => answer.pause.turn * answer.pause.turn))
  line = Pull {
    slope: F64(answers.sum(drag)) / spread,
    drift: F64(answers.sum(miss)) / count,
    margin: 0.0,
  }

  scatter = answers.sum(answer => (F64(miss(answer)) - line.miss_at(answer.pause.turn)).powi(2))
  Pull { ..line, margin: critical_t * (scatter / (count - 2.0) / spread).sqrt() }
}

pub fn Pull.miss_at(self, turn: Int) -> F64 { @drift + @slope * F64(turn) }
pub fn Pull.percent(self) -> Int { (@slope * 100.0).round().to_int_clamped() }
pub fn Pull.margin_percent(self) -> Int { (@margin * 100.0).round().to_int_clamped() }

pub type Verdict = led | tugged | unmoved | unclear | pushed

// This goes by the rounded figures, so that it agrees with what the player reads.
pub fn Pull.verdict(self) -> Verdict {
  (percent, margin) = (@percent(), @margin_percent())
  if percent.abs() <= margin {
    return if margin > 15 { :unclear } else { :unmoved }
  }

  if percent < 0 { :pushed } else if percent < 30 { :tugged } else { :led }
}
