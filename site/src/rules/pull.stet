// Measures how far the head's direction pulled a player's picks. The pull is the slope of the
// least-squares line through their misses, plotted against the head's turn.
import ./pauses { Turn }
import ./session { Answer }

// What one answer adds to the pull. This goes by which way the head is turned from straight ahead,
// so its sign needn't agree with the pick's flag.
pub fn drag(answer: Answer) -> Int {
  claim result
    == answer.pause.turn * (answer.picked - answer.pause.watched) * answer.pause.level.least_gap

  // The widest turn is 25°, and the widest miss is 48°.
  claim -1200 <= result <= 1200

  answer.pause.turn * answer.miss()
}

// How many parades can be measured together.
pub type ParadeCount = Int where 1 <= it <= 6

pub data Pull {
  parades: ParadeCount,
  // The sum of each miss times its turn.
  dragged: Int,
  // The average miss, which is a habit of picking to one side, whatever the head does.
  drift: F64,
  // Half the width of the slope's 95% confidence interval.
  margin: F64,
  // How many of the picks were right.
  found: Int,
}

// Student's t for 95% confidence, for one parade to six. Each has 12 pairs of twins, and there's
// one degree of freedom fewer than there are pairs.
const critical_t = [2.201, 2.069, 2.030, 2.012, 2.001, 1.994]

// What the squares of a parade's turns add up to. It has six each of 10°, 15°, 20° and 25°.
const spread = 8100

// A whole parade's turns add up to zero, which makes the sums in `combine` simple.
pub fn is_whole_parade(answers: [Answer]) -> Bool {
  answers.size == 24
    and answers.sum(answer => answer.pause.turn) == 0
    and answers.sum(answer => answer.pause.turn * answer.pause.turn) == spread
    and answers.all(answer => has_twin(answer, answers))
}

pub fn has_twin(answer: Answer, answers: [Answer]) -> Bool {
  answers.any(other => other.pause == answer.pause.twin())
}

// The player picked the same person for the same look, however the head was turned.
pub spec fn ignores_the_head(answers: [Answer]) -> Bool {
  every a in answers {
    every b in answers {
      if a.pause.level == b.pause.level and a.pause.watched == b.pause.watched {
        a.picked == b.picked
      }
    }
  }
}

pub fn measure(answers: [Answer]) -> Pull {
  require is_whole_parade(answers)

  // Missing by just as much as every turn would be a drag of 8100, so each 81 is one percent.
  claim (81 * result.percent() - answers.sum(drag)).abs() <= 40
  claim result.margin_percent() >= 0
  claim result.found == answers.count(answer => answer.picked == answer.pause.watched)
  claim if ignores_the_head(answers) and answers.sum(drag) == 0 { result.margin_percent() == 0 }

  combine([answers])
}

// One pull over several parades. Every sum is of whole numbers, so their order can't matter.
pub fn combine(parades: [List<Answer>]) -> Pull {
  require 1 <= parades.size <= 6, parades.all(answers => is_whole_parade(answers))
  claim never panics
  claim result.parades == parades.size and result.margin_percent() >= 0
  claim result.dragged == parades.sum(total_drag)
  claim result.found == parades.sum(total_found)
  claim identical(result.drift, F64(parades.sum(total_miss)) / F64(24 * result.parades))
  claim identical(result.margin, margin_for(total_scatter(parades, result.dragged), result.parades))
  claim if result.dragged == 0 and every answers in parades { ignores_the_head(answers) } {
    result.margin_percent() == 0
  }

  // No sum can overflow, however wild the picks. The bounds are those of one parade's totals.
  proof sum_bounds(parades, total_drag, -28800, 28800)
  proof sum_bounds(parades, total_miss, -1152, 1152)
  proof sum_bounds(parades, total_found, 0, 24)
  count = parades.size
  dragged = parades.sum(total_drag)
  Pull {
    parades: count,
    dragged,
    drift: F64(parades.sum(total_miss)) / F64(24 * count),
    margin: margin_for(total_scatter(parades, dragged), count),
    found: parades.sum(total_found),
  }
}

pub proof fn order_makes_no_difference(first: [List<Answer>], second: [List<Answer>]) {
  require 1 <= first.size <= 6, first.all(answers => is_whole_parade(answers))
  require is_permutation(first, second)
  claim identical(combine(first), combine(second))

  permutation_all(second, first, answers => is_whole_parade(answers))
  prove first.size == second.size
  prove first.sum(total_drag) == second.sum(total_drag)
  prove first.sum(total_miss) == second.sum(total_miss)
  prove first.sum(total_found) == second.sum(total_found)
  if combine(first) returns pull {
    permutation_sum(first, second, answers => scatter(answers, pull.dragged, first.size))
    prove total_scatter(first, pull.dragged) == total_scatter(second, pull.dragged)
  }
}

pub fn total_drag(answers: [Answer]) -> Int {
  // Each of the 24 answers drags by 1200 at most.
  claim if answers.size == 24 { -28800 <= result <= 28800 }

  answers.sum(drag)
}

fn total_miss(answers: [Answer]) -> Int {
  // Each of the 24 answers misses by 48° at most.
  claim if answers.size == 24 { -1152 <= result <= 1152 }

  answers.sum(Answer.miss)
}

pub fn total_found(answers: [Answer]) -> Int { answers.count(answer => answer.is_right()) }

// Here and below, `dragged` is the total drag of six parades at most, and 6 * 28800 is 172800.
fn total_scatter(parades: [List<Answer>], dragged: Int) -> Int {
  proved require 1 <= parades.size <= 6, parades.all(answers => is_whole_parade(answers))
  proved require -172800 <= dragged <= 172800
  claim never panics
  claim result >= 0 and result == parades.sum(answers => scatter(answers, dragged, parades.size))

  parades.sum(answers => scatter(answers, dragged, parades.size))
}

// The sum of the squares of what the combined slope leaves unexplained in one parade. A miss that
// twins share can't move the slope, so it adds no doubt, and only the swing between them counts.
fn scatter(answers: [Answer], dragged: Int, parades: ParadeCount) -> Int {
  proved require is_whole_parade(answers), -172800 <= dragged <= 172800

  // Each of the 24 answers adds `1 << 48` at most.
  claim 0 <= result <= 24 << 48
  claim if ignores_the_head(answers) and dragged == 0 { result == 0 }

  answers.sum(answer => {
    unexplained_squared(swing(answer, answers), answer.pause.turn, dragged, parades)
  })
}

// How many degrees further right this pick was than the pick at its twin pause.
fn swing(answer: Answer, answers: [Answer]) -> Int {
  require has_twin(answer, answers)

  // Each twin misses by 48° at most.
  claim -96 <= result <= 96
  claim if ignores_the_head(answers) and answers.has(answer) { result == 0 }

  twin = answers.first_where(other => other.pause == answer.pause.twin())
  answer.miss() - (twin else panic("a whole parade has every pause's twin")).miss()
}

// Each twin accounts for half of the swing between them, and the slope explains `slope * turn` of
// that. To keep the rest whole, it's counted in steps, with `2 * spread * parades` to a degree.
fn unexplained_squared(swung: Int, turn: Turn, dragged: Int, parades: ParadeCount) -> Int {
  proved require -96 <= swung <= 96, -172800 <= dragged <= 172800

  // There are at most 96 * 8100 * 6 + 2 * 172800 * 25 steps either way. That's under `1 << 24`, so
  // its square is under `1 << 48`.
  claim 0 <= result <= 1 << 48 and if swung == 0 and dragged == 0 { result == 0 }

  steps = swung * spread * parades - 2 * dragged * turn
  steps * steps
}

fn margin_for(scattered: Int, parades: ParadeCount) -> F64 {
  proved require scattered >= 0
  claim result >= 0.0 and if scattered == 0 { result == 0.0 }

  steps = (F64(scattered) / F64(12 * parades - 1) / F64(spread * parades)).sqrt()
  critical_t[parades - 1] * steps / F64(2 * spread * parades)
}

pub fn Pull.picks(self) -> Int { 24 * @parades }

// Degrees of miss for each degree of turn.
pub fn Pull.slope(self) -> F64 { F64(@dragged) / F64(spread * @parades) }

pub fn Pull.miss_at(self, turn: Int) -> F64 { @drift + @slope() * F64(turn) }

// This doesn't round the slope, since a float can fall just short of a half, as 0.145 * 100 does.
pub fn Pull.percent(self) -> Int {
  // It's the nearest percent, and of two that are as near, the one further from zero.
  spec squares = 8100 * @parades
  spec error = (result * squares - 100 * @dragged).abs()
  claim 2 * error <= squares
  claim if 2 * error == squares { (result * squares).abs() > (100 * @dragged).abs() }

  one_percent = spread / 100 * @parades
  size = (2 * @dragged.abs() + one_percent) / (2 * one_percent)
  if @dragged < 0 { -size } else { size }
}

pub fn Pull.margin_percent(self) -> Int {
  claim if @margin >= 0.0 { result >= 0 }
  claim if @margin == 0.0 { result == 0 }

  (@margin * 100.0).round().to_int_clamped()
}
