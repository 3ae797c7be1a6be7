// The player's last six parades, and one verdict over those that count.
import ./fairness
import ./parade { Parade }
import ./pull {
  Pull, combine, drag, ignores_the_head, is_whole_parade, measure, order_makes_no_difference,
  total_drag, total_found,
}
import ./scores { Score, counts, is_listed_once_each, latest_six }
import ./session { Answer, Session }

// The latest comes first.
pub type Record { pub readonly listed: List<Score> }
  claim @listed.size <= 6 and is_listed_once_each(@listed)

pub fn Record.new(saved: [Score]) -> Record {
  claim every score in result.listed { saved.has(score) }
  claim if is_listed_once_each(saved) { result.listed == saved[..min(saved.size, 6)] }

  Record { listed: latest_six(saved) }
}

// The list and the chart number the parades from the oldest.
pub fn Record.number_at(self, index: Size) -> Int { @listed.size - index }

// A result gives the verdict all of its answers, or none.
fn answers_of(score: Score) -> List<Answer> {
  claim if counts(score) { is_whole_parade(result) } else { result.is_empty() }
  claim every i, answer in result {
    answer.pause == Parade(score.seed).pauses[i] and score.picks?.get(i) == answer.picked
  }

  claim if ignores_the_head(result) { result.sum(drag) == 0 }

  session = score.open() else return []
  proof fairness.a_complete_session_can_be_measured(session)
  proof if ignores_the_head(session.answers) { fairness.ignoring_the_head_gives_no_pull(session) }
  session.answers
}

fn Record.counted(self) -> List<List<Answer>> {
  claim identical(result, @listed.filter(counts).map(answers_of))
  claim result.all(answers => is_whole_parade(answers))

  @listed.filter(score => score.open() is not none).map(answers_of)
}

pub fn Record.combined(self) -> Pull? {
  claim (result is none) == (@listed.count(counts) == 0)
  claim if result is some(pull) {
    pull.parades == @listed.count(counts)
      and pull.dragged == @listed.filter(counts).sum(score => total_drag(answers_of(score)))
      and pull.found == @listed.filter(counts).sum(score => total_found(answers_of(score)))
  }

  counted = @counted()
  if counted.is_empty() { none } else { combine(counted) }
}

// Neither the order of the parades nor a result that isn't counted can change any figure.
pub proof fn only_the_counted_parades_matter(first: Record, second: Record) {
  require is_permutation(first.listed.filter(counts), second.listed.filter(counts))
  claim identical(first.combined(), second.combined())

  permutation_map(first.listed.filter(counts), second.listed.filter(counts), answers_of)
  if not first.counted().is_empty() { order_makes_no_difference(first.counted(), second.counted()) }
}

pub proof fn one_parade_gives_its_own_figures(record: Record, session: Session) {
  require session.is_complete(), record.listed.filter(counts) == [Score.of(session)]
  claim identical(record.combined(), some(measure(session.answers)))

  fairness.a_complete_session_can_be_measured(session)
  prove identical(answers_of(Score.of(session)), session.answers)
  prove record.counted().size == 1 and identical(record.counted()[0], session.answers)
}

// The habit may differ from one parade to the next.
pub proof fn ignoring_the_head_gives_a_record_of_zero(record: Record) {
  require every score in record.listed { ignores_the_head(answers_of(score)) }
  claim if record.combined() is some(pull) { pull.percent() == 0 and pull.margin_percent() == 0 }

  prove every answers in record.counted() { ignores_the_head(answers) and answers.sum(drag) == 0 }
  prove record.counted().sum(total_drag) == 0
}
