// The player's last six parades, and one verdict over those that count.
import ./pull { Pull }
import ./scores { Score, counts, remember }
import ./session { Answer }

pub spec fn is_listed_once_each(listed: [Score]) -> Bool {
  every later in 0..listed.size {
    every earlier in 0..later { listed[earlier].seed != listed[later].seed }
  }
}

// The latest comes first.
pub type Record { pub readonly listed: List<Score> }
  claim @listed.size <= 6 and is_listed_once_each(@listed)

// Anything may have been saved, so this adds the results again by the ordinary rules.
pub fn Record.new(saved: [Score]) -> Record {
  claim every score in result.listed { saved.has(score) }
  claim if saved.size <= 6 and is_listed_once_each(saved) { result.listed == saved }

  var listed = List<Score>()
  for score in reverse saved { remember(edit listed, score) }
  Record { listed }
}

// The list and the chart number the parades from the oldest.
pub fn Record.number_at(self, index: Size) -> Int { @listed.size - index }

fn Record.counted(self) -> List<List<Answer>> { @listed.filter_map(score => score.open()?.answers) }

pub fn Record.combined(self) -> Pull? {
  claim (result?.parades else 0) == @listed.count(counts)

  counted = @counted()
  if counted.is_empty() { none } else { pull.combine(counted) }
}
