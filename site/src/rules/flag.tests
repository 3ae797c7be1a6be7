import ./pauses { Pause }
import ./pull { drag }

test "a miss is flagged as toward the nose if it's on the nose's side of his gaze" {
  pause = Pause { level: :street, watched: 3, turn: -15 }
  answers = [1, 3, 4].map(picked => Answer { pause, picked })
  expect answers.map(Answer.miss) == [-16, 0, 8]
  expect answers.map(Flag.of) == [:toward, :exact, :away]
}

test "where he looks further out than his nose, a pick toward it lowers the pull" {
  pause = Pause { level: :street, watched: 1, turn: -10 }
  answers = [0, 2].map(picked => Answer { pause, picked })
  expect answers.map(Flag.of) == [:away, :toward] and answers.map(drag) == [80, -80]
}
