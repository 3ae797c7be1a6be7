test "a pick counts only while the mayor has paused, and only once" {
  var session = Session(1)
  expect not session.pick(0)
  session.start()
  expect not session.pick(0)
  session.halt()
  expect not session.pick(5) and not session.pick(-1)
  expect session.pick(4)
  expect not session.pick(3)
  expect session.answer()?.picked == 4
}

test "moving on twice doesn't skip a round" {
  var session = Session(1)
  session.start()
  session.halt()
  expect session.pick(0)
  session.move_on()
  session.move_on()
  expect session.round == 1 and session.phase == :marching and session.answer() is none
}

test "a parade ends after 24 rounds, with a point for each right pick" (seed: Int) {
  var session = Session(seed)
  session.start()
  for round in 0..24 {
    session.halt()
    watched = session.pause().watched
    expect session.pick(if round < 10 { watched } else if watched == 0 { 1 } else { 0 })
    session.move_on()
  }

  expect session.phase == :finished and session.found() == 10
}

test "a session resumes at its last good pick" {
  session = Session.resume(7, [4, 0, 5, 1], each(false, true))
  expect session.picks() == [4, 0] and session.round == 2 and session.phase == :asking
  expect Session.resume(7, [4, 0], false).phase == :revealed
  expect Session.resume(7, [], false) == Session(7)
  expect Session.resume(7, List.filled(each(24, 30), 2), true).phase == :finished
}
