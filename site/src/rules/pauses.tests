test "a level has each size of turn once to each side" (seed: Int, level: Level) {
  var rng = random.new(seed)
  turns = deal(level, edit rng).map(pause => Int(pause.turn))
  expect turns.sorted() == [-25, -20, -15, -10, 10, 15, 20, 25]
}

test "a level can open with any spectator and any turn" {
  level = each(Level.all)
  var rng = random.new(1), openings = Set<Pause>()
  for _ in 0..1000 { openings.add(deal(level, edit rng)[0]) }
  expect openings.size == level.crowd_size * 8
}
