// Plays whole parades, and checks the result against what the player noted down.
import test_tabs { css }
import ./helpers/player {
  Note, face_in, finish, march_on, open_parade, open_still_tab, pick, play_parade, slope_of,
  wait_for_pause, watched_number,
}
import ./rules/samples

with test_tabs

test "following the drawn pupils finds all 24, after 12 turns to each side" {
  set_time_limit(120s)
  tab = open_parade()
  notes = play_parade(tab, _ => 0)
  expect notes.count(note => note.turn < 0) == 12 and notes.count(note => note.turn > 0) == 12
  expect tab.is_visible("You found 24 of 24") and tab.is_visible("Nose-proof")
  expect tab.texts(css(".figure > *")) == ["0%", "nose pull, give or take 0"]

  tab.click("Another parade")
  tab.click("Start the parade")
  wait_for_pause(tab)
  expect tab.is_visible("Pause 1 of 24 · 0 right")
  var watched = List<Int>()
  for _ in 0..5 {
    watched.push(watched_number(tab))
    pick(tab, 1)
    march_on(tab)
  }

  expect watched != notes[..5].map(note => note.watched)
}

test "the result measures a player who leans with the nose, or against it" {
  set_time_limit(120s)
  (way, headline, words) = each((1, "Led by the nose", "same"), (-1, "Contrary by nature", "other"))
  tab = open_parade()
  notes = play_parade(tab, side => side * way)
  expect tab.is_visible(headline)
  expect tab.texts(css(".figure strong")) == ["{(slope_of(notes) * 100.0).to_fixed(0)}%"]
  expect tab.has_text(
    css(".meaning"),
    "slid {(slope_of(notes).abs() * 10.0).to_fixed(1)}° the {words} way",
  )
  expect tab.is_visible("You found {notes.count(note => note.miss == 0)} of 24")
  expect tab.texts(css(".key-dot")) == [
    "Pulled with the nose: {notes.count(note => note.miss * (note.turn - note.gaze) > 0)}",
    "Spot on: {notes.count(note => note.miss == 0)}",
    "Pushed against it: {notes.count(note => note.miss * (note.turn - note.gaze) < 0)}",
  ]
}

fn sided(degrees: Int) -> Text {
  if degrees < 0 { "{-degrees}° left" } else if degrees > 0 { "{degrees}° right" } else { "0°" }
}

fn result_of(note: Note) -> Text {
  if note.miss == 0 { return "Spot on" }
  if note.miss * (note.turn - note.gaze) > 0 { "Pulled with the nose" } else { "Pushed against it" }
}

test "the gallery and the table go back over each head and each pause" {
  set_time_limit(120s)
  tab = open_parade()
  notes = play_parade(tab, side => if side > 0 { -1 } else { 0 })
  found = List.filled_by(6, i => notes[i * 4..i * 4 + 4].count(note => note.miss == 0))
  expect tab.texts(css(".gallery b")) == found.map(count => "{count} of 4 found")
  parts = tab.texts(css(".gallery small")).join(",").replace(" and ", ",").replace(", ", ",")
  expect Set.of(parts.split(',').list()).size == 18
  for i in 0..6 {
    expect face_in(tab, ".gallery li:nth-child({i + 1})") == notes[i * 4].face
  }

  expect tab.texts(css("tbody tr > :nth-child(3)")) == notes.map(note => sided(note.turn))
  expect tab.texts(css("tbody tr > :nth-child(4)")) == notes.map(note => sided(note.miss))
  expect tab.texts(css("tbody tr > :nth-child(5)")) == notes.map(result_of)
  names = tab.texts(css(".gallery h4"))
  expect tab.texts(css("tbody tr > :nth-child(2)")) == List.filled_by(24, round => names[round / 4])
  tab.click("Your miss")
  tab.click("Replay 18")
  expect tab.texts(css("dialog .explanation")) == [notes[17].explanation]
  expect tab.texts(css("dialog .seen")) == ["{notes[17].watched}"]
  expect face_in(tab, "dialog") == notes[17].face
  tab.press("escape")
  expect tab.count(css("dialog")) == 0
}

test "the table sorts misses by their degrees from left to right, and not by their words" {
  tab = open_still_tab()
  finish(tab, samples.a)
  (pauses, misses) = (css("tbody tr > :first-child"), css("tbody tr > :nth-child(4)"))
  left_to_right = [
    ("12° left", 5), ("8° left", 3), ("0°", 13), ("6° right", 2), ("8° right", 1),
  ].flat_map(((miss, count)) => List.filled(count, "{miss}"))
  furthest_left = [1, 5, 6, 7, 22].map(pause => "Replay {pause}")
  tab.click("Your miss")
  expect tab.texts(misses) == left_to_right
  expect tab.texts(pauses)[..5] == furthest_left and tab.texts(pauses)[23] == "Replay 16"
  tab.click("Your miss")
  expect tab.texts(misses) == left_to_right.reversed()
  expect tab.texts(pauses)[0] == "Replay 16"
  expect tab.texts(pauses)[19..].sorted() == furthest_left.sorted()
}
