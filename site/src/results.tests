import test_tabs { css }
import ./helpers/player {
  Note, face_in, finish, march_on, numbers, open_parade, open_still_tab, pick, play_parade,
  wait_for_pause, watched_number,
}
import ./rules/samples

with test_tabs

// The squares of a parade's turns add up to 6 * (100 + 225 + 400 + 625).
fn slope_of(notes: [Note]) -> F64 { F64(notes.sum(note => note.turn * note.miss)) / 8100.0 }

test "following the drawn pupils finds all 24, after 12 turns to each side" {
  set_time_limit(120s)
  tab = open_parade()
  notes = play_parade(tab, _ => 0)
  expect notes.count(note => note.turn < 0) == 12 and notes.count(note => note.turn > 0) == 12
  expect tab.is_visible("You found 24 of 24") and tab.is_visible("Nose-proof")
  expect tab.texts(css(".figure > *")) == ["0%", "nose pull, give or take 0"]

  tab.click("Another parade")
  tab.click("Start the parade")
  wait_for_pause(tab)
  expect tab.is_visible("Pause 1 of 24 · 0 right")
  var watched = List<Int>()
  for _ in 0..5 {
    watched.push(watched_number(tab))
    pick(tab, 1)
    march_on(tab)
  }

  expect watched != notes[..5].map(note => note.watched)
}

test "the result measures a player who leans with the nose, or against it" {
  set_time_limit(120s)
  (way, headline, words) = each((1, "Led by the nose", "same"), (-1, "Contrary by nature", "other"))
  tab = open_parade()
  notes = play_parade(tab, side => side * way)
  expect tab.is_visible(headline)
  expect tab.texts(css(".figure strong")) == ["{(slope_of(notes) * 100.0).to_fixed(0)}%"]
  expect tab.has_text(
    css(".meaning"),
    "slid {(slope_of(notes).abs() * 10.0).to_fixed(1)}° the {words} way",
  )
  expect tab.is_visible("You found {notes.count(note => note.miss == 0)} of 24")
  expect tab.texts(css(".key-dot")) == [
    "Pulled with the nose: {notes.count(note => note.miss * (note.turn - note.gaze) > 0)}",
    "Spot on: {notes.count(note => note.miss == 0)}",
    "Pushed against it: {notes.count(note => note.miss * (note.turn - note.gaze) < 0)}",
  ]
}

test "the chart puts every dot and the line where its axes say" {
  set_time_limit(120s)
  tab = open_parade()
  notes = play_parade(tab, side => if side > 0 { 2 } else { 0 })
  expect tab.texts(css(".y-tick")) == ["24° left", "12° left", "0°", "12° right", "24° right"]

  // So a degree of miss is 7 units, and a degree of turn is 9.
  expect tab.attribute(css(".y-tick", text: "24° right"), "transform") == "translate(-252 -168)"
  expect tab.attribute(css(".x-tick", text: "20° right"), "transform") == "translate(180 168)"
  for round, note in notes {
    expect numbers(tab, "#dot-{round + 1}", "cy")[0].is_near(F64(-7 * note.miss), 0.01)
    expect numbers(tab, "#dot-{round + 1}", "cx")[0]
      .is_near(F64(9 * note.turn + 11 * (round / 8 - 1)), 0.01)
  }

  mean = F64(notes.sum(note => note.miss)) / 24.0
  expect numbers(tab, ".fit", "y1")[0].is_near(-7.0 * (mean - 28.0 * slope_of(notes)), 0.01)
  expect numbers(tab, ".fit", "y2")[0].is_near(-7.0 * (mean + 28.0 * slope_of(notes)), 0.01)

  // A level has one pair of twins for each size of turn.
  var scatter = -8100.0 * slope_of(notes).powi(2)
  for level in notes.chunks(8) {
    for size in [10, 15, 20, 25] {
      swing =
        level.filter(note => note.turn.abs() == size).sum(note => note.miss * note.turn / size)
      scatter += F64(swing * swing) / 2.0
    }
  }

  margin = 2.201 * (scatter / 11.0).sqrt() / 90.0
  expect tab.is_visible("nose pull, give or take {(margin * 100.0).to_fixed(0)}")
  band = numbers(tab, ".band", "points")
  expect (band[5] - band[3]).is_near(7.0 * 2.0 * 28.0 * margin, 0.01)
}

fn sided(degrees: Int) -> Text {
  if degrees < 0 { "{-degrees}° left" } else if degrees > 0 { "{degrees}° right" } else { "0°" }
}

fn result_of(note: Note) -> Text {
  if note.miss == 0 { return "Spot on" }
  if note.miss * (note.turn - note.gaze) > 0 { "Pulled with the nose" } else { "Pushed against it" }
}

test "the gallery and the table go back over each head and each pause" {
  set_time_limit(120s)
  tab = open_parade()
  notes = play_parade(tab, side => if side > 0 { -1 } else { 0 })
  found = List.filled_by(6, i => notes[i * 4..i * 4 + 4].count(note => note.miss == 0))
  expect tab.texts(css(".gallery b")) == found.map(count => "{count} of 4 found")
  parts = tab.texts(css(".gallery small")).join(",").replace(" and ", ",").replace(", ", ",")
  expect Set.of(parts.split(',').list()).size == 18
  for i in 0..6 {
    expect face_in(tab, ".gallery li:nth-child({i + 1})") == notes[i * 4].face
  }

  expect tab.texts(css("tbody tr > :nth-child(3)")) == notes.map(note => sided(note.turn))
  expect tab.texts(css("tbody tr > :nth-child(4)")) == notes.map(note => sided(note.miss))
  expect tab.texts(css("tbody tr > :nth-child(5)")) == notes.map(result_of)
  names = tab.texts(css(".gallery h4"))
  expect tab.texts(css("tbody tr > :nth-child(2)")) == List.filled_by(24, round => names[round / 4])
  tab.click("Your miss")
  tab.click("Replay 18")
  expect tab.texts(css("dialog .explanation")) == [notes[17].explanation]
  expect tab.texts(css("dialog .seen")) == ["{notes[17].watched}"]
  expect face_in(tab, "dialog") == notes[17].face
  tab.press("escape")
  expect tab.count(css("dialog")) == 0
}

test "a replay steps through the pauses in the order that they came, and doesn't wrap around" {
  set_time_limit(120s)
  tab = open_parade()
  notes = play_parade(tab, side => if side > 0 { -1 } else { 0 })
  tab.click("Your miss")
  tab.click("Replay 1")
  tab.press_in("Next", "shift+tab")
  tab.press("enter")
  for round, note in notes {
    expect tab.texts(css("dialog :is(.eyebrow, .explanation, .seen)"))
      == ["Pause {round + 1} of 24", note.explanation, "{note.watched}"]

    expect face_in(tab, "dialog") == note.face
    expect (tab.is_disabled("Previous"), tab.is_disabled("Next")) == (round == 0, round == 23)
    if round < 23 { tab.click("Next") }
  }

  tab.press("enter")
  expect tab.is_focused("Next") and tab.is_visible("Pause 24 of 24")
  tab.click("Previous")
  expect tab.is_visible("Pause 23 of 24")
}

test "holding Enter in a replay takes just one step" {
  tab = open_still_tab()
  finish(tab, samples.a)
  for (button, pause) in [("Replay 3", 3), ("Next", 4), ("Its twin", 1)] {
    tab.focus(button)
    tab.key_down("enter")
    tab.key_repeat("enter")
    tab.key_up("enter")
    expect tab.is_visible("Pause {pause} of 24")
  }
}
