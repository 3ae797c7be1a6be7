// The replay that follows each pick, and the replays that open from a result.
import test_tabs { BrowserTab, css }
import ./helpers/player {
  face_in, finish, line_end, march_on, marker_at, middle, nose_bearing, nose_offset, numbers,
  open_parade, open_still_tab, pick, play_parade, skip_into, spectator_at, watched_number,
}
import ./rules/samples

with test_tabs

test "the replay draws both sight lines to the watched spectator, and only after the pick" {
  tab = open_parade()
  for _ in 0..6 {
    expect tab.count(css(".sight-line, .nose-line, .beam, .seen")) == 0
    number = watched_number(tab)
    wrong = number % 5 + 1
    pick(tab, wrong)
    expect tab.texts(css(".seen")) == ["{number}"] and tab.texts(css(".chosen")) == ["{wrong}"]
    expect line_end(tab, ".scalp + .sight-line") == marker_at(tab, ".seen")
    expect line_end(tab, ".sight-line + .sight-line") == marker_at(tab, ".seen")
    expect line_end(tab, ".pick-line") == marker_at(tab, ".chosen")
    face = spectator_at(tab, number)
    expect line_end(tab, ".core + .beam") == (face[0].round(), face[1])
    march_on(tab)
  }
}

test "a screen reader hears where the sight lines meet, and who was picked" {
  tab = open_still_tab()
  skip_into(tab, samples.a, 10)
  tab.press("3")
  expect tab.name_of(css(".overhead svg"))
    == "From above, his sight lines meet at spectator 2. You picked 3."
}

// How far a point is from the line that runs through an element's two ends.
fn distance_from(tab: BrowserTab, line: Str, point: (F64, F64)) -> F64 {
  (x, y) = (numbers(tab, line, "x1")[0], numbers(tab, line, "y1")[0])
  (across, down) = (numbers(tab, line, "x2")[0] - x, numbers(tab, line, "y2")[0] - y)
  ((point.0 - x) * down - (point.1 - y) * across).abs() / across.hypot(down)
}

test "each sight line comes out of its own pupil, from above and in the street" {
  tab = open_parade()
  for _ in 0..4 {
    pick(tab, 1)

    // From above, each eye is a white and a pupil, and each of those is followed by its shading.
    for i, line in [".scalp + .sight-line", ".sight-line + .sight-line"] {
      white = middle(tab, ".scalp > .paint-white:nth-last-child({8 - 4 * i})")
      pupil = middle(tab, ".scalp > .paint-black:nth-last-child({6 - 4 * i})")
      expect distance_from(tab, line, white) < 1.0 and distance_from(tab, line, pupil) < 1.0
      expect pupil.1 > white.1 + 30.0
    }

    eyes = if nose_bearing(tab) < 0 { ["far", "near"] } else { ["near", "far"] }
    face = spectator_at(tab, watched_number(tab))
    for i, beam in ["g + .beam + .core", ".core + .beam + .core"] {
      expect distance_from(tab, beam, middle(tab, ".stage .{eyes[i]}-eye .pupil")) < 1.0
      expect line_end(tab, beam) == (face[0].round(), face[1])
    }

    (x, z) = middle(tab, ".scalp .paint-nose")
    expect (x.atan2(z).to_degrees() - F64(nose_bearing(tab))).abs() < 2.0
    march_on(tab)
  }
}

test "the words under a miss agree with the pictures" {
  tab = open_parade()
  for _ in 0..8 {
    number = watched_number(tab)
    pick(tab, if number == 5 { 3 } else { number + 1 })
    side = if nose_offset(tab) < 0.0 { "left" } else { "right" }
    expect (nose_bearing(tab) < 0) == (side == "left")
    miss = if number == 5 { "24° left" } else { "12° right" }
    nose_side = if nose_bearing(tab) < 12 * (number - 3) { "left" } else { "right" }
    way = if miss.ends_with(nose_side) { "toward" } else { "away from" }
    nose = "His nose pointed {nose_bearing(tab).abs()}° {side}"
    expect tab.is_visible("{nose}. Your pick went {way} it, {miss} of his gaze.")
    march_on(tab)
  }
}

test "a result's replay steps through the pauses in the order that they came, and doesn't wrap around" {
  set_time_limit(120s)
  tab = open_parade()
  notes = play_parade(tab, side => if side > 0 { -1 } else { 0 })
  tab.click("Your miss")
  tab.click("Replay 1")
  tab.press_in("Next", "shift+tab")
  tab.press("enter")
  for round, note in notes {
    expect tab.texts(css("dialog :is(.eyebrow, .explanation, .seen)"))
      == ["Pause {round + 1} of 24", note.explanation, "{note.watched}"]

    expect face_in(tab, "dialog") == note.face
    expect (tab.is_disabled("Previous"), tab.is_disabled("Next")) == (round == 0, round == 23)
    if round < 23 { tab.click("Next") }
  }

  tab.press("enter")
  expect tab.is_focused("Next") and tab.is_visible("Pause 24 of 24")
  tab.click("Previous")
  expect tab.is_visible("Pause 23 of 24")
}

test "holding Enter in a result's replay takes just one step" {
  tab = open_still_tab()
  finish(tab, samples.a)
  for (button, pause) in [("Replay 3", 3), ("Next", 4), ("Its twin", 1)] {
    tab.focus(button)
    tab.key_down("enter")
    tab.key_repeat("enter")
    tab.key_up("enter")
    expect tab.is_visible("Pause {pause} of 24")
  }
}
