// Turns the mayor's head by hand, with the slider in a round's replay.
import test_tabs { BrowserTab, css, open_tab, wait }
import ./helpers/player {
  after, all_saved, face_in, line_end, march_on, marker_at, nose_bearing, nose_offset, open_parade,
  open_replay, open_still_tab, pick, play_to, skip_into, skip_to, slider, wait_for_pause,
  watched_number,
}
import ./model/reach { Reach }
import ./rules/parade { Parade }
import ./rules/samples { a }

with test_tabs

// What's shown beside the slider, which is also what a screen reader hears.
fn reading(tab: BrowserTab) -> Text {
  shown = tab.texts(css(".reading"))[0]
  expect tab.is_visible(shown) and tab.attribute(slider, "aria-valuetext") == shown
  shown
}

// The street and the plan both have this turn, and both eyes on this spectator.
fn expect_pose(tab: BrowserTab, turn: Int, number: Int) {
  expect nose_bearing(tab) == turn and tab.value(slider) == "{turn}"
  expect if turn == 0 { nose_offset(tab).abs() < 1.0 } else { nose_offset(tab) * F64(turn) > 0.0 }
  expect watched_number(tab) == number and tab.texts(css(".seen")) == ["{number}"]
  for line in [".scalp + .sight-line", ".sight-line + .sight-line"] {
    expect line_end(tab, line) == marker_at(tab, ".seen")
  }
}

test "a mouse or a finger drags him to 45° left, and the words still tell of the pause" {
  set_time_limit(120s)
  is_touched = each(false, true)
  tab = open_replay(1, is_touched: is_touched)
  expect reading(tab) == "10° right"
  (news, marker) = (tab.texts(css(".news > *")), tab.bounding_box(css(".seen")))
  track = tab.bounding_box(slider)
  (thumb, y) = (track.width * 55.0 / 84.0, track.height / 2.0)
  if is_touched {
    tab.finger_down(slider, thumb, y)
    for x in [thumb / 2.0, 1.0] { tab.finger_move(slider, x, y) }
    tab.finger_up()
  } else {
    tab.point_at(slider, thumb, y)
    tab.pointer_down()
    tab.point_at(slider, 1.0, y)
    tab.pointer_up()
  }

  expect reading(tab) == "45° left"
  expect_pose(tab, -45, 2)
  expect tab.texts(css(".news > *")) == news and tab.bounding_box(css(".seen")) == marker
  expect news[2] == "His nose pointed 10° right. Your pick went away from it, 12° left of his gaze."
}

test "the arrows turn him a degree at a time, and no further than 45°" {
  tab = open_replay(3)
  expect reading(tab) == "25° right"
  for turn in 26..=30 {
    tab.press_in(slider, "right")
    expect_pose(tab, turn, 5)
  }

  expect reading(tab) == "30° right"
  for key in ["end", "right"] {
    tab.press(key)
    expect reading(tab) == "45° right"
    expect_pose(tab, 45, 5)
  }
}

test "Home and End go to 45° each way, and halfway between is 0°" {
  tab = open_replay(14)
  expect reading(tab) == "25° left"
  for (key, words, turn) in [("home", "45° left", -45), ("end", "45° right", 45)] {
    tab.press_in(slider, key)
    expect reading(tab) == words
    expect_pose(tab, turn, 4)
  }

  tab.click(slider)
  expect reading(tab) == "0°"
  expect_pose(tab, 0, 4)
}

// Why the slider goes no further, as it's shown and as a screen reader hears it.
fn note(tab: BrowserTab) -> Text? {
  shown = tab.texts(css(".limit")).first()
  expect tab.attribute(slider, "aria-description") == shown
  expect tab.texts(css("label [aria-live]")).join("") == (shown else "")
  shown
}

test "an end of the slider stops short where going on would leave no pupil whole, and says so" {
  (pause, number, (end, onward, back, other_end), words, turn) = each(
    (1, 2, ("end", "right", "left", "home"), "39° right", 39),
    (3, 5, ("home", "left", "right", "end"), "30° left", -30),
  )

  tab = open_replay(pause)
  expect note(tab) is none
  for key in [end, onward] {
    tab.press_in(slider, key)
    expect reading(tab) == words and note(tab) == "Any further hides his pupils."
    expect_pose(tab, turn, number)
  }

  for key in [back, other_end] {
    tab.press(key)
    expect note(tab) is none
  }
}

// No pause of parade A starts at a short end. The first does with seeds 506 and 866, to the right
// and to the left, and the second does with seed 202.
test "a slider that starts at a short end keeps its prompt until it's pushed, and then says why" {
  tab = open_still_tab()
  skip_to(tab, after(0, seed: 506))
  tab.press("1")
  expect reading(tab) == "25° right" and note(tab) is none
  tab.press_in(slider, each("right", "end"))
  expect reading(tab) == "25° right" and note(tab) == "Any further hides his pupils."
  tab.press("left")
  expect reading(tab) == "24° right" and note(tab) is none
}

test "a push doesn't carry over to a later pause that starts at a short end" {
  tab = open_still_tab()
  skip_to(tab, after(1, has_moved_on: false, seed: 202))
  for key in ["end", "enter"] { tab.press_in(slider, key) }
  tab.press("1")
  expect reading(tab) == "25° left" and note(tab) is none
  tab.press_in(slider, "left")
  expect reading(tab) == "25° left" and note(tab) is not none
}

type Push = key(left: Text, right: Text) | mouse_drag | finger_drag

const pushes: List<Push> = [
  :key("left", "right"),
  :key("down", "up"),
  :key("pagedown", "pageup"),
  :key("home", "end"),
  :mouse_drag,
  :finger_drag,
]

// Goes as far as it can to one side, which is -1 or 1. A drag starts on the thumb.
fn push(tab: BrowserTab, how: Push, side: Int) {
  track = tab.bounding_box(slider)
  [low, value, high] = [
    tab.attribute(slider, "min"),
    some(tab.value(slider)),
    tab.attribute(slider, "max"),
  ].filter_map(text => text?.to_float()) else panic("not a slider")
  thumb = 10.0 + (track.width - 20.0) * (value - low) / (high - low)
  (beyond, y) = (if side < 0 { -8.0 } else { track.width + 8.0 }, track.height / 2.0)
  match how {
    :key(left, right) => for _ in 0..6 {
      tab.press_in(slider, if side < 0 { left } else { right })
    }
    :mouse_drag => {
      tab.point_at(slider, thumb, y)
      tab.pointer_down()
      tab.point_at(slider, beyond, y)
      tab.pointer_up()
    }
    :finger_drag => {
      tab.finger_down(slider, thumb, y)
      tab.finger_move(slider, beyond, y)
      tab.finger_up()
    }
  }
}

test "however it's pushed, and wherever it starts, the note shows just at a short end" {
  set_time_limit(120s)

  // Two start at a short end, one is moved to a short end, and one to a full 45°.
  (seed, round, side, end) =
    each((506, 0, 1, 25), (866, 0, -1, -25), (5, 2, -1, -30), (5, 2, 1, 45))
  tab = open_still_tab()
  for how in pushes {
    skip_to(tab, after(round + 1, has_moved_on: false, seed: seed))

    // Passing over it, or through it, isn't a push.
    tab.hover(slider)
    for key in ["shift", "2", "tab"] { tab.press_in(slider, key) }
    expect note(tab) is none

    if end.abs() > 25 { tab.type(slider, "{end - 5 * side}") }
    push(tab, how, side)
    expect tab.value(slider) == "{end}"
    expect note(tab) == if end == 45 { none } else { some("Any further hides his pupils.") }
  }
}

// model/figure.tests checks that a whole pupil shows over just this range.
test "at every pause, the slider has that face's ends, and his gaze holds at both" {
  set_time_limit(120s)
  dealt = Parade(5)
  tab = open_still_tab()
  skip_into(tab, a, 0)
  for round, pause in dealt.pauses {
    tab.press("1")
    expect tab.value(slider) == "{pause.turn}"
    ends = Reach(dealt.heads[round / 4], pause.gaze())
    for (key, turn) in [("home", ends.left), ("end", ends.right)] {
      tab.press_in(slider, key)
      expect_pose(tab, turn, pause.watched + 1)
    }

    tab.press("enter")
  }
}

test "the march sets off from where his head was left, and ends at the next pause's own turn" {
  set_time_limit(120s)
  tab = open_tab("/")
  play_to(tab, a, 14)
  tab.type(slider, "45")
  (face, offset) = (face_in(tab, ".stage"), nose_offset(tab))
  tab.click("March on")
  expect face_in(tab, ".stage") == face
  wait(100ms)
  expect 0.9 * offset < nose_offset(tab) < offset

  wait_for_pause(tab)
  paused = face_in(tab, ".stage")
  tab.press("6")
  expect reading(tab) == "20° right" and face_in(tab, ".stage") == paused
  expect_pose(tab, 20, 6)
}

// The old head and the new one, as the march between them begins.
fn heads_after(turn: Int) -> (Text, Text) {
  tab = open_tab("/")
  play_to(tab, a, 16)
  tab.type(slider, "{turn}")
  face = face_in(tab, ".stage")
  tab.click("March on")
  expect face_in(tab, ".stage .mayor-quibble") == face
  (face, face_in(tab, ".stage .painted:not(.mayor-quibble)"))
}

test "the old head leaves as it was left, and the new one doesn't take over its turn" {
  (turned, unturned) = (heads_after(-45), heads_after(25))
  expect turned.0 != unturned.0 and turned.1 == unturned.1
}

test "turning his head saves nothing, and a reload puts it back" {
  tab = open_replay(16)
  before = (tab.screen(), all_saved(tab))
  tab.type(slider, "-40")
  expect reading(tab) == "40° left" and all_saved(tab) == before.1
  tab.reload()
  expect tab.screen() == before.0 and tab.has_text(css(".progress"), "Pause 16 of 24")
  expect reading(tab) == "25° right"
}

test "turning his head at the last pause changes neither the result nor its replay" {
  tab = open_replay(24)
  before = all_saved(tab)
  tab.press_in(slider, "home")
  expect reading(tab) == "45° left" and all_saved(tab) == before
  tab.click("See your chart")
  expect tab.is_visible("You found 13 of 24")
  expect tab.texts(css(".figure > *")) == ["15%", "nose pull, give or take 15"]
  tab.click("Replay 24")
  expect nose_bearing(tab) == -10
}

test "turning his head by hand moves his nose and not his gaze, and doesn't carry over" {
  tab = open_parade()
  number = watched_number(tab)
  pick(tab, 1)

  for turn in [-25, 25, 3] {
    tab.type(slider, "{turn}")
    expect nose_bearing(tab) == turn and (nose_offset(tab) < 0.0) == (turn < 0)
    expect watched_number(tab) == number
  }

  march_on(tab)
  pick(tab, 1)
  expect nose_bearing(tab).abs() >= 10 and tab.value(slider) == "{nose_bearing(tab)}"
}

test "Enter marches on after the head has been turned by hand" {
  tab = open_parade()
  pick(tab, 1)
  tab.type(slider, "3")
  tab.press("enter")
  expect tab.has_text(css(".progress"), "Pause 2 of 24")
}
