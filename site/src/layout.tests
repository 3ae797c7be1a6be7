// Measures where things are, in windows of many sizes.
import test_tabs { BrowserTab, css }
import ./helpers/player {
  after, finish, finish_unsaved, open_parade, open_replay, open_still_parade, open_still_tab,
  open_with, pick, skip_to, slider, watched_number,
}
import ./rules/samples { a, b, c, d, played }
import ./rules/scores { Score }

with test_tabs

// Whether a part of the dialog is cut off by neither the dialog's edges nor the window's.
fn is_in_view(tab: BrowserTab, part: Str, window_height: Int) -> Bool {
  (box, dialog) = (tab.bounding_box(css("dialog {part}")), tab.bounding_box(css("dialog")))
  box.y >= max(dialog.y, 0.0)
    and box.y + box.height <= min(dialog.y + dialog.height, F64(window_height))
}

test "on a sideways phone, a pause's replay opens with its words in view" {
  tab = open_still_parade(667, 375)
  skip_to(tab, after(24))
  tab.click("Replay 3")
  expect is_in_view(tab, "h2", 375) and is_in_view(tab, ".explanation", 375)
  tab.press("escape")
  expect tab.count(css("dialog")) == 0
}

// The shortest is a small sideways phone, less its browser's bars.
const windows = [
  (568, 230), (568, 320), (667, 375), (844, 390), (320, 480), (390, 700), (1280, 400), (1280, 800),
]

test "every dialog opens at its top in any window, however it was last left" {
  set_time_limit(120s)
  (width, height) = each(windows)
  tab = open_still_parade(width, height)
  tab.click("Start over")
  expect is_in_view(tab, "h2", height) and is_in_view(tab, "p", height)

  skip_to(tab, after(24))
  for (pause, closing_key) in [(3, none), (3, some("escape")), (24, some("enter"))] {
    tab.click("Replay {pause}")
    expect is_in_view(tab, "h2", height) and is_in_view(tab, "p", height)
    heading = tab.bounding_box(css("dialog h2"))
    tab.scroll_by(css("dialog"), 0.0, -1000.0)
    expect tab.bounding_box(css("dialog h2")) == heading

    tab.scroll_by(css("dialog"), 0.0, 1000.0)
    if closing_key is some(key) { tab.press(key) } else { tab.click("Close") }
    expect tab.count(css("dialog")) == 0
  }
}

test "the result opens with the number found and its headline in view, in any window" {
  set_time_limit(120s)
  (width, height) = each(windows)
  tab = open_still_parade(width, height)
  skip_to(tab, after(23))
  tab.press("1")
  tab.click("See your chart")
  for box in tab.bounding_boxes(css(".summary :is(.eyebrow, h2)")) {
    expect box.y >= 0.0 and box.y + box.height <= F64(height)
  }
}

test "at pause 18, Band is on the same row as Start over, and the page doesn't scroll sideways" {
  tab = open_still_parade(1280, 375)
  skip_to(tab, after(17))
  for width in [320, 568, 667, 740, 1280] {
    tab.resize(width, 375)
    expect tab.bounding_box("Band").y == tab.bounding_box("Start over").y
    expect not tab.overflows_horizontally(css("html"))
  }
}

// A touch screen gets larger buttons, and a tall window a wider row of flags.
test "from 320 pixels up, the title and both buttons share a row, and nothing overlaps or spills" {
  set_time_limit(120s)
  tab = open_still_tab(is_touched: each(false, true))
  height = each(375, 800)
  skip_to(tab, after(17))
  for width in 320..=1280 by 8 {
    tab.resize(width, height)
    boxes = tab.bounding_boxes(css(".masthead > *"))
    [title, _, start_over, band] = boxes else panic("the masthead has four parts")
    expect band.y == start_over.y and 0.0 <= band.x - start_over.x - start_over.width <= 16.0
    expect band.y < title.y + title.height / 2.0 < band.y + band.height
    expect boxes.all(box => boxes.count(other => other.overlaps(box)) == 1)
    expect not tab.overflows_horizontally(css("html, .masthead, .masthead > *"))

    // Nothing else takes the mayor's height instead. Only a narrow window has a second row.
    expect title.height <= 44.0
    if width >= 640 { expect tab.bounding_box(css(".masthead")).height <= 64.0 }
  }
}

const all_ones = played(1, "1".repeat(24))

// The first of these has the widest figures.
const full_record = [
  played(5, "11155551 71771711 19191919"),
  d,
  c,
  b,
  played(9, "1".repeat(24)),
  Score { seed: 100, percent: -122 },
]

test "the record, and a parade that's opened from it, open at their top in any window" {
  set_time_limit(120s)
  (width, height) = each(windows)
  tab = open_with(full_record[1..])
  tab.resize(width, height)
  finish(tab, a)
  for button in ["Your record", "Open Parade 2", "Back", "Back"] {
    tab.click(button)
    expect tab.bounding_box(css(".masthead")).y == 0.0
  }
}

test "an opened parade's name is above the number found, and both are in view with the headline" {
  set_time_limit(120s)
  (width, height) = each(windows)
  tab = open_with([b, a])
  tab.resize(width, height)
  for button in ["Your record", "Open Parade 1"] { tab.click(button) }
  [name, found, headline] =
    tab.bounding_boxes(css(".summary :is(.name, .eyebrow, h2)")) else panic("a line is missing")
  expect name.y >= 0.0 and name.y + name.height <= found.y
  expect headline.y + headline.height <= F64(height)
}

test "from 320 pixels up, the record never scrolls sideways, and nor does its list" {
  set_time_limit(120s)
  tab = open_with(full_record, is_touched: each(false, true))
  if each(false, true) { finish_unsaved(tab, all_ones) }
  tab.click("Your record")
  for width in 320..=1280 by 8 {
    tab.resize(width, 700)
    expect not tab.overflows_horizontally(css("html, .record, .record :has(> table), .record td"))
    buttons = tab.bounding_boxes(css(".record button"))
    expect buttons.all(box => box.x >= 0.0 and box.x + box.width <= F64(width))
  }
}

test "Not saved is in view with the number found and the headline, in any window" {
  set_time_limit(120s)
  (width, height) = each(windows)
  tab = open_with(full_record)
  tab.resize(width, height)
  finish_unsaved(tab, all_ones)
  for is_opened in [false, true] {
    if is_opened {
      for button in ["Your record", "Open Parade 6"] { tab.click(button) }
    }

    boxes = tab.bounding_boxes(css(".summary :is(.badge, .eyebrow, h2)"))
    expect boxes.size == 3 and boxes.all(box => box.y >= 0.0 and box.y + box.height <= F64(height))
  }
}

test "at 360 wide the result is under 3,500 long, and no phone cuts off a fact about a pause" {
  set_time_limit(120s)
  tab = open_with([c, b], is_touched: each(false, true))

  // Following the nose gets the longest words in the most rows.
  finish(tab, each(a, played(5, "44521215 25316167 92178273")))
  facts = tab.texts(css("th, td"))
  expect facts.size == 25 * 5
  for width in [320, 340, 360, 390, 480, 568, 640, 704] {
    tab.resize(width, 640)
    if width == 360 { expect tab.bounding_box(css("html")).height < 3500.0 }
    expect tab.texts(css("th, td")) == facts
    expect not tab.overflows_horizontally(css("html, .logbook, .logbook td"))
  }
}

// How many pixels apart the plan's nearest two numbers are.
fn marker_gap(tab: BrowserTab) -> F64 {
  middles = tab.bounding_boxes(css(".marker circle")).map(box => box.x + box.width / 2.0)
  gaps = List.filled_by(middles.size - 1, i => middles[i + 1] - middles[i])
  gaps.min() else panic("the plan has no numbers")
}

test "the plan's numbers take a tap just where they're 24 pixels apart, and the spectators always" {
  set_time_limit(120s)

  // For each level, the plan is just too narrow and just wide enough, and then the same in height.
  (round, width, height, has_room) = each(
    (0, 278, 800, false),
    (0, 282, 800, true),
    (0, 900, 250, false),
    (0, 900, 254, true),
    (8, 402, 900, false),
    (8, 406, 900, true),
    (8, 600, 884, false),
    (8, 600, 890, true),
    (16, 528, 1000, false),
    (16, 532, 1000, true),
    (16, 800, 1066, false),
    (16, 800, 1080, true),
    (16, 320, 568, false),
    (16, 1280, 800, true),
  )

  tab = open_still_tab(is_touched: true)
  tab.resize(width, height)
  skip_to(tab, after(round))
  expect (marker_gap(tab) >= 24.0) == has_room

  // The middle number is straight in front of him.
  tab.finger_down(css(".overhead svg"), 0.0, 1000.0)
  tab.finger_up()
  expect tab.is_visible("March on") == has_room
  if not has_room {
    tab.tap(css(".spectator", text: "2"))
    expect tab.texts(css(".spectator.picked")) == ["2"]
  }
}

test "a whole round fits on the screen" {
  (width, height) = each((390, 700), (800, 380), (1366, 650))
  tab = open_parade()
  tab.resize(width, height)
  pick(tab, watched_number(tab) % 5 + 1)
  expect not tab.overflows_horizontally(css("html"))
  for part in [".stage", ".overhead", ".panel button"] {
    box = tab.bounding_box(css(part))
    expect box.y >= 0.0 and box.height >= 44.0 and box.y + box.height <= F64(height)
  }
}

test "on a phone, a round keeps within its height and the plan keeps its size, at any turn" {
  set_time_limit(120s)
  tab = open_replay(14)

  // Each window, with the most that the page's height may be, and the plan's height.
  for (width, height, page, plan) in [
    (320, 568, 608.22, 170.56), (360, 740, 740.0, 285.2), (667, 375, 375.0, 261.8),
  ] {
    tab.resize(width, height)
    for turn in [-45, 45, 0] {
      tab.type(slider, "{turn}")
      expect tab.bounding_box(css("html")).height <= page
      expect tab.bounding_box(css(".overhead svg")).height.is_near(plan, 0.01)
      expect not tab.overflows_horizontally(css("html"))
    }
  }
}

test "from 320 pixels up, the reading fits beside the slider, and doesn't change its length" {
  set_time_limit(120s)
  tab = open_replay(14, is_touched: each(false, true))
  height = each(375, 800)
  for width in [320, 344, 360, 390, 480, 568, 667, 844, 896, 1280] {
    tab.resize(width, height)
    tab.type(slider, "1")
    before = tab.bounding_box(slider)
    for turn in [-45, 44, 0] {
      tab.type(slider, "{turn}")
      [track, reading] = tab.bounding_boxes(css("input, .reading")) else panic("one is missing")
      expect track == before and track.x + track.width <= reading.x
      expect track.y <= reading.y and reading.y + reading.height <= track.y + track.height
      expect not tab.overflows_horizontally(css("html, label, .reading"))
    }
  }
}

test "the note at a short end of the slider moves nothing, at every eighth width from 320 up" {
  set_time_limit(120s)
  tab = open_replay(1)
  var sizes = List<List<F64>>()
  for key in ["home", "end"] {
    tab.press_in(slider, key)
    var heights = List<F64>()
    for width in 320..=904 by 8 {
      tab.resize(width, 375)
      heights.push(tab.bounding_box(css("label")).height)
      expect not tab.overflows_horizontally(css("html, label"))
    }

    sizes.push(heights)
  }

  expect tab.count(css(".limit")) == 1 and sizes[0] == sizes[1]
}
