// Checks the pixels that Chromium paints, with the style sheets and whatever lies on top.
// site/test/paint.sh runs these. After a failure, the picture is in tmp/screenshots.
import test_tabs { BrowserTab, TestColor, browser_only, css }
import ./helpers/pixels { Screenshots, paints_a_whole_pupil, pixels_in }
import ./helpers/player { open_still_parade, skip_to, watched_number }
import ./model/outline { Point }
import ./rules/bookmark { Bookmark }
import ./rules/parade { Parade }

with test_tabs
with Screenshots = process("../host/screenshots.mjs")

test "a whole pupil is painted at every pause of a parade, before the pick and after it" {
  browser_only()
  set_time_limit(120s)
  (width, height) = each((1280, 800), (390, 700), (800, 380))
  tab = open_still_parade(width, height)
  for _ in 0..24 {
    expect tab.is_visible("Who is he watching?") and paints_a_whole_pupil(tab, "pause-{width}")
    tab.press("1")
    expect tab.count(css(".beam.core")) == 2 and paints_a_whole_pupil(tab, "pause-{width}")
    tab.press("enter")
  }
}

test "the check notices pupils that something is painted over" {
  browser_only()
  tab = open_still_parade(800, 380)
  expect paints_a_whole_pupil(tab, "covered")
  tab.click("Start over")
  expect not paints_a_whole_pupil(tab, "covered")
}

// The colors round the middle of a line, in a square that's wider than a gap between dashes.
fn colors_on(tab: BrowserTab, picture: Str, line: Str) -> List<TestColor> {
  box = tab.bounding_box(css(line))
  center = Point { x: box.x + box.width / 2.0, y: box.y + box.height / 2.0 }
  square = [(-8.0, -8.0), (8.0, -8.0), (8.0, 8.0), (-8.0, 8.0)]
  pixels_in(picture, square.map(((x, y)) => center + Point { x, y })).map(pixel => pixel.color)
}

// An SVG line is invisible until a style sheet gives it a stroke.
test "the lines of the replay and the chart are painted, each in its own color" {
  browser_only()
  tab = open_still_parade(1280, 800)
  tab.press(if watched_number(tab) < 3 { "5" } else { "1" })
  tab.screenshot("replay")
  for line in [".scalp + .sight-line", ".sight-line + .sight-line"] {
    expect colors_on(tab, "replay", line).any(gold => gold.g - gold.b > 120)
  }

  expect colors_on(tab, "replay", ".nose-line").any(red => red.r - red.g > 100)
  expect colors_on(tab, "replay", ".pick-line").any(blue => blue.b - blue.r > 100)

  picks = Parade(1).pauses.map(pause => if pause.turn == 10 { 0 } else { pause.watched })
  skip_to(tab, Bookmark { seed: 1, picks, has_moved_on: true })
  tab.screenshot("chart")
  expect colors_on(tab, "chart", ".all-nose").any(red => red.r - red.g > 100)
  expect colors_on(tab, "chart", ".pull-line").any(ink => max(ink.r, ink.g) < 60)
}

test "the flag beside the outcome is painted as the one in the masthead is" {
  browser_only()
  tab = open_still_parade(1280, 800)
  tab.press("{watched_number(tab)}")
  tab.screenshot("flag")
  for flag in [".flags i:first-child", ".flag i"] {
    expect colors_on(tab, "flag", flag).any(green => (green.r, green.g, green.b) == (58, 168, 119))
  }
}
