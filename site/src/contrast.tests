// Checks that the charts, their keys and the flags can be read. site/test/contrast.sh runs these
// with forced colors. After a failure, the picture is in tmp/screenshots.
import test_tabs { BoundingBox, BrowserTab, browser_only, css }
import ./helpers/pixels { Screenshots }
import ./helpers/player { finish, open_with, play_to }
import ./rules/samples { a, b }

with test_tabs
with Screenshots = process("../host/screenshots.mjs")

type Color = (Int, Int, Int)

const ink: Color = (44, 33, 56)

// As WCAG defines them.
fn luminance(color: Color) -> F64 {
  linear = [color.0, color.1, color.2].map(part => {
    share = F64(part) / 255.0
    if share <= 0.04045 { share / 12.92 } else { ((share + 0.055) / 1.055).pow(2.4) }
  })

  0.2126 * linear[0] + 0.7152 * linear[1] + 0.0722 * linear[2]
}

fn contrast(first: Color, second: Color) -> F64 {
  (one, other) = (luminance(first) + 0.05, luminance(second) + 0.05)
  max(one, other) / min(one, other)
}

// The colors in a box, with the commonest first.
fn colors_in(picture: Str, box: BoundingBox) -> List<Color> {
  [x, y, width, height] =
    [box.x, box.y, box.width, box.height].map(n => n.round().to_int_clamped()) else panic("no box")
  var counts = Map<Color, Int>()
  for pixel in Screenshots.crop(picture, x, y, width, height).chunks(3) {
    counts.get_or_insert((Int(pixel[0]), Int(pixel[1]), Int(pixel[2])), 0) += 1
  }

  counts.keys().sorted_by(color => -counts[color])
}

// What stands out most in a box, and how well it does so from what's behind it.
fn mark_in(picture: Str, box: BoundingBox) -> (Color, F64) {
  colors = colors_in(picture, box)
  mark = colors.max_by(color => (1000.0 * contrast(color, colors[0])).to_int_clamped())
    else panic("an empty box")
  (mark, contrast(mark, colors[0]))
}

// A small square round a point of a box, given as shares of its width and height.
fn spot(box: BoundingBox, across: F64, down: F64, size: F64 = 12.0) -> BoundingBox {
  (x, y) = (box.x + across * box.width, box.y + down * box.height)
  BoundingBox { x: x - size / 2.0, y: y - size / 2.0, width: size, height: size }
}

// An entry's mark comes before its words.
fn key_mark(picture: Str, entry: BoundingBox) -> (Color, F64) {
  mark_in(picture, BoundingBox { ..entry, x: entry.x - 4.0, width: 20.0 })
}

fn key_colors(tab: BrowserTab, picture: Str) -> List<Color> {
  tab.bounding_boxes(css("figcaption span")).map(entry => key_mark(picture, entry).0)
}

// The middle of each flag's top half.
fn flag_colors(tab: BrowserTab, picture: Str, flags: Str) -> List<Color> {
  tab.bounding_boxes(css(flags)).map(box => colors_in(picture, spot(box, 0.5, 0.3, size: 2.0))[0])
}

const toward: Color = (232, 86, 63)
const exact: Color = (58, 168, 119)
const away: Color = (154, 123, 224)
const nose: Color = (216, 64, 47)

test "at a replay, the flags show, and the plan's key has the colors of its three kinds of line" {
  browser_only()
  tab = open_with([b])
  play_to(tab, a, 11)
  tab.screenshot("contrast-replay")
  expect flag_colors(tab, "contrast-replay", ".flag i") == [exact]
  expect flag_colors(tab, "contrast-replay", ".flags [class*=flag-]")
    == [away, exact, exact, exact, toward, toward, toward, exact, exact, away, exact]

  expect key_colors(tab, "contrast-replay") == [(233, 164, 0), nose, (47, 95, 196)]
}

test "the result's titles and line stand out, its margin shows, and its key has every mark" {
  browser_only()
  tab = open_with([b])
  finish(tab, a)
  tab.screenshot("contrast-result")
  line = spot(tab.bounding_box(css(".pull-line")), 0.25, 0.75)
  for box in tab.bounding_boxes(css(".chart .title")) + [line] {
    expect mark_in("contrast-result", box).1 >= 4.5
  }

  margin = colors_in("contrast-result", spot(tab.bounding_box(css(".band")), 0.03, 0.85))[0]
  expect contrast(margin, colors_in("contrast-result", tab.bounding_box(css(".chart")))[0]) > 1.15
  expect key_colors(tab, "contrast-result") == [toward, exact, away, ink, nose]
}

test "the record's titles, line and margin bars stand out, and its key has both marks" {
  browser_only()
  tab = open_with([a, b])
  tab.click("Your record")
  tab.screenshot("contrast-record")
  bars = tab.bounding_boxes(css(".mark")).map(mark => spot(mark, 0.5, 0.2))
  for box in tab.bounding_boxes(css(".history .title")) + bars {
    expect mark_in("contrast-record", box).1 >= 4.5
  }

  // In ordinary colors the page is inky, and this line is the nose's lighter red.
  is_forced =
    colors_in("contrast-record", BoundingBox { x: 0.0, y: 0.0, width: 1.0, height: 1.0 }) != [ink]
  (line, strength) = mark_in("contrast-record", spot(tab.bounding_box(css(".band")), 0.5, 0.5))
  expect if is_forced { strength >= 4.5 } else { line == nose }
  expect key_colors(tab, "contrast-record") == [ink, line]
}

fn is_near(first: Color, second: Color) -> Bool {
  (first.0 - second.0).abs() + (first.1 - second.1).abs() + (first.2 - second.2).abs() <= 24
}

// The faintest that the page's own colors get is a contrast of 1.8, for a flag that's still to
// come.
fn expect_readable(tab: BrowserTab, picture: Str, within: Str) {
  tab.screenshot(picture)
  if tab.count(css("{within} i")) > 0 {
    for flag in tab.bounding_boxes(css("{within} i")) { expect mark_in(picture, flag).1 >= 1.8 }
  }

  figure = "{within} figure"
  for words in tab.bounding_boxes(css("{figure} :is(text:not(.question), figcaption span)")) {
    expect mark_in(picture, words).1 >= 4.5
  }

  // Each entry in the key has a mark, in a color of its own that the drawing has too.
  drawn = colors_in(picture, tab.bounding_box(css("{figure} svg")))
  marks = tab.bounding_boxes(css("{figure} figcaption span")).map(entry => key_mark(picture, entry))
  for (color, strength) in marks {
    expect strength >= 1.8 and marks.count(other => is_near(other.0, color)) == 1
    expect drawn.any(other => is_near(other, color))
  }
}

type Screen = welcome | replay | result | replay_dialog | record

test "on every screen with a key, each flag, each word in the figure and each mark can be read" {
  browser_only()
  set_time_limit(120s)
  screen = each(Screen.all)
  tab = open_with([b])
  if screen == :replay { play_to(tab, a, 13) } else if screen != :welcome { finish(tab, a) }
  if screen == :replay_dialog { tab.click("Replay 1") }
  if screen == :record { tab.click("Your record") }
  expect_readable(
    tab,
    "every-{screen.name}",
    if screen == :replay_dialog { "dialog" } else { "main" },
  )
}
