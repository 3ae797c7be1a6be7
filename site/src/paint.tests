// Checks the pixels that Chromium paints, with the style sheets and whatever lies on top.
// site/test/paint.sh runs these. After a failure, the picture is in tmp/screenshots.
import test_tabs { BrowserTab, TestColor, browser_only, css }
import ./model/outline { Outline, Point, encloses }
import ./player { corners, open_still_parade, skip_to, watched_number }
import ./rules/bookmark { Bookmark }
import ./rules/parade { Parade }

pub port Screenshots {
  // The red, green and blue of each pixel in a rectangle, row by row. The test fails unless the
  // whole rectangle is on the screen.
  crop(name: Str, left: Int, top: Int, width: Int, height: Int) -> List<u8>
}

with test_tabs
with Screenshots = process("../host/screenshots.mjs")

data Pixel { center: Point, color: TestColor }

fn Pixel.brightness(self) -> Int { (3 * @color.r + 6 * @color.g + @color.b) / 10 }

// A pixel on a shape's edge is a blend of two colors, so it doesn't count.
fn Pixel.is_within(self, shape: [Point]) -> Bool {
  [(-0.6, -0.6), (0.6, -0.6), (0.6, 0.6), (-0.6, 0.6)].all(((x, y)) => {
    encloses(shape, @center + Point { x, y })
  })
}

fn bounds(shape: [Point]) -> (Point, Point) {
  (xs, ys) = (shape.map(point => point.x), shape.map(point => point.y))
  (some(left), some(top), some(right), some(bottom)) =
    (xs.min(), ys.min(), xs.max(), ys.max()) else panic("an empty shape")
  (Point { x: left, y: top }, Point { x: right, y: bottom })
}

// The pixels of a screenshot whose centers are inside a shape.
fn pixels_in(picture: Str, shape: [Point]) -> List<Pixel> {
  (from, to) = bounds(shape)
  (left, top) = (from.x.floor().to_int_clamped(), from.y.floor().to_int_clamped())
  (width, height) = (to.x.ceil().to_int_clamped() - left, to.y.ceil().to_int_clamped() - top)
  bytes = Screenshots.crop(picture, left, top, width, height)
  all = List.filled_by(width * height, i => Pixel {
    center: Point { x: F64(left + i % width) + 0.5, y: F64(top + i / width) + 0.5 },
    color: TestColor { r: bytes[3 * i], g: bytes[3 * i + 1], b: bytes[3 * i + 2] },
  })

  all.filter(pixel => encloses(shape, pixel.center))
}

// Where an eye's pupil and iris are in the window. The pupil has no stroke, so its box gives the
// scale.
fn pupil_and_iris(tab: BrowserTab, eye: Str) -> (Outline, Outline) {
  box = tab.bounding_box(css("{eye} .pupil"))
  pupil = corners(tab, "{eye} .pupil")
  (from, to) = bounds(pupil)
  scale = box.height / (to.y - from.y)
  origin = Point { x: box.x, y: box.y } - from * scale
  (pupil.map(at => origin + at * scale), corners(tab, "{eye} .iris").map(at => origin + at * scale))
}

// All of the pupil is nearly black, and it stands out from the iris round it.
fn is_pupil_painted(tab: BrowserTab, picture: Str, eye: Str) -> Bool {
  (pupil, iris) = pupil_and_iris(tab, eye)
  pixels = pixels_in(picture, iris)
  inside = pixels.filter(pixel => pixel.is_within(pupil))
  ring = pixels.filter(pixel => not encloses(pupil, pixel.center))
  inside.size >= 10
    and inside.all(pixel => pixel.brightness() < 60)
    and ring.sum(pixel => pixel.brightness()) > 100 * ring.size
}

pub fn paints_a_whole_pupil(tab: BrowserTab, picture: Str) -> Bool {
  tab.screenshot(picture)
  [".stage .near-eye", ".stage .far-eye"].any(eye => is_pupil_painted(tab, picture, eye))
}

test "a whole pupil is painted at every pause of a parade, before the pick and after it" {
  browser_only()
  set_time_limit(120s)
  (width, height) = each((1280, 800), (390, 700), (800, 380))
  tab = open_still_parade(width, height)
  for _ in 0..24 {
    expect tab.is_visible("Who is he watching?") and paints_a_whole_pupil(tab, "pause-{width}")
    tab.press("1")
    expect tab.count(css(".beam.core")) == 2 and paints_a_whole_pupil(tab, "pause-{width}")
    tab.press("enter")
  }
}

test "the check notices pupils that something is painted over" {
  browser_only()
  tab = open_still_parade(800, 380)
  expect paints_a_whole_pupil(tab, "covered")
  tab.click("Start over")
  expect not paints_a_whole_pupil(tab, "covered")
}

// The colors round the middle of a line, in a square that's wider than a gap between dashes.
fn colors_on(tab: BrowserTab, picture: Str, line: Str) -> List<TestColor> {
  box = tab.bounding_box(css(line))
  center = Point { x: box.x + box.width / 2.0, y: box.y + box.height / 2.0 }
  square = [(-8.0, -8.0), (8.0, -8.0), (8.0, 8.0), (-8.0, 8.0)]
  pixels_in(picture, square.map(((x, y)) => center + Point { x, y })).map(pixel => pixel.color)
}

// An SVG line is invisible until a style sheet gives it a stroke.
test "the lines of the replay and the chart are painted, each in its own color" {
  browser_only()
  tab = open_still_parade(1280, 800)
  tab.press(if watched_number(tab) < 3 { "5" } else { "1" })
  tab.screenshot("replay")
  for line in [".scalp + .sight-line", ".sight-line + .sight-line"] {
    expect colors_on(tab, "replay", line).any(gold => gold.g - gold.b > 120)
  }

  expect colors_on(tab, "replay", ".nose-line").any(red => red.r - red.g > 100)
  expect colors_on(tab, "replay", ".pick-line").any(blue => blue.b - blue.r > 100)

  picks = Parade(1).pauses.map(pause => if pause.turn == 10 { 0 } else { pause.watched })
  skip_to(tab, Bookmark { seed: 1, picks, has_moved_on: true })
  tab.screenshot("chart")
  expect colors_on(tab, "chart", ".all-nose").any(red => red.r - red.g > 100)
  expect colors_on(tab, "chart", ".fit").any(ink => max(ink.r, ink.g) < 60)
}

test "the flag beside the outcome is painted as the one in the masthead is" {
  browser_only()
  tab = open_still_parade(1280, 800)
  tab.press("{watched_number(tab)}")
  tab.screenshot("flag")
  for flag in [".flags i:first-child", ".flag i"] {
    expect colors_on(tab, "flag", flag).any(green => (green.r, green.g, green.b) == (58, 168, 119))
  }
}
