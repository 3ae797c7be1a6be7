// Reads the pixels of a screenshot. A test file that uses this gives Screenshots its program.
import test_tabs { BrowserTab, TestColor, css }
import ../model/outline { Outline, Point, encloses }
import ./player { corners }

pub port Screenshots {
  // The red, green and blue of each pixel in a rectangle, row by row. The test fails unless the
  // whole rectangle is on the screen.
  crop(name: Str, left: Int, top: Int, width: Int, height: Int) -> List<u8>
}

pub data Pixel { center: Point, color: TestColor }

fn Pixel.brightness(self) -> Int { (3 * @color.r + 6 * @color.g + @color.b) / 10 }

// A pixel on a shape's edge is a blend of two colors, so it doesn't count.
fn Pixel.is_within(self, shape: [Point]) -> Bool {
  [(-0.6, -0.6), (0.6, -0.6), (0.6, 0.6), (-0.6, 0.6)].all(((x, y)) => {
    encloses(shape, @center + Point { x, y })
  })
}

fn bounds(shape: [Point]) -> (Point, Point) {
  (xs, ys) = (shape.map(point => point.x), shape.map(point => point.y))
  (some(left), some(top), some(right), some(bottom)) =
    (xs.min(), ys.min(), xs.max(), ys.max()) else panic("an empty shape")
  (Point { x: left, y: top }, Point { x: right, y: bottom })
}

// The pixels of a screenshot whose centers are inside a shape.
pub fn pixels_in(picture: Str, shape: [Point]) -> List<Pixel> {
  (from, to) = bounds(shape)
  (left, top) = (from.x.floor().to_int_clamped(), from.y.floor().to_int_clamped())
  (width, height) = (to.x.ceil().to_int_clamped() - left, to.y.ceil().to_int_clamped() - top)
  bytes = Screenshots.crop(picture, left, top, width, height)
  all = List.filled_by(width * height, i => Pixel {
    center: Point { x: F64(left + i % width) + 0.5, y: F64(top + i / width) + 0.5 },
    color: TestColor { r: bytes[3 * i], g: bytes[3 * i + 1], b: bytes[3 * i + 2] },
  })

  all.filter(pixel => encloses(shape, pixel.center))
}

// Where an eye's pupil and iris are in the window. The pupil has no stroke, so its box gives the
// scale.
fn pupil_and_iris(tab: BrowserTab, eye: Str) -> (Outline, Outline) {
  box = tab.bounding_box(css("{eye} .pupil"))
  pupil = corners(tab, "{eye} .pupil")
  (from, to) = bounds(pupil)
  scale = box.height / (to.y - from.y)
  origin = Point { x: box.x, y: box.y } - from * scale
  (pupil.map(at => origin + at * scale), corners(tab, "{eye} .iris").map(at => origin + at * scale))
}

// All of the pupil is nearly black, and it stands out from the iris round it.
fn is_pupil_painted(tab: BrowserTab, picture: Str, eye: Str) -> Bool {
  (pupil, iris) = pupil_and_iris(tab, eye)
  pixels = pixels_in(picture, iris)
  inside = pixels.filter(pixel => pixel.is_within(pupil))
  ring = pixels.filter(pixel => not encloses(pupil, pixel.center))
  inside.size >= 10
    and inside.all(pixel => pixel.brightness() < 60)
    and ring.sum(pixel => pixel.brightness()) > 100 * ring.size
}

pub fn paints_a_whole_pupil(tab: BrowserTab, picture: Str) -> Bool {
  tab.screenshot(picture)
  [".stage .near-eye", ".stage .far-eye"].any(eye => is_pupil_painted(tab, picture, eye))
}
