// Flat shapes, in the picture's units. As in SVG, y points down.
import math { tau }

pub data Point { x: F64, y: F64 }
pub Point is vector

pub fn Point.length(self) -> F64 { @x.hypot(@y) }

// A polygon's corners, in order.
pub type Outline = List<Point>

// Goes once round a circle, and collects `at` of each angle.
pub fn around<T: Owned>(steps: Size, at: fn(F64) -> T) -> List<T> {
  List.filled_by(steps, step => at(tau * F64(step) / F64(steps)))
}

pub fn polar(radius: F64, angle: F64) -> Point { Point { x: angle.cos(), y: angle.sin() } * radius }

pub fn circle(center: Point, radius: F64) -> Outline {
  around(40, angle => center + polar(radius, angle))
}

// The smallest convex outline round some points, by Andrew's monotone chain.
pub fn hull(take points: List<Point>) -> Outline {
  points.sort_with((a, b) => a.x < b.x or (a.x == b.x and a.y < b.y))
  half_hull(points) + half_hull(points.reversed())
}

fn half_hull(points: [Point]) -> List<Point> {
  var chain = List<Point>()
  for point in points {
    while chain.size >= 2 and bend(chain[chain.size - 2], chain[chain.size - 1], point) <= 0.0 {
      chain.truncate(chain.size - 1)
    }

    chain.push(point)
  }

  // The other half begins with this half's last point.
  _ = chain.pop()
  chain
}

fn bend(a: Point, b: Point, c: Point) -> F64 {
  (b.x - a.x) * (c.y - a.y) - (b.y - a.y) * (c.x - a.x)
}

// A point is inside if a line from it to the far right crosses an odd number of edges.
pub fn encloses(outline: [Point], point: Point) -> Bool {
  var from = outline.last() else return false
  var is_inside = false
  for to in outline {
    if (from.y > point.y) != (to.y > point.y) and (bend(from, to, point) > 0.0) == (to.y > from.y) {
      is_inside = not is_inside
    }

    from = to
  }

  is_inside
}

// The outline as the `points` of an SVG polygon.
pub fn to_svg(outline: [Point]) -> Text {
  outline.map(point => "{point.x.to_fixed(1)},{point.y.to_fixed(1)}").join(" ")
}

test "a hull keeps only the corners, and encloses what was between them" {
  points = [(1.0, 1.0), (4.0, 0.0), (0.0, 0.0), (2.0, 0.0), (0.0, 4.0)]
  triangle = hull(points.map(((x, y)) => Point { x, y }))
  expect to_svg(triangle) == "0.0,0.0 4.0,0.0 0.0,4.0"
  expect encloses(triangle, Point { x: 1.0, y: 1.0 })
  expect not encloses(triangle, Point { x: 3.0, y: 3.0 })
  expect not encloses(triangle, Point { x: -1.0, y: 1.0 })
}
