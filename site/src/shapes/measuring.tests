// Plain geometry, for tests of outlines and of what the page draws from them.
import ./points { Point }

// In millimeters. Floats can be out by less than this.
pub const hair = 0.000_001

// Two plates may be drawn this far apart, since each rounds the corner that they share.
pub const rounding = 0.0015

// How far a point is inside a convex polygon's nearest edge. It's negative outside.
pub fn inset(point: Point, polygon: [Point]) -> F64 {
  var least = F64.infinity()
  for i, a in polygon {
    b = polygon[(i + 1) % polygon.size]
    if a.distance(b) < hair { continue }
    cross = (b.x - a.x) * (point.y - a.y) - (b.y - a.y) * (point.x - a.x)
    least = min(least, cross / a.distance(b))
  }

  least
}

// Whether a point is inside a polygon, which needn't be convex.
pub fn encloses(polygon: [Point], point: Point) -> Bool {
  var is_inside = false
  for i, a in polygon {
    b = polygon[(i + 1) % polygon.size]
    if (a.y > point.y) == (b.y > point.y) { continue }
    if a.toward(b, (point.y - a.y) / (b.y - a.y)).x > point.x { is_inside = not is_inside }
  }

  is_inside
}

// The pairs of shapes that have a whole edge in common. Corners within `slack` are the same one.
pub fn seams_of(shapes: [List<Point>], slack: F64) -> List<(Int, Int)> {
  var found = List<(Int, Int)>()
  for a, shape in shapes {
    for b in 0..a {
      shared = shape.filter(corner => shapes[b].any(other => other.distance(corner) < slack))
      if shared.any(corner => corner.distance(shared[0]) > 0.01) { found.push((b, a)) }
    }
  }

  found
}

// The points of an SVG path that's made of straight lines.
pub fn points_in(path: Str) -> List<Point> {
  spaced = path.replace("M", " ").replace("Z", " ")
  spaced.trim().split(' ').list().map(pair => read_point(pair, ','))
}

pub fn read_point(text: Str, separator: u8) -> Point {
  numbers = text.split(separator).list().filter_map(number => number.to_float())
  [x, y] = numbers else panic("not a point: {text}")
  Point(x, y)
}
