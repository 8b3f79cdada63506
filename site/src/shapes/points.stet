pub data Point { x: F64, y: F64 }

pub fn Point.new(x: F64, y: F64) -> Point { Point { x, y } }

pub fn Point.plus(self, other: Point) -> Point { Point(@x + other.x, @y + other.y) }

pub fn Point.times(self, factor: F64) -> Point { Point(@x * factor, @y * factor) }

pub fn Point.dot(self, other: Point) -> F64 { @x * other.x + @y * other.y }

pub fn Point.distance(self, other: Point) -> F64 { (@x - other.x).hypot(@y - other.y) }

// The point that's this share of the way to the other.
pub fn Point.toward(self, other: Point, share: F64) -> Point {
  Point(@x + (other.x - @x) * share, @y + (other.y - @y) * share)
}

// As SVG writes it.
pub fn Point.text(self, places: Int = 2) -> Text { "{@x.to_fixed(places)},{@y.to_fixed(places)}" }

// On the rim, a hairline is under a hundredth of a millimeter wide, so it needs a third place.
pub fn closed_path(corners: [Point]) -> Text {
  "M{corners.map(corner => corner.text(places: 3)).join(" ")}Z"
}

expect closed_path([Point(0.0, 1.0), Point(2.5, -3.0)]) == "M0.000,1.000 2.500,-3.000Z"
