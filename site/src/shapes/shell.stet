// The plates' outlines, in millimeters. The rules say where each edge lies, in whole numbers, and
// this file only finds the corners where the edges cross.
import ../rules/growth { Growth }
import ../rules/plates { Site, heart, reach }
import ./points { Point }

const units_per_mm = 22_000.0

// Five plates run down the spine, and four down each side.
const dome_sites = mirrored([(70, 0), (35, 0), (0, 0), (-35, 0), (-70, 0)])
  + mirrored([(54, 27), (18, 33), (-18, 33), (-54, 27)])

const rim_sites = oval(102.0, 60.0)

// These have no plates. They lie just outside the shell, and give the rim its outer edges.
const air_sites = oval(113.0, 71.0)

pub const plate_sites = dome_sites + rim_sites
const all_sites = plate_sites + air_sites

pub fn is_on_rim(plate: Site) -> Bool { rim_sites.has(plate) }

fn mirrored(half: [(Int, Int)]) -> List<Site> {
  var sites = List<Site>()
  for (x, y) in half {
    sites.push(Site { x, y })
    if y != 0 { sites.push(Site { x, y: -y }) }
  }

  sites
}

fn oval(half_length: F64, half_width: F64) -> List<Site> {
  angles = [10.0, 29.0, 46.0, 61.0, 76.0, 90.0, 104.0, 119.0, 134.0, 151.0, 170.0]
  mirrored(angles.map(degrees => {
    angle = degrees.to_radians()
    (whole(half_length * angle.cos()), whole(half_width * angle.sin()))
  }))
}

fn whole(n: F64) -> Int { n.round().to_int_clamped() }

pub fn heart_of(size: Growth, plate: Site) -> Point {
  spot = heart(size, plate)
  Point(F64(spot.x) / units_per_mm, F64(spot.y) / units_per_mm)
}

// A plate's corners, measured from its own heart. The outline that a plate had at an earlier size
// is therefore also the ring that it still has from that year.
pub fn outline(size: Growth, plate: Site) -> List<Point> {
  far = 1000.0
  var corners: List<Point> = [
    Point(-far, -far),
    Point(far, -far),
    Point(far, far),
    Point(-far, far),
  ]
  for other in all_sites {
    if other == plate { continue }
    outward = Point(F64(other.x - plate.x), F64(other.y - plate.y))
    limit = F64(reach(size, plate, other)) / units_per_mm
    if corners.any(corner => corner.dot(outward) > limit) { corners = cut(corners, outward, limit) }
  }

  corners
}

// What's left of a convex polygon on the near side of a line.
fn cut(corners: [Point], outward: Point, limit: F64) -> List<Point> {
  var kept = List<Point>()
  for i, corner in corners {
    next = corners[(i + 1) % corners.size]
    (over, next_over) = (corner.dot(outward) - limit, next.dot(outward) - limit)
    if over <= 0.0 { kept.push(corner) }
    if over * next_over < 0.0 { kept.push(corner.toward(next, over / (over - next_over))) }
  }

  kept
}

// A plate's corners, measured from the top of the shell.
pub fn placed_outline(size: Growth, plate: Site) -> List<Point> {
  middle = heart_of(size, plate)
  outline(size, plate).map(corner => corner.plus(middle))
}

// How far the shell extends each way from its top.
pub data Extent { ahead: F64, behind: F64, aside: F64 }

pub fn Extent.length(self) -> F64 { @ahead + @behind }

pub fn extent(size: Growth) -> Extent {
  var found = Extent { ahead: 0.0, behind: 0.0, aside: 0.0 }
  for corner in rim_sites.flat_map(plate => placed_outline(size, plate)) {
    found.ahead = max(found.ahead, corner.x)
    found.behind = max(found.behind, -corner.x)
    found.aside = max(found.aside, corner.y)
  }

  found
}

// A band's usual width. Averaged all round, the top plate gains three times the band's horn for
// each step between its site and a neighbor's, and those are about 35 steps away.
pub fn band_width(band: Growth) -> F64 { F64(3 * band.total() * 35) / units_per_mm }
