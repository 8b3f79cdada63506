// The shell from the side. The same plates are wrapped over a dome, and each steep band lifts the
// older horn inside it, as in a real tortoise that's been fed unevenly.
import ../rules/growth { Growth }
import ../rules/life { ring_sizes }
import ../rules/year { Year }
import ./points { Point, closed_path }
import ./shell { Extent, extent, heart_of, is_on_rim, outline, plate_sites }

const lift_per_steepness = 0.085  // In millimeters.
const tilt = 0.2                  // How far above the horizon the eye is, in radians.

// How far each ring stands above the dome, in millimeters. The newest lies on it.
pub fn lifts(years: [Year]) -> List<F64> {
  List.filled_by(
    years.size + 1,
    ring => F64(years[ring..].sum(year => year.steepness)) * lift_per_steepness,
  )
}

pub data Terrace { ring: Int, path: Text }

// The plates that can be seen, from the farthest to the nearest, each with its rings from the
// newest to the oldest. A small picture can take only every few rings.
pub fn terraces(years: [Year], stride: Int) -> List<List<Terrace>> {
  (sizes, heights) = (ring_sizes(years), lifts(years))
  size = sizes[years.size]
  dome = Dome(size)
  rings = List.filled_by(years.size.ceil_div(stride) + 1, i => max(years.size - i * stride, 0))
  plate_sites
    .filter(plate => plate.y > -20 or not is_on_rim(plate))
    .sorted_by(plate => if plate.y > 0 and not is_on_rim(plate) { plate.y + 100 } else { plate.y })
    .map(plate => {
      heart = heart_of(size, plate)
      rings.map(ring => {
        lift = heights[ring] * if is_on_rim(plate) { 0.3 } else { 1.0 }
        points = subdivided(outline(sizes[ring], plate))
        Terrace { ring, path: closed_path(points.map(it => dome.project(it.plus(heart), lift))) }
      })
    })
}

// A straight edge needs points along it, to bend with the dome.
fn subdivided(corners: [Point]) -> List<Point> {
  var points = List<Point>()
  for i, corner in corners {
    next = corners[(i + 1) % corners.size]
    for step in 0..3 { points.push(corner.toward(next, F64(step) / 3.0)) }
  }

  points
}

// `rim` goes round the near half of the shell, through the hearts of the plates at its edge.
type Dome { shell: Extent, rim: List<Point> }

fn Dome.new(size: Growth) -> Dome {
  near_rim = plate_sites.filter(plate => is_on_rim(plate) and plate.y > 0)
  Dome { shell: extent(size), rim: near_rim.map(plate => heart_of(size, plate)) }
}

// This is 0 at the top of the shell and 1 at its rim, however lopsided that is.
fn Dome.share_of_way_down(self, flat: Point) -> F64 {
  var share = 0.0
  for i in 1..@rim.size {
    outward = Point(@rim[i].y - @rim[i - 1].y, @rim[i - 1].x - @rim[i].x)
    share = max(share, outward.dot(Point(flat.x, flat.y.abs())) / outward.dot(@rim[i]))
  }

  share
}

// Where a point of the flat shell appears, with the foot of the dome at y = 0.
fn Dome.project(self, flat: Point, full_lift: F64) -> Point {
  // The tallest peaks are foreshortened, to keep them in the picture.
  tallest = @shell.length() * 0.11
  lift = tallest * (full_lift / tallest).tanh()

  half_length = if flat.x > 0.0 { @shell.ahead } else { @shell.behind }
  bearing = (flat.y / @shell.aside).atan2(flat.x / half_length)
  down = @share_of_way_down(flat)
  slope = down * (1.72 - 0.3 * down)
  height = (@shell.length() * 0.45 + lift) * slope.cos()
  nearness = (@shell.aside + lift) * bearing.sin() * slope.sin()
  Point(
    (half_length + lift) * bearing.cos() * slope.sin(),
    nearness * tilt.sin() - height * tilt.cos(),
  )
}
