import ../rules/growth { hatchling }

// These cover more than a century of feasts can add, and more than one year can.
type Lifetime = Int where 1 <= it <= 5000
type Yearly = Int where 1 <= it <= 50

const hair = 0.000_001

// How far a point is inside a convex polygon's nearest edge. It's negative outside.
fn inset(point: Point, polygon: [Point]) -> F64 {
  var least = F64.infinity()
  for i, a in polygon {
    b = polygon[(i + 1) % polygon.size]
    if a.distance(b) < hair { continue }
    cross = (b.x - a.x) * (point.y - a.y) - (b.y - a.y) * (point.x - a.x)
    least = min(least, cross / a.distance(b))
  }

  least
}

// The pairs of plates that have a whole edge in common.
fn seams(size: Growth) -> List<(Int, Int)> {
  shapes = plate_sites.map(plate => placed_outline(size, plate))
  var found = List<(Int, Int)>()
  for a, shape in shapes {
    for b in 0..a {
      shared = shape.filter(corner => shapes[b].any(other => other.distance(corner) < hair))
      if shared.any(corner => corner.distance(shared[0]) > 0.01) { found.push((b, a)) }
    }
  }

  found
}

test "the shell has 35 plates, and as many seams as a shell with no holes has" {
  // By Euler's formula, that's three to a plate, less three, less one for each plate on the rim.
  expect plate_sites.size == 35 and Set.of(all_sites).size == 57
  expect seams(hatchling).size == 3 * 35 - 3 - 22
}

test "every plate keeps the neighbors that it hatched with, however lopsided the shell" {
  size = Growth { front: each(1, 5000), flank: each(1, 5000), back: each(1, 5000) }
  expect seams(hatchling.plus(size)) == seams(hatchling)
}

test "drawn plates are joined and don't overlap" (
  front: Lifetime,
  flank: Lifetime,
  back: Lifetime,
) {
  size = hatchling.plus(Growth { front, flank, back })
  expect seams(size) == seams(hatchling)
  shapes = plate_sites.map(plate => placed_outline(size, plate))
  for a, plate in plate_sites {
    for b, other in shapes {
      expect (inset(heart_of(size, plate), other) > 0.0) == (a == b)
      expect shapes[a].all(corner => inset(corner, other) < hair)
    }
  }
}

test "each ring lies wholly inside the next" (
  before: (Lifetime, Lifetime, Lifetime),
  band: (Yearly, Yearly, Yearly),
) {
  size = hatchling.plus(Growth { front: before.0, flank: before.1, back: before.2 })
  grown = size.plus(Growth { front: band.0, flank: band.1, back: band.2 })
  for plate in plate_sites {
    outer = outline(grown, plate)
    expect outline(size, plate).all(corner => inset(corner, outer) > hair)
  }
}
