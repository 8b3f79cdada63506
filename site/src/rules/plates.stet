// How plates can all grow at their edges, and still fit together.
//
// Each plate has a fixed site on a plan of the shell, and one straight edge facing every other
// site. An edge never turns. As the shell grows, it only moves away from the plate's heart, and the
// hearts slide apart by just enough to make room. So old horn is carried along, never stretched.
import ./growth { Growth }

part proofs/plates

// The head is toward positive x, and the spine is at y = 0.
pub data Site { x: Int, y: Int }

// A position on the shell itself.
pub data Spot { x: Int, y: Int }

// Where the scrap of plate that the tortoise hatched with has got to.
pub fn heart(size: Growth, site: Site) -> Spot {
  (x, y) = (site.x, site.y)
  along = size.front * ramp(x + y) - size.back * ramp(-x - y)
  against = size.front * ramp(x - y) - size.back * ramp(y - x)
  Spot {
    x: 4 * size.total() * x + 2 * (along + against),
    y: 4 * (size.total() + size.flank) * y + 2 * (along - against),
  }
}

// How far plate `a` extends from its heart toward site `b`, times the distance between their sites.
// All horn counts all round, and counts again in the part of the shell that it favors.
pub fn reach(size: Growth, a: Site, b: Site) -> Int {
  all_round = 2 * size.total() * (square(b.x - a.x) + square(b.y - a.y))
  front = size.front * (bend(a.x + a.y, b.x + b.y) + bend(a.x - a.y, b.x - b.y))
  back = size.back * (bend(-a.x - a.y, -b.x - b.y) + bend(a.y - a.x, b.y - b.x))
  all_round + front + back + 2 * size.flank * square(b.y - a.y)
}

fn ramp(n: Int) -> Int { max(n, 0) }

fn square(n: Int) -> Int {
  claim result >= n.abs()

  n * n
}

// How far the square of the ramp, at `to`, has curved above its tangent at `from`.
fn bend(from: Int, to: Int) -> Int {
  claim result >= 0

  square(ramp(to) - ramp(from)) + 2 * ramp(from) * ramp(-to)
}

// This is positive on the plate's side of its edge that faces the other site, and zero on the edge.
spec fn depth(size: Growth, plate: Site, other: Site, spot: Spot) -> Int {
  middle = heart(size, plate)
  outward = (other.x - plate.x) * (spot.x - middle.x) + (other.y - plate.y) * (spot.y - middle.y)
  reach(size, plate, other) - outward
}

// Two plates' facing edges lie on the same line, and what's inside one is outside the other.
pub proof fn plates_meet_without_overlapping(size: Growth, a: Site, b: Site, spot: Spot) {
  claim (depth(size, a, b, spot) == 0) == (depth(size, b, a, spot) == 0)
  claim (depth(size, a, b, spot) > 0) == (depth(size, b, a, spot) < 0)

  // Each depth is the difference of the same two pulls, taken the other way round.
  depth_compares_pulls(size, a, b, spot)
  depth_compares_pulls(size, b, a, spot)
}

// Every spot is within all the edges of some site, so no gap can open where three plates meet.
pub proof fn plates_leave_no_gap(size: Growth, sites: [Site], spot: Spot) {
  require sites.size > 0
  claim any plate in sites {
    every other in sites { depth(size, plate, other, spot) >= 0 }
  }

  owner = sites[strongest(size, sites, spot)]
  prove every other in sites { depth(size, owner, other, spot) >= 0 } by {
    depth_compares_pulls(size, owner, other, spot)
  }
}

// A band moves every edge of every plate outward, by an amount that depends on that band alone.
pub proof fn a_band_widens_every_edge(size: Growth, band: Growth, plate: Site, other: Site) {
  require plate != other
  claim reach(band, plate, other) > 0
  claim reach(size.plus(band), plate, other)
    == reach(size, plate, other) + reach(band, plate, other)
}
