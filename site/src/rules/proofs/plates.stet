// The plates are a power diagram. Each site pulls on every spot, and an edge is where two pull
// equally. A heart lies at the slope of the bowl below, which is what makes that so.
part of plates

spec fn ramp_squared(n: Int) -> Int { max(n, 0) * max(n, 0) }

spec fn bowl(size: Growth, site: Site) -> Int {
  (x, y) = (site.x, site.y)
  all_round = 2 * (size.front + size.flank + size.back) * (x * x + y * y)
  front = size.front * (ramp_squared(x + y) + ramp_squared(x - y))
  back = size.back * (ramp_squared(-x - y) + ramp_squared(y - x))
  all_round + front + back + 2 * size.flank * y * y
}

spec fn pull(size: Growth, site: Site, spot: Spot) -> Int {
  opaque

  site.x * spot.x + site.y * spot.y - bowl(size, site)
}

proof fn depth_compares_pulls(size: Growth, a: Site, b: Site, spot: Spot) {
  claim depth(size, a, b, spot) == pull(size, a, spot) - pull(size, b, spot)

  bend_is_above_tangent(a.x + a.y, b.x + b.y)
  bend_is_above_tangent(a.x - a.y, b.x - b.y)
  bend_is_above_tangent(-a.x - a.y, -b.x - b.y)
  bend_is_above_tangent(a.y - a.x, b.y - b.x)
}

proof fn bend_is_above_tangent(from: Int, to: Int) {
  spec (start, end) = (max(from, 0), max(to, 0))
  claim (end - start) * (end - start) + 2 * start * max(-to, 0)
    == end * end - start * start - 2 * start * (to - from)
}

spec fn strongest(size: Growth, sites: [Site], spot: Spot) -> Int {
  require sites.size > 0
  claim 0 <= result < sites.size
  claim every other in sites { pull(size, other, spot) <= pull(size, sites[result], spot) }

  last = sites.size - 1
  if last == 0 { return 0 }
  best = strongest(size, sites[..last], spot)
  if pull(size, sites[last], spot) > pull(size, sites[best], spot) { last } else { best }
}
