// The garden's paths, and the shortest safe way to each place.

pub type Place = home | doorstep | sundial | rockery | pondside | orchard | meadow

pub table Crossing | label: Str   | over: Str             | lasts: Int | is_over_water: Bool {
  ramp             | "ramp"       | "up the terrace wall" | 16         | false
  footbridge       | "footbridge" | "over the stream"     | 14         | true
  tunnel           | "tunnel"     | "under the lane"      | 22         | false
  plank            | "plank"      | "over the stream"     | 10         | true
}

pub type Yards = Int where it >= 0

// A path can be walked either way, but only while its crossing stands, if it needs one.
pub data Footpath { a: Place, b: Place, yards: Yards, needs: Crossing? = none }

pub const footpaths: List<Footpath> = [
  Footpath { a: :home, b: :doorstep, yards: 8 },
  Footpath { a: :home, b: :sundial, yards: 14 },
  Footpath { a: :doorstep, b: :rockery, yards: 16, needs: :ramp },
  Footpath { a: :sundial, b: :pondside, yards: 14, needs: :footbridge },
  Footpath { a: :sundial, b: :orchard, yards: 18, needs: :tunnel },
  Footpath { a: :pondside, b: :meadow, yards: 18 },
  Footpath { a: :rockery, b: :meadow, yards: 16, needs: :plank },
]

pub fn safe_paths(standing: [Crossing]) -> List<Footpath> {
  claim every path in result {
    if path.needs is some(crossing) { standing.has(crossing) }
  }

  footpaths.filter(path => if path.needs is some(crossing) { standing.has(crossing) } else { true })
}

// One path, walked in one direction.
pub data Leg { from: Place, to: Place, yards: Yards }

pub fn legs_of(paths: [Footpath]) -> List<Leg> {
  paths.map(path => Leg { from: path.a, to: path.b, yards: path.yards })
    + paths.map(path => Leg { from: path.b, to: path.a, yards: path.yards })
}

pub data Route { legs: List<Leg>, yards: Int }

pub spec fn end_of(walk: [Leg]) -> Place {
  if walk.size == 0 { :home } else { walk[walk.size - 1].to }
}

// A walk starts at home and takes only open legs, each from where the last one ended.
pub spec fn is_walk(open: [Leg], walk: [Leg]) -> Bool {
  every i, leg in walk {
    open.has(leg) and leg.from == if i == 0 { Place.home } else { walk[i - 1].to }
  }
}

pub spec fn length_of(walk: [Leg]) -> Int { walk.sum(leg => leg.yards) }

pub spec fn leads_to(open: [Leg], route: Route, place: Place) -> Bool {
  is_walk(open, route.legs) and end_of(route.legs) == place and route.yards == length_of(route.legs)
}

// The shortest route from home to each place that has one.
pub fn shortest_routes(open: [Leg]) -> Map<Place, Route> {
  claim every place, route in result { leads_to(open, route, place) }
  claim are_shortest(open, result)
  claim terminates

  var routes = Map<Place, Route>()
  routes[:home] = Route { legs: [], yards: 0 }
  loop {
    // Each turn finds a way to a new place, or a shorter way to a known one.
    decreases (unreached(routes), total_yards(routes))
    invariant every place, route in routes { leads_to(open, route, place) }
    invariant every _, route in routes { route.yards >= 0 }
    invariant routes.get(:home)?.yards == 0

    leg = open.first_where(each_leg => is_short_cut(routes, each_leg)) else return routes
    start = routes.get(leg.from) else panic("a short cut starts somewhere that has a route")
    longer = Route { legs: start.legs + [leg], yards: start.yards + leg.yards }
    spec before = routes
    routes[leg.to] = longer
    prove unreached(routes) == unreached(before) - if before.has(leg.to) { 0 } else { 1 }
    prove total_yards(routes) >= 0
    prove if before.has(leg.to) { total_yards(routes) < total_yards(before) }
  }
}

spec fn unreached(routes: Map<Place, Route>) -> Int { Place.all.count(it => not routes.has(it)) }

spec fn total_yards(routes: Map<Place, Route>) -> Int { routes.values().sum(it => it.yards) }

fn is_short_cut(routes: Map<Place, Route>, leg: Leg) -> Bool {
  start = routes.get(leg.from) else return false
  known = routes.get(leg.to) else return true
  i128(start.yards) + leg.yards < known.yards
}

pub spec fn are_shortest(open: [Leg], routes: Map<Place, Route>) -> Bool {
  routes.get(:home)?.yards == 0 and every leg in open { not is_short_cut(routes, leg) }
}

pub proof fn no_walk_is_shorter(open: [Leg], routes: Map<Place, Route>, walk: [Leg]) {
  require are_shortest(open, routes) and is_walk(open, walk)
  claim routes.get(end_of(walk)) is some(route) and route.yards <= length_of(walk)

  if walk.size > 0 { no_walk_is_shorter(open, routes, walk[..walk.size - 1]) }
}
