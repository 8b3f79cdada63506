// The tortoise chooses the best food that it can reach before the day cools.
import ./paths { Leg, Place, Route, end_of, is_walk, leads_to, length_of, shortest_routes }

// How good a meal is, out of ten.
pub type Goodness = Int where 0 <= it <= 10

pub data Food { place: Place, goodness: Goodness }

pub data Choice { food: Food, route: Route }

// `range` is how many yards it can walk while the day is warm. Of equally good foods, it takes the
// nearest.
pub fn choose(foods: [Food], open: [Leg], range: Int) -> Choice? {
  // It's never caught out in the cold, and never leaves the open paths.
  claim if result is some(choice) {
    foods.has(choice.food)
      and leads_to(open, choice.route, choice.food.place)
      and choice.route.yards <= range
  }

  // No walk at all would have got it to anything better in time, or sooner to anything as good.
  claim every walk: List<Leg> {
    every food in foods {
      if is_walk(open, walk) and end_of(walk) == food.place and length_of(walk) <= range {
        result is some(choice) and is_no_worse(choice, food, length_of(walk))
      }
    }
  }

  routes = shortest_routes(open)
  prove every walk: List<Leg> {
    if is_walk(open, walk) {
      routes.get(end_of(walk)) is some(route) and route.yards <= length_of(walk)
    }
  } by {
    paths.no_walk_is_shorter(open, routes, walk)
  }

  var best: Choice? = none
  for food in foods {
    route = routes.get(food.place) else continue
    if route.yards <= range and beats(food, route.yards, best) { best = Choice { food, route } }
  }

  best
}

fn beats(food: Food, yards: Int, best: Choice?) -> Bool {
  other = best else return true
  if food.goodness == other.food.goodness { return yards < other.route.yards }
  food.goodness > other.food.goodness
}

spec fn is_no_worse(choice: Choice, food: Food, yards: Int) -> Bool {
  choice.food.goodness > food.goodness
    or (choice.food.goodness == food.goodness and choice.route.yards <= yards)
}
