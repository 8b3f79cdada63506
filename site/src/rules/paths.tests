fn distances(standing: [Crossing]) -> List<Int?> {
  routes = shortest_routes(legs_of(safe_paths(standing)))
  Place.all.map(place => routes.get(place)?.yards)
}

test "with no crossings, only the doorstep and the sundial can be reached" {
  expect distances([]) == [0, 8, 14, none, none, none, none]
}

test "each crossing opens its own part of the garden" {
  expect distances([:ramp]) == [0, 8, 14, 24, none, none, none]
  expect distances([:footbridge]) == [0, 8, 14, none, 28, none, 46]
  expect distances([:tunnel]) == [0, 8, 14, none, none, 32, none]
  expect distances([:plank]) == distances([])
}

test "the plank is a short cut to the meadow, and can be walked either way" {
  expect distances(Crossing.all) == [0, 8, 14, 24, 28, 32, 40]
  expect distances([:footbridge, :plank]) == [0, 8, 14, 62, 28, none, 46]
}
