import ./paths { Crossing, legs_of, safe_paths }

const foods: List<Food> = [
  Food { place: :meadow, goodness: 9 },
  Food { place: :orchard, goodness: 6 },
  Food { place: :rockery, goodness: 6 },
  Food { place: :doorstep, goodness: 2 },
]

fn chosen(standing: [Crossing], range: Int) -> Place? {
  choose(foods, legs_of(safe_paths(standing)), range).map(choice => choice.food.place)
}

test "the tortoise walks past poor food, if it can get to better in time" {
  expect chosen(Crossing.all, 40) == Place.meadow
  expect chosen([], 40) == Place.doorstep
}

test "of two foods that are as good, it takes the nearer" {
  expect chosen(Crossing.all, 39) == Place.rockery
  expect chosen([:tunnel], 39) == Place.orchard
}

test "on a day that's too short, it finds nothing" {
  expect chosen(Crossing.all, 7) is none
  expect choose([], [], 100) is none
}
