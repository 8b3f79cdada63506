const calm = Weather { spring: :fair, summer: :fair, autumn: :fair, winter: :mild }

test "a crop feeds the tortoise for as many years as it lasts" {
  var garden = Garden {}.after([:plant(:sundial, :violets)])
  day = Day { season: :spring, sky: :fair, age: 20 }
  for _ in 0..4 {
    expect garden.meal(day) == Meal { bed: :sundial, plant: :violets, goodness: 7, yards: 14 }
    garden = garden.aged(calm)
  }

  expect garden.meal(day) is none
}

test "a crossing rots in the end" {
  var garden = Garden {}.after([:build(:plank), :build(:ramp)])
  for _ in 0..9 { garden = garden.aged(calm) }
  expect garden.crossings.keys() == [:plank, :ramp]
  expect garden.aged(calm).crossings.keys() == [:ramp]
}

test "a flood takes only the crossings over the stream" {
  garden = Garden {}.after(Crossing.all.map(crossing => Chore.build(crossing)))
  expect garden.aged(Weather { ..calm, winter: :wet }).crossings.size == 4
  expect garden.aged(Weather { ..calm, autumn: :wet, winter: :wet }).crossings.keys()
    == [:ramp, :tunnel]
}

test "each kind of day has its own warm hours, in which a hatchling walks four yards each" {
  (season, hours) = each(
    (Season.spring, [8, 7, 5, 3]),
    (Season.summer, [9, 8, 6, 5]),
    (Season.autumn, [8, 7, 5, 3]),
  )
  expect [Sky.dry, :fair, :wet, :cold].map(sky => Day { season, sky, age: 0 }.range())
    == hours.map(it => it * 4)
}

test "she gets quicker at 5 and at 12, and slower at 85" {
  ranges =
    [0, 4, 5, 11, 12, 84, 85, 99].map(age => Day { season: :spring, sky: :fair, age }.range())
  expect ranges == [28, 28, 35, 35, 42, 42, 35, 35]
}

test "the orchard is too far on a cold day, or for a hatchling" {
  garden = Garden.as_found().after([:build(:tunnel), :plant(:orchard, :violets)])
  expect garden.meal(Day { season: :spring, sky: :fair, age: 5 })?.bed == Bed.orchard
  expect garden.meal(Day { season: :spring, sky: :fair, age: 4 })?.bed == Bed.doorstep
  expect garden.meal(Day { season: :spring, sky: :cold, age: 30 })?.bed == Bed.doorstep
}

test "a plant that's out of season isn't a meal" {
  garden = Garden {}.after([:plant(:doorstep, :strawberries)])
  expect garden.meal(Day { season: :spring, sky: :fair, age: 30 }) is none
}
