// The garden as it stands in one year, and what the tortoise finds to eat in it.
import json { Json }
import ./forage { Food, Goodness, choose }
import ./paths {
  Crossing, Footpath, Leg, Route, end_of, footpaths, is_walk, legs_of, length_of, safe_paths,
  shortest_routes,
}
import ./plants { Bed, Plant, goodness }
import ./shelters { Shelter }
import ./weather { Season, Sky, Weather, warm_hours }

pub type Chore = plant(Bed, Plant) | build(Crossing) | move_to(Shelter)
pub Chore is Json

// What a chore or a line is for. A bed holds one crop and the tortoise sleeps in one place, so a
// plan has at most one chore for each of these, and the list at most one line.
pub type Subject = bed(Bed) | crossing(Crossing) | shelter

pub fn Chore.subject(self) -> Subject {
  match self {
    :plant(bed, _) => :bed(bed)
    :build(crossing) => :crossing(crossing)
    :move_to(_) => :shelter
  }
}

// The years that are left include this one.
pub data Crop { plant: Plant, years_left: Int }

pub data Garden {
  crops: Map<Bed, Crop> = Map(),
  crossings: Map<Crossing, Int> = Map(),  // The years that each has left.
  shelter: Shelter = :leaves,
}

pub fn Garden.as_found() -> Garden { Garden {}.after([:plant(:doorstep, :dandelions)]) }

pub fn Garden.after(self, chores: [Chore]) -> Garden {
  var garden = copy self
  for chore in chores {
    match chore {
      :plant(bed, plant) => garden.crops[bed] = Crop { plant, years_left: plant.lasts }
      :build(crossing) => garden.crossings[crossing] = crossing.lasts
      :move_to(shelter) => garden.shelter = shelter
    }
  }

  garden
}

// What's left by the next spring.
pub fn Garden.aged(self, weather: Weather) -> Garden {
  var next = Garden { shelter: @shelter }
  for bed, crop in @crops {
    if crop.years_left > 1 {
      next.crops[bed] = Crop { ..crop, years_left: crop.years_left - 1 }
    }
  }

  for crossing, years_left in @crossings {
    is_swept_away = crossing.is_over_water and weather.floods()
    if years_left > 1 and not is_swept_away { next.crossings[crossing] = years_left - 1 }
  }

  next
}

// A leg is open just when it's along a path, either way, that isn't missing a crossing.
pub fn Garden.open_legs(self) -> List<Leg> {
  claim every leg in result {
    any path in footpaths { @is_safe(path) and is_along(leg, path) }
  }

  claim every path in footpaths {
    every leg: Leg {
      if @is_safe(path) and is_along(leg, path) { result.has(leg) }
    }
  }

  legs_of(safe_paths(@crossings.keys()))
}

spec fn Garden.is_safe(self, path: Footpath) -> Bool {
  if path.needs is some(crossing) { @crossings.has(crossing) } else { true }
}

spec fn is_along(leg: Leg, path: Footpath) -> Bool {
  leg.yards == path.yards
    and ((leg.from, leg.to) == (path.a, path.b) or (leg.from, leg.to) == (path.b, path.a))
}

pub fn Garden.route_to(self, bed: Bed) -> Route? { shortest_routes(@open_legs()).get(bed.place) }

// One day stands for each season.
pub data Day { season: Season, sky: Sky, age: Int }

table yards_an_hour(age: Int) -> Int {
  0..=4   => 4
  5..=11  => 5
  12..=84 => 6
  else    => 5
}

// How many yards the tortoise can walk before the day cools.
pub fn Day.range(self) -> Int { warm_hours(@season, @sky) * yards_an_hour(@age) }

// The page's help promises this.
pub proof fn she_walks_farthest_from_12_to_84(prime: Day, other_age: Int) {
  require 12 <= prime.age <= 84

  spec other = Day { ..prime, age: other_age }
  claim 0 < other.range() <= prime.range()
  claim (other.range() == prime.range()) == (12 <= other_age <= 84)
}

pub fn Garden.goodness_of(self, bed: Bed, day: Day) -> Goodness {
  crop = @crops.get(bed) else return 0
  goodness(crop.plant, bed, day.season, day.sky)
}

pub data Meal is Json { bed: Bed, plant: Plant, goodness: Goodness, yards: Int }

// This is none if nothing worth eating is in reach, and the tortoise makes do with the lawn.
pub fn Garden.meal(self, day: Day) -> Meal? {
  claim if result is some(meal) {
    meal.yards <= day.range()
      and meal.plant == @crops.get(meal.bed)?.plant
      and 0 < meal.goodness
      and meal.goodness == @goodness_of(meal.bed, day)
      and any walk: List<Leg> {
        is_walk(@open_legs(), walk)
          and end_of(walk) == meal.bed.place
          and length_of(walk) == meal.yards
      }
  }

  claim every bed: Bed {
    every walk: List<Leg> {
      if is_walk(@open_legs(), walk)
          and end_of(walk) == bed.place
          and length_of(walk) <= day.range() {
        @goodness_of(bed, day) <= (result?.goodness else 0)
          and if result is some(meal) and meal.goodness == @goodness_of(bed, day) {
            meal.yards <= length_of(walk)
          }
      }
    }
  }

  choice = try choose(@foods(day), @open_legs(), day.range())
  bed = Bed.all.first_where(it => it.place == choice.food.place) else panic("food grows in a bed")
  crop = @crops.get(bed) else panic("a bare bed has no food")
  Meal { bed, plant: crop.plant, goodness: choice.food.goodness, yards: choice.route.yards }
}

// The way to that meal.
pub fn Garden.walk_on(self, day: Day) -> List<Leg> {
  claim is_walk(@open_legs(), result)
  claim if @meal(day) is some(meal) {
    end_of(result) == meal.bed.place and length_of(result) == meal.yards
  } else {
    result.is_empty()
  }

  // She's never led over a crossing that isn't there, or kept out after the day has cooled.
  claim every leg in result {
    every path in footpaths {
      if is_along(leg, path) { @is_safe(path) }
    }
  }

  claim length_of(result) <= day.range()

  meal = @meal(day) else return []
  route = @route_to(meal.bed) else panic("a meal is in reach")

  // The meal's walk and this route are each as short as any other.
  prove meal.yards <= length_of(route.legs)
  prove every walk: List<Leg> {
    if is_walk(@open_legs(), walk) and end_of(walk) == meal.bed.place {
      route.yards <= length_of(walk)
    }
  } by {
    paths.no_walk_is_shorter(@open_legs(), shortest_routes(@open_legs()), walk)
  }

  route.legs
}

fn Garden.foods(self, day: Day) -> List<Food> {
  Bed.all
    .map(bed => Food { place: bed.place, goodness: @goodness_of(bed, day) })
    .filter(food => food.goodness > 0)
}
