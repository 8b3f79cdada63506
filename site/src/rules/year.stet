// One year of the tortoise's life, and the band that it leaves.
import json { Json }
import ./forage { Goodness }
import ./garden { Chore, Meal }
import ./growth { Growth }
import ./keepers { Keeper }
import ./shelters { Shelter, Sleep, sleep_in }
import ./weather { Season, Weather }

pub data Meals is Json { spring: Meal? = none, summer: Meal? = none, autumn: Meal? = none }

pub fn Meals.during(self, season: Season) -> Meal? {
  match season {
    :spring => @spring
    :summer => @summer
    :autumn => @autumn
  }
}

pub fn Meals.goodness(self, season: Season) -> Goodness { @during(season)?.goodness else 0 }

pub fn Meals.total(self) -> Int { @goodness(:spring) + @goodness(:summer) + @goodness(:autumn) }

// The band is saved with its causes, so that not even a change to these rules could rewrite it.
pub data Year {
  date: Int,
  keeper: Keeper,
  chores: List<Chore>,
  weather: Weather,
  meals: Meals,
  shelter: Shelter,
  band: Growth,
  steepness: Int,
  instructed: List<Chore> = [],  // Those of the chores that came from the list.
}

// A year with no instructed chores is saved just as it was before there were any.
pub Year is Json { omits_defaults = true }

pub fn Year.sleep(self) -> Sleep { sleep_in(@shelter, @weather.winter) }

// These are the most that any care can leave: a perfect meal and a sound sleep, and a lurch between
// feast and famine.
const most_horn = 42
const most_steepness = 17

pub fn Year.could_have_grown(self) -> Bool {
  max(@band.front, max(@band.flank, @band.back)) <= most_horn and 0 <= @steepness <= most_steepness
}

// Even a year of lawn grass leaves this much in each part of the shell.
const least_horn = 2

// Spring's food favors the front of the shell, summer's the flanks, and autumn's the back.
pub fn band_from(meals: Meals, sleep: Sleep) -> Growth {
  Growth {
    front: least_horn + meals.goodness(:spring) * sleep.quarters_kept,
    flank: least_horn + meals.goodness(:summer) * sleep.quarters_kept,
    back: least_horn + meals.goodness(:autumn) * sleep.quarters_kept,
  }
}

pub proof fn better_food_leaves_a_wider_band(poor: Meals, good: Meals, sleep: Sleep) {
  require poor.total() < good.total()
  claim band_from(poor, sleep).total() < band_from(good, sleep).total()
}

const unevenness_forgiven = 3

// Uneven care lays a band down at a slant, which lifts all the older ones into a peak. Care is
// uneven when one season is far better than another, or the year is far from the one before.
pub fn steepness_of(meals: Meals, last_year: Meals?) -> Int {
  (spring, summer, autumn) =
    (meals.goodness(:spring), meals.goodness(:summer), meals.goodness(:autumn))
  spread = max(spring, max(summer, autumn)) - min(spring, min(summer, autumn))
  lurch = if last_year is some(last) { (meals.total() - last.total()).abs() / 2 } else { 0 }
  max(spread + lurch - unevenness_forgiven, 0)
}

// Three like meals, year after year, never raise a peak, however rich or poor they are.
pub proof fn steady_care_lies_flat(meals: Meals, last_year: Meals) {
  require meals.goodness(:spring) == meals.goodness(:summer)
    and meals.goodness(:summer) == meals.goodness(:autumn)
  require meals.total() == last_year.total()
  claim steepness_of(meals, last_year) == 0 and steepness_of(meals, none) == 0
}

// They always show, whether they come in one year or in two, and whichever comes first.
pub proof fn feast_and_famine_raise_a_peak(meals: Meals, last_year: Meals, a: Season, b: Season) {
  require meals.goodness(a) - meals.goodness(b) >= 4
    or (meals.total() - last_year.total()).abs() >= 8
  claim steepness_of(meals, last_year) > 0
}
