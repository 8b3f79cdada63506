// What a whole life adds up to.
import ../rules/garden { Meal }
import ../rules/keepers { Keeper }
import ../rules/plants { Plant }
import ../rules/weather { Season }
import ../rules/year { Year }
import ../shapes/shell { band_width }

fn meals_eaten(years: [Year]) -> List<Meal> {
  years.flat_map(year => Season.all.filter_map(season => year.meals.during(season)))
}

pub fn favorite_food(years: [Year]) -> Plant? {
  meals = meals_eaten(years)
  if meals.is_empty() { return none }
  Plant.all.max_by(plant => meals.count(meal => meal.plant == plant))
}

pub fn tell_legacy(keeper: Keeper, years: [Year]) -> Text {
  theirs = years.filter(year => year.keeper == keeper)
  width = theirs.sum(year => band_width(year.band))
  food = if favorite_food(theirs) is some(plant) {
    "a taste for {plant.name}"
  } else {
    "a lot of lawn"
  }

  "{width.to_fixed(1)} mm of horn, and {food}"
}

pub fn tell_lifetime(years: [Year]) -> Text {
  sound_winters = years.count(year => year.sleep() == :soundly)
  "She found a meal in {meals_eaten(years).size} seasons out of {years.size * Season.all.size}, "
    + "and slept soundly through {sound_winters.with_noun("winter", "winters")}."
}
