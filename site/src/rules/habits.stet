// How each keeper looks after the tortoise when they're left to it.
import ./garden { Chore, Day, Garden }
import ./keepers { Keeper, Upheaval }
import ./life { Life, cost_of }
import ./paths { Crossing }
import ./plants { Bed, Plant }
import ./shelters { Shelter, sleep_in }
import ./weather { Season }
import ./year { band_from }

fn would_think_of(keeper: Keeper, chore: Chore, date: Int) -> Bool {
  match keeper {
    :wilf => chore is :plant(_, :dandelions) | :move_to(_)
    :arthur => chore is not :plant(_, :violets | :strawberries)
    :dolly => chore is :plant(_, :strawberries)
    :gareth => date % 4 == 0 or date == Upheaval.redundancy.date
    else => true
  }
}

// What the keeper would add to the plan, in what is useful of the afternoons that are left.
pub fn ideas_of(life: Life) -> List<Chore> {
  claim result.is_empty() or life.can_do(life.chores() + result)
  claim every chore in result { not life.has_line_for(chore) }

  // No idea costs her a meal that a season's card shows.
  claim every season: Season {
    life.outlook().meals.during(season) is none
      or life.outlook(ideas: result).meals.during(season) is not none
  }

  // No chore is undone by another: what was to go in a bed is all that goes in it, and so on.
  claim every planned in life.chores() {
    every chore in result {
      match (planned, chore) {
        (:plant(bed, _), :plant(other_bed, _)) => bed != other_bed
        (:move_to(_), :move_to(_)) => false
        else => true
      }
    }
  }

  var planned = life.chores()
  given = planned.size
  loop {
    chores = best_idea(life, planned) else break
    planned.extend(chores)
  }

  // A crossing may do nothing for this year, so it gets only the spare time.
  inherited = life.inherited_garden()
  for crossing in Crossing.all {
    chore = Chore.build(crossing)
    if not inherited.crossings.has(crossing)
        and would_add(life, planned, [chore])
        and keeps_her_meals(life, planned[..] + [chore]) {
      planned.push(chore)
    }
  }

  planned[given..]
}

// Habits leave alone whatever has a line, whether or not the line is planned this year.
fn would_add(life: Life, planned: [Chore], chores: [Chore]) -> Bool {
  keeper = life.keeper()
  life.can_do(planned + chores)
    and chores.all(
      chore => would_think_of(keeper, chore, life.date()) and not life.has_line_for(chore)
    )
}

// Whether she'd still have a meal, after these chores, in every season whose card shows one.
fn keeps_her_meals(life: Life, chores: [Chore]) -> Bool {
  cards = life.outlook().meals
  meals = life.meals_in(life.inherited_garden().after(chores))
  Season.all.all(season => cards.during(season) is none or meals.during(season) is not none)
}

// The chores that would do the most good for each afternoon, if any would do good.
fn best_idea(life: Life, planned: [Chore]) -> List<Chore>? {
  claim if result is some(chores) {
    would_add(life, planned, chores) and keeps_her_meals(life, planned + chores)
  }

  garden = life.inherited_garden().after(planned)
  as_it_is = promise(life, garden)
  var best: List<Chore>? = none, best_gain = 0
  for chores in ideas {
    if not would_add(life, planned, chores) { continue }
    gain = (promise(life, garden.after(chores)) - as_it_is) / cost_of(chores, life.keeper())
    if gain > best_gain and keeps_her_meals(life, planned + chores) {
      (best, best_gain) = (chores, gain)
    }
  }

  best
}

// A keeper thinks of this year's band, and of the fair years that may follow it.
fn promise(life: Life, garden: Garden) -> Int {
  band = band_from(life.meals_in(garden), sleep_in(garden.shelter, life.weather().winter))
  fair_days = Season.all.map(season => Day { season, sky: :fair, age: life.age() })
  band.total() + 4 * fair_days.sum(day => garden.meal(day)?.goodness else 0)
}

const ideas: List<List<Chore>> = list_ideas()

fn list_ideas() -> List<List<Chore>> {
  var found = List<List<Chore>>()
  for shelter in Shelter.all { found.push([:move_to(shelter)]) }
  for plant in Plant.all {
    for bed in Bed.all { found.push([:plant(bed, plant)]) }
    found.push([:build(:ramp), :plant(:rockery, plant)])
    found.push([:build(:footbridge), :plant(:pondside, plant)])
    found.push([:build(:tunnel), :plant(:orchard, plant)])
  }

  found
}

pub fn live_by_habit(edit life: Life) { life.live_year(ideas: ideas_of(life)) }

// The seasons in which she'd have only lawn grass this year, even with the keeper's own ideas.
pub fn hungry_seasons(life: Life) -> List<Season> {
  claim every season in result { life.outlook().meals.during(season) is none }

  meals = life.outlook(ideas: ideas_of(life)).meals
  Season.all.filter(season => meals.during(season) is none)
}

// The year in which she was left to them is always lived, so that you can insist.
pub fn would_fetch(life: Life, left_in: Int) -> Bool {
  life.wants_fetching and life.date() != left_in and not hungry_seasons(life).is_empty()
}

// A whole life in which every keeper was left to it.
pub fn century_by_habit(name: Str, seed: Int) -> Life {
  var life = Life(name, seed)
  while not life.is_complete() { live_by_habit(edit life) }

  life
}
