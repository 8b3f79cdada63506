// How each keeper looks after the tortoise when they're left to it.
import ./garden { Chore, Day, Garden }
import ./keepers { Keeper, Upheaval }
import ./life { Life, cost_of }
import ./paths { Crossing }
import ./plants { Bed, Plant }
import ./shelters { Shelter, Sleep, sleep_in }
import ./weather { Season }
import ./year { Meals, band_from }

fn would_think_of(keeper: Keeper, chore: Chore, date: Int) -> Bool {
  match keeper {
    :wilf => chore is :plant(_, :dandelions) | :move_to(_)
    :arthur => chore is not :plant(_, :violets | :strawberries)
    :dolly => chore is :plant(_, :strawberries)
    :gareth => date % 4 == 0 or date == Upheaval.redundancy.date
    else => true
  }
}

// What the keeper would add to the plan, in what is useful of the afternoons that are left.
pub fn ideas_of(life: Life) -> List<Chore> {
  claim result.is_empty() or life.can_do(life.chores() + result)
  claim every chore in result { not life.has_line_for(chore) }

  // No idea costs her a meal that a season's card shows.
  claim every season: Season {
    life.outlook().meals.during(season) is none
      or life.outlook(ideas: result).meals.during(season) is not none
  }

  // No chore is undone by another: what was to go in a bed is all that goes in it, and so on.
  claim every planned in life.chores() {
    every chore in result {
      match (planned, chore) {
        (:plant(bed, _), :plant(other_bed, _)) => bed != other_bed
        (:move_to(_), :move_to(_)) => false
        else => true
      }
    }
  }

  (inherited, cards) = (life.inherited_garden(), life.outlook().meals)
  var planned = life.chores()
  given = planned.size
  loop {
    invariant planned.size == given or life.can_do(planned)
    invariant has_every_meal_of(life.meals_in(inherited.after(planned)), cards)

    idea = best_idea(life, inherited, cards, planned) else break
    planned.extend(idea)
  }

  // A crossing may do nothing for this year, so it gets only the spare time.
  for crossing in Crossing.all {
    invariant planned.size == given or life.can_do(planned)
    invariant has_every_meal_of(life.meals_in(inherited.after(planned)), cards)

    chore = Chore.build(crossing)
    if not inherited.crossings.has(crossing)
        and consider(life, inherited, cards, planned, [chore]) is not none {
      planned.push(chore)
    }
  }

  planned[given..]
}

// The garden as some chores would leave it, and what she'd eat in it this year.
data Prospect { garden: Garden, meals: Meals }

fn prospect_of(life: Life, take garden: Garden) -> Prospect {
  Prospect { meals: life.meals_in(garden), garden }
}

// What would come of adding an idea to what's planned so far, or none if the keeper may not have
// it. The inherited garden and the cards' meals are passed in, since they're slow to work out.
fn consider(
  life: Life,
  inherited: Garden,
  cards: Meals,
  planned: [Chore],
  idea: [Chore],
) -> Prospect? {
  // It has to fit the year, and the keeper's character.
  if not life.can_do(planned + idea) { return none }
  if not idea.all(chore => would_think_of(life.keeper(), chore, life.date())) { return none }

  // It has to leave alone whatever has a line, whether or not the line is planned this year.
  if idea.any(chore => life.has_line_for(chore)) { return none }

  // It has to leave her a meal in every season whose card shows one.
  prospect = prospect_of(life, inherited.after(planned + idea))
  if has_every_meal_of(prospect.meals, cards) { prospect } else { none }
}

fn has_every_meal_of(meals: Meals, cards: Meals) -> Bool {
  Season.all.all(season => cards.during(season) is none or meals.during(season) is not none)
}

// The idea that would do the most good for each afternoon, if any would do good.
fn best_idea(life: Life, inherited: Garden, cards: Meals, planned: [Chore]) -> List<Chore>? {
  claim if result is some(idea) { consider(life, inherited, cards, planned, idea) is not none }

  as_it_is = promise(life, prospect_of(life, inherited.after(planned)))
  var best: List<Chore>? = none, best_gain = 0
  for idea in ideas {
    prospect = consider(life, inherited, cards, planned, idea) else continue
    gain = (promise(life, prospect) - as_it_is) / cost_of(idea, life.keeper())
    if gain > best_gain { (best, best_gain) = (idea, gain) }
  }

  best
}

// A keeper thinks of this year's band, and of the years that may follow it. Those count as the horn
// that her meals would make in one more year, of fair weather and sound sleep.
fn promise(life: Life, prospect: Prospect) -> Int {
  band = band_from(prospect.meals, sleep_in(prospect.garden.shelter, life.weather().winter))
  fair_days = Season.all.map(season => Day { season, sky: :fair, age: life.age() })
  fair_food = fair_days.sum(day => prospect.garden.meal(day)?.goodness else 0)
  band.total() + Sleep.soundly.quarters_kept * fair_food
}

// Of two ideas that are as good, a keeper has the earlier.
const ideas: List<List<Chore>> = list_ideas()

fn list_ideas() -> List<List<Chore>> {
  var found = List<List<Chore>>()
  for shelter in Shelter.all { found.push([:move_to(shelter)]) }
  for plant in Plant.all {
    for bed in Bed.all { found.push([:plant(bed, plant)]) }

    // A crossing feeds her only with a crop beyond it, so each is paired with the bed that it leads
    // to. The plank is left out, since both of its ends lie beyond other crossings, and by itself
    // it opens no bed. It's built only with spare time.
    found.push([:build(:ramp), :plant(:rockery, plant)])
    found.push([:build(:footbridge), :plant(:pondside, plant)])
    found.push([:build(:tunnel), :plant(:orchard, plant)])
  }

  found
}

pub fn live_by_habit(edit life: Life) { life.live_year(ideas: ideas_of(life)) }

// The seasons in which she'd have only lawn grass this year, even with the keeper's own ideas.
pub fn hungry_seasons(life: Life) -> List<Season> {
  claim every season in result { life.outlook().meals.during(season) is none }

  meals = life.outlook(ideas: ideas_of(life)).meals
  Season.all.filter(season => meals.during(season) is none)
}

// The year in which she was left to them is always lived, so that you can insist.
pub fn would_fetch(life: Life, left_in: Int) -> Bool {
  life.wants_fetching and life.date() != left_in and not hungry_seasons(life).is_empty()
}

// A whole life in which every keeper was left to it.
pub fn century_by_habit(name: Str, seed: Int) -> Life {
  var life = Life(name, seed)
  while not life.is_complete() { live_by_habit(edit life) }

  life
}
