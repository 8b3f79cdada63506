// How each keeper looks after the tortoise when they're left to it.
import ./garden { Chore, Day, Garden }
import ./keepers { Keeper }
import ./life { Life }
import ./paths { Crossing }
import ./plants { Bed, Plant }
import ./shelters { Shelter }
import ./weather { Season }

fn would_think_of(keeper: Keeper, chore: Chore, date: Int) -> Bool {
  match keeper {
    :wilf => chore is :plant(_, :dandelions) | :move_to(_)
    :arthur => chore is not :plant(_, :violets | :strawberries)
    :dolly => chore is :plant(_, :strawberries)
    :gareth => date % 4 == 0
    else => true
  }
}

// Spends what is useful of the afternoons that are left, and keeps whatever was planned already.
pub fn plan_by_habit(edit life: Life) {
  claim life.years == old life.years and life.name == old life.name and life.seed == old life.seed
  claim every planned in old life.plan { life.plan.has(planned) }

  // Nor is a chore undone by another: what was to go in a bed is all that goes in it, and so on.
  claim every planned in old life.plan {
    every chore in life.plan {
      match (planned, chore) {
        (:plant(bed, plant), :plant(other_bed, other)) => bed != other_bed or plant == other
        (:move_to(shelter), :move_to(other)) => shelter == other
        else => true
      }
    }
  }

  loop {
    chores = best_idea(life) else break
    for chore in chores { _ = life.add_chore(chore) }
  }

  // A crossing may do nothing for this year, so it gets only the spare time.
  for crossing in Crossing.all {
    chore = Chore.build(crossing)
    is_wanted = not life.garden().crossings.has(crossing)
    if is_wanted and would_think_of(life.keeper(), chore, life.date()) { _ = life.add_chore(chore) }
  }
}

// The chores that would do the most good for each afternoon, if any would do good.
fn best_idea(life: Life) -> List<Chore>? {
  claim if result is some(chores) {
    every chore in chores { not life.has_decided(chore) }
  }

  garden = life.garden()
  as_it_is = promise(life, garden)
  var best: List<Chore>? = none, best_gain = 0
  for chores in ideas {
    cost = chores.sum(chore => life.keeper().cost(chore))
    if cost > life.afternoons_left() or chores.any(chore => life.has_decided(chore)) { continue }
    if not chores.all(chore => would_think_of(life.keeper(), chore, life.date())) { continue }
    gain = (promise(life, garden.after(chores)) - as_it_is) / cost
    if gain > best_gain { (best, best_gain) = (chores, gain) }
  }

  best
}

// A keeper thinks of this year's band, and of the fair years that may follow it.
fn promise(life: Life, garden: Garden) -> Int {
  fair_days = Season.all.map(season => Day { season, sky: :fair, age: life.age() })
  life.year_in(garden).band.total() + 4 * fair_days.sum(day => garden.meal(day)?.goodness else 0)
}

const ideas: List<List<Chore>> = list_ideas()

fn list_ideas() -> List<List<Chore>> {
  var found = List<List<Chore>>()
  for shelter in Shelter.all { found.push([:move_to(shelter)]) }
  for plant in Plant.all {
    for bed in Bed.all { found.push([:plant(bed, plant)]) }
    found.push([:build(:ramp), :plant(:rockery, plant)])
    found.push([:build(:footbridge), :plant(:pondside, plant)])
    found.push([:build(:tunnel), :plant(:orchard, plant)])
  }

  found
}

// A whole life in which every keeper was left to it.
pub fn century_by_habit(name: Str, seed: Int) -> Life {
  var life = Life(name, seed)
  while not life.is_complete() {
    plan_by_habit(edit life)
    life.live_year()
  }

  life
}
