import json
import ../helpers
import ./keepers { afternoons_in }
import ./lines { Line }
import ./year { Year }

fn mean_band(life: Life, keeper: Keeper) -> Int {
  years = life.years.filter(year => year.keeper == keeper)
  years.sum(year => year.band.total()) / years.size
}

test "the keepers' characters show on the shell, and none spends time that they haven't got" {
  life = century_by_habit("Tansy", each(1, 2, 3))
  expect mean_band(life, :nirmala) > mean_band(life, :gareth) * 3 / 2
  expect mean_band(life, :edith) > mean_band(life, :wilf)
  for year in life.years {
    expect year.chores.sum(chore => year.keeper.cost(chore)) <= afternoons_in(year.date)
    if year.keeper == :dolly {
      expect year.chores.all(chore => chore is :plant(_, :strawberries))
    }
  }
}

test "a keeper keeps to what you'd planned, however unwise" {
  var life = Life("Tansy", 1)
  expect life.add_chore(:move_to(:cellar))
  live_by_habit(edit life)
  expect life.years[0].chores == [:move_to(:cellar), :plant(:sundial, :strawberries)]
}

// This looks at the garden itself, so it doesn't rely on the plan's own idea of which chores clash.
test "any keeper does all of any plan" (
  age: Age,
  seed: u16,
  wishes: List<Chore>,
  lines: List<Line>,
) {
  var life = Life("Tansy", seed)
  for _ in 0..age { life.live_year() }
  for chore in wishes { _ = life.add_chore(chore) }
  for line in lines { life.write_line(line) }
  planned = life.chores()
  inherited = life.inherited_garden()
  live_by_habit(edit life)
  expect life.years[age].chores[..planned.size] == planned
  garden = inherited.after(life.years[age].chores)
  for chore in planned {
    match chore {
      :plant(bed, plant) => expect garden.crops.get(bed)?.plant == plant
      :build(crossing) => expect garden.crossings.get(crossing) == crossing.lasts
      :move_to(shelter) => expect garden.shelter == shelter
    }
  }
}

type Age = Int where 0 <= it < 100

// Sums up every chore of a century, in order, and every band.
fn fingerprint(life: Life) -> Int {
  var sum = 0
  for year in life.years {
    for byte in json.encode(year).bytes { sum = (sum * 31 + byte) % 1_000_000_007 }
  }

  sum
}

// A century by habit, but for the three years that follow the diary, which get the chores that they
// had before they did. So does the one year in which her keeper used to dig up a meal.
fn century_as_before(
  seed: Int,
  dug_up: (Int, List<Chore>),
  in_1968: List<Chore> = [],
  in_2023: List<Chore> = [],
  is_meddled_with: Bool = false,
) -> Life {
  var life = Life("Tansy", seed)
  for age in 0..100 {
    if is_meddled_with and age % 3 == 0 {
      _ = life.add_chore(:plant(Bed.all[age % 5], Plant.all[age % 4]))
    }

    if is_meddled_with and age % 7 == 0 { _ = life.add_chore(:build(Crossing.all[age % 4])) }
    if life.date() == 1968 { life = helpers.with_old_plan(life, in_1968) }
    if life.date() == 2023 { life = helpers.with_old_plan(life, in_2023) }
    if life.date() == dug_up.0 {
      (cards, meals) = (life.outlook().meals, life.outlook(ideas: dug_up.1).meals)
      expect cards.autumn is not none and meals.autumn is none
      life = helpers.with_old_plan(life, dug_up.1)
    }

    is_as_planned = life.date() is 1968 | 2001 | 2023 or life.date() == dug_up.0
    if is_as_planned { life.live_year() } else { live_by_habit(edit life) }
  }

  life
}

// These figures were taken before there were instructions.
test "with no lines, keepers do what they always did in the other years, and those lives still open" {
  set_time_limit(120s)
  lives = [
    century_as_before(
      1,
      (1928, [:move_to(:cellar), :plant(:rockery, :sedum), :plant(:doorstep, :violets)]),
      in_1968: [:plant(:pondside, :strawberries)],
      in_2023: [:build(:ramp), :plant(:rockery, :sedum)],
    ),
    century_as_before(
      2,
      (1928, [:move_to(:shed), :plant(:rockery, :sedum), :plant(:doorstep, :violets)]),
      in_2023: [:build(:plank)],
    ),
    century_as_before(
      7,
      (2012, [:plant(:sundial, :violets)]),
      in_2023: [
        :plant(:sundial, :violets), :plant(:rockery, :strawberries), :plant(:meadow, :violets),
      ],
      is_meddled_with: true,
    ),
  ]
  expect lives.map(fingerprint) == [867908282, 183201947, 552698503]
  for life in lives { expect json.try_decode<Life>(json.encode(life)) == life }
}

test "habits leave alone whatever has a line, even one that's skipped, cut off or not due" (
  age: Age,
  seed: u16,
  lines: List<Line>,
  cancelled: List<Chore>,
) {
  var life = Life("Tansy", seed)
  for _ in 0..age { life.live_year() }
  for line in lines { life.write_line(line) }
  for chore in cancelled { life.skip_line_for(chore) }
  instructed = life.instructed()
  live_by_habit(edit life)
  year = life.years[age]
  expect year.instructed == instructed and year.chores[..instructed.size] == instructed
  for chore in year.chores[instructed.size..] {
    match chore {
      :plant(bed, _) => expect Plant.all.all(plant => not lines.has(:keep_planted(bed, plant)))
      :build(crossing) => expect not lines.has(:keep_standing(crossing))
      :move_to(_) => expect not lines.has(:sleep_soundly)
    }
  }
}

test "a bed that a keeper's own crossing opens up waits a year for its line" {
  var life = Life("Tansy", 1)
  life.write_line(:keep_planted(:rockery, :violets))
  while not life.inherited_garden().crossings.has(:ramp) { live_by_habit(edit life) }
  expect life.years.all(year => year.instructed.is_empty())
  expect life.instructed() == [:plant(:rockery, :violets)]
}

// Leaves her to her keeper, as the page does, until time stops.
fn leave(edit life: Life) {
  (keeper, left_in) = (life.keeper(), life.date())
  while life.is_kept_by(keeper) and not would_fetch(life, left_in) { live_by_habit(edit life) }
}

test "Dolly fetches you in any life's weather, unless there's clover" (seed: Int) {
  var life = helpers.untended_until(1963, seed: seed)
  life.set_fetching(true)
  leave(edit life)
  expect life.date() == 1964 and life.chores().is_empty()
  expect hungry_seasons(life) == [:spring, :autumn]
  var with_clover = copy life
  leave(edit life)
  expect life.date() == 1965
  expect with_clover.add_chore(:plant(:doorstep, :clover))
  leave(edit with_clover)
  expect with_clover.date() == 1975
}

fn by_habit_until(date: Int, seed: Int) -> Life {
  var life = Life("Tansy", seed)
  while life.date() < date { live_by_habit(edit life) }
  life
}

fn eaten(year: Year) -> List<Text> {
  Season.all.map(season => year.meals.during(season)?.plant.name else "lawn")
}

test "in 1928 Edith passes over the violets that would take autumn's dandelions" {
  var life = by_habit_until(1928, 1)
  life.set_fetching(each(true, false))
  expect not would_fetch(life, 1927)
  live_by_habit(edit life)
  expect life.years[1].chores == [:move_to(:cellar), :plant(:rockery, :sedum)]
  expect eaten(life.years[1]) == ["dandelions", "strawberries", "dandelions"]
}

test "in 2005 Ife feeds the hungry summer, and leaves autumn its dandelions" {
  var life = by_habit_until(2005, 11)
  cards = life.outlook().meals
  expect cards.summer is none and cards.autumn is some(meal) and meal.bed == :doorstep
  live_by_habit(edit life)
  year = life.years[78]
  expect year.chores.size == 2 and year.chores.has(:plant(:sundial, :strawberries))
  expect year.chores.has(:plant(:rockery, :violets)) and not eaten(year).has("lawn")
  expect year.meals.autumn == cards.autumn and eaten(year)[2] == "dandelions"
}

test "whatever you've planned or written, a keeper leaves her every meal that the cards show" (
  seed: u16,
  wishes: List<Chore>,
  lines: List<Line>,
) {
  set_time_limit(120s)
  var life = helpers.instructed(Life("Tansy", seed), lines)
  for age in 0..13 {
    if wishes.get(age) is some(chore) { _ = life.add_chore(chore) }
    (cards, named) = (life.outlook().meals, hungry_seasons(life))
    live_by_habit(edit life)
    for season in Season.all.filter(it => cards.during(it) is not none) {
      expect life.years[age].meals.during(season) is not none and not named.has(season)
    }
  }
}
