import json
import ../helpers
import ./keepers { afternoons_in }
import ./lines { Line }
import ./year { Year }

fn mean_band(life: Life, keeper: Keeper) -> Int {
  years = life.years.filter(year => year.keeper == keeper)
  years.sum(year => year.band.total()) / years.size
}

test "the keepers' characters show on the shell, and none spends time that they haven't got" {
  life = century_by_habit("Tansy", each(1, 2, 3))
  expect mean_band(life, :nirmala) > mean_band(life, :gareth) * 3 / 2
  expect mean_band(life, :edith) > mean_band(life, :wilf)
  for year in life.years {
    expect year.chores.sum(chore => year.keeper.cost(chore)) <= afternoons_in(year.date)
    if year.keeper == :dolly {
      expect year.chores.all(chore => chore is :plant(_, :strawberries))
    }
  }
}

test "a keeper keeps to what you'd planned, however unwise" {
  var life = Life("Tansy", 1)
  expect life.add_chore(:move_to(:cellar))
  live_by_habit(edit life)
  expect life.years[0].chores == [:move_to(:cellar), :plant(:sundial, :strawberries)]
}

// This looks at the garden itself, so it doesn't rely on the plan's own idea of which chores clash.
test "any keeper does all of any plan" (
  age: Age,
  seed: u16,
  wishes: List<Chore>,
  lines: List<Line>,
) {
  var life = Life("Tansy", seed)
  for _ in 0..age { life.live_year() }
  for chore in wishes { _ = life.add_chore(chore) }
  for line in lines { life.write_line(line) }
  planned = life.chores()
  inherited = life.inherited_garden()
  live_by_habit(edit life)
  expect life.years[age].chores[..planned.size] == planned
  garden = inherited.after(life.years[age].chores)
  for chore in planned {
    match chore {
      :plant(bed, plant) => expect garden.crops.get(bed)?.plant == plant
      :build(crossing) => expect garden.crossings.get(crossing) == crossing.lasts
      :move_to(shelter) => expect garden.shelter == shelter
    }
  }
}

type Age = Int where 0 <= it < 100

// Sums up every chore of a century, in order, and every band.
fn fingerprint(life: Life) -> Int {
  var sum = 0
  for year in life.years {
    for byte in json.encode(year).bytes { sum = (sum * 31 + byte) % 1_000_000_007 }
  }

  sum
}

// A century that was recorded before there were instructions. Its fingerprint pins what the keepers
// think of in 96 of its years, and every band. The rules for the other four have changed since, so
// those are given the chores that they had then.
data Recording {
  seed: Int,
  is_meddled_with: Bool = false,
  given_years: List<(Int, List<Chore>)>,
  fingerprint: Int,
}

const recordings: List<Recording> = [
  Recording {
    seed: 1,
    given_years: [
      (1928, [:move_to(:cellar), :plant(:rockery, :sedum), :plant(:doorstep, :violets)]),
      (1968, [:plant(:pondside, :strawberries)]),
      (2001, []),
      (2023, [:build(:ramp), :plant(:rockery, :sedum)]),
    ],
    fingerprint: 867908282,
  },
  Recording {
    seed: 2,
    given_years: [
      (1928, [:move_to(:shed), :plant(:rockery, :sedum), :plant(:doorstep, :violets)]),
      (1968, []),
      (2001, []),
      (2023, [:build(:plank)]),
    ],
    fingerprint: 183201947,
  },
  Recording {
    seed: 7,
    is_meddled_with: true,
    given_years: [
      (1968, []),
      (2001, []),
      (2012, [:plant(:sundial, :violets)]),
      (
        2023,
        [:plant(:sundial, :violets), :plant(:rockery, :strawberries), :plant(:meadow, :violets)],
      ),
    ],
    fingerprint: 552698503,
  },
]

// Plans some chores of your own, for the keepers to work round.
fn meddle_with(edit life: Life) {
  age = life.age()
  if age % 3 == 0 {
    _ = life.add_chore(:plant(Bed.all[age % 5], Plant.all[age % 4]))
  }

  if age % 7 == 0 { _ = life.add_chore(:build(Crossing.all[age % 4])) }
}

fn digs_up_autumn(life: Life, chores: [Chore]) -> Bool {
  life.outlook().meals.autumn is not none and life.outlook(ideas: chores).meals.autumn is none
}

test "with no lines, keepers live three centuries as they were recorded, and those lives open" {
  set_time_limit(120s)
  recording = recordings[each(0..recordings.size)]
  var life = Life("Tansy", recording.seed)
  while not life.is_complete() {
    if recording.is_meddled_with { meddle_with(edit life) }
    if recording.given_years.first_where(it => it.0 == life.date()) is some((date, chores)) {
      // A year is given only if it now follows the diary, or if its keeper used to dig up a meal.
      expect date is 1968 | 2001 | 2023 or digs_up_autumn(life, chores)
      life = helpers.with_old_plan(life, chores)
      life.live_year()
    } else {
      live_by_habit(edit life)
    }
  }

  expect fingerprint(life) == recording.fingerprint
  expect json.try_decode<Life>(json.encode(life)) == life
}

test "habits leave alone whatever has a line, even one that's skipped, cut off or not due" (
  age: Age,
  seed: u16,
  lines: List<Line>,
  cancelled: List<Chore>,
) {
  var life = Life("Tansy", seed)
  for _ in 0..age { life.live_year() }
  for line in lines { life.write_line(line) }
  for chore in cancelled { life.skip_line_for(chore) }
  instructed = life.instructed()
  live_by_habit(edit life)
  year = life.years[age]
  expect year.instructed == instructed and year.chores[..instructed.size] == instructed
  for chore in year.chores[instructed.size..] {
    match chore {
      :plant(bed, _) => expect Plant.all.all(plant => not lines.has(:keep_planted(bed, plant)))
      :build(crossing) => expect not lines.has(:keep_standing(crossing))
      :move_to(_) => expect not lines.has(:sleep_soundly)
    }
  }
}

test "a bed that a keeper's own crossing opens up waits a year for its line" {
  var life = Life("Tansy", 1)
  life.write_line(:keep_planted(:rockery, :violets))
  while not life.inherited_garden().crossings.has(:ramp) { live_by_habit(edit life) }
  expect life.years.all(year => year.instructed.is_empty())
  expect life.instructed() == [:plant(:rockery, :violets)]
}

// Leaves her to her keeper, as the page does, until time stops.
fn leave(edit life: Life) {
  (keeper, left_in) = (life.keeper(), life.date())
  while life.is_kept_by(keeper) and not would_fetch(life, left_in) { live_by_habit(edit life) }
}

test "Dolly fetches you in any life's weather, unless there's clover" (seed: Int) {
  var life = helpers.untended_until(1963, seed: seed)
  life.set_fetching(true)
  leave(edit life)
  expect life.date() == 1964 and life.chores().is_empty()
  expect hungry_seasons(life) == [:spring, :autumn]
  var with_clover = copy life
  leave(edit life)
  expect life.date() == 1965
  expect with_clover.add_chore(:plant(:doorstep, :clover))
  leave(edit with_clover)
  expect with_clover.date() == 1975
}

fn by_habit_until(date: Int, seed: Int) -> Life {
  var life = Life("Tansy", seed)
  while life.date() < date { live_by_habit(edit life) }
  life
}

fn eaten(year: Year) -> List<Text> {
  Season.all.map(season => year.meals.during(season)?.plant.name else "lawn")
}

test "in 1928 Edith passes over the violets that would take autumn's dandelions" {
  var life = by_habit_until(1928, 1)
  life.set_fetching(each(true, false))
  expect not would_fetch(life, 1927)
  live_by_habit(edit life)
  expect life.years[1].chores == [:move_to(:cellar), :plant(:rockery, :sedum)]
  expect eaten(life.years[1]) == ["dandelions", "strawberries", "dandelions"]
}

test "in 2005 Ife feeds the hungry summer, and leaves autumn its dandelions" {
  var life = by_habit_until(2005, 11)
  cards = life.outlook().meals
  expect cards.summer is none and cards.autumn is some(meal) and meal.bed == :doorstep
  live_by_habit(edit life)
  year = life.years[78]
  expect year.chores.size == 2 and year.chores.has(:plant(:sundial, :strawberries))
  expect year.chores.has(:plant(:rockery, :violets)) and not eaten(year).has("lawn")
  expect year.meals.autumn == cards.autumn and eaten(year)[2] == "dandelions"
}

test "whatever you've planned or written, a keeper leaves her every meal that the cards show" (
  seed: u16,
  wishes: List<Chore>,
  lines: List<Line>,
) {
  set_time_limit(120s)
  var life = helpers.instructed(Life("Tansy", seed), lines)
  for age in 0..13 {
    if wishes.get(age) is some(chore) { _ = life.add_chore(chore) }
    (cards, named) = (life.outlook().meals, hungry_seasons(life))
    live_by_habit(edit life)
    for season in Season.all.filter(it => cards.during(it) is not none) {
      expect life.years[age].meals.during(season) is not none and not named.has(season)
    }
  }
}
