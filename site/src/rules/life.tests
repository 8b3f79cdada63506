test "a first year on the doorstep's dandelions" {
  var life = Life("Tansy", 1)
  life.live_year()
  year = life.years[0]
  expect (year.date, year.keeper) == (1927, Keeper.edith)
  expect Season.all.map(season => year.meals.goodness(season)) == [5, 2, 3]
  expect year.band == Growth { front: 22, flank: 10, back: 14 } and year.steepness == 0
}

test "the wrong shelter costs half of the year's food" {
  var life = Life("Tansy", 1)
  expect life.add_chore(:move_to(:cellar))
  expect life.outlook().band == Growth { front: 12, flank: 6, back: 8 }
}

test "one rich season between two bare ones makes a steep band" {
  var life = Life("Tansy", 1)
  expect life.add_chore(:plant(:doorstep, :strawberries))
  meals = life.outlook().meals
  expect life.outlook().steepness == 4
  expect steepness_of(meals, meals) == 4
  expect steepness_of(meals, Meals {}) == 7
}

test "a famine is steep in the year that it starts, and so is the year that ends it" {
  var life = Life("Tansy", 1)
  for _ in 0..12 {
    if life.date() == 1937 { expect life.add_chore(:plant(:doorstep, :clover)) }
    life.live_year()
  }

  // The dandelions' last year is 1933.
  since_1933 = life.years[6..]
  expect since_1933.map(year => Season.all.map(season => year.meals.goodness(season)))
    == [[5, 0, 3], [0, 0, 0], [0, 0, 0], [0, 0, 0], [3, 1, 1], [3, 3, 3]]
  expect since_1933[1..].map(year => year.steepness) == [1, 0, 0, 1, 0]
}

test "a keeper has only so many afternoons, but can always change their mind" {
  var life = Life("Tansy", 1)
  expect life.add_chore(:build(:ramp)) and life.add_chore(:plant(:rockery, :sedum))
  expect not life.add_chore(:plant(:sundial, :mallow))
  expect life.add_chore(:plant(:rockery, :mallow)) and life.add_chore(:build(:ramp))
  expect life.plan == [:plant(:rockery, :mallow), :build(:ramp)]
  life.drop_chore(:build(:ramp))
  expect life.afternoons_left() == 2
}

test "a tortoise that's left alone still has a hundred bands, and no more" {
  var life = Life("Tansy", 1)
  for _ in 0..105 { life.live_year() }
  expect life.years.size == 100 and life.years[99].date == 2026
  expect life.years[99].band == Growth { front: 2, flank: 2, back: 2 }
  expect not life.add_chore(:build(:ramp))
}

test "a life reads back as it was saved" (seed: Int, plans: List<List<Chore>>, lines: List<Line>) {
  var life = Life("Tansy", seed)
  for line in lines { life.write_line(line) }
  for plan in plans {
    life.live_year()
    for chore in plan { _ = life.add_chore(chore) }
  }

  expect json.try_decode<Life>(json.encode(life)) == life
}

// The first release wrote this.
const first_save = `{"name":"Tansy","seed":1,"years":[{"date":1927,"keeper":"edith",`
  + `"chores":[{"plant":["sundial","strawberries"]},{"build":"ramp"}],`
  + `"weather":{"spring":"fair","summer":"fair","autumn":"fair","winter":"mild"},"meals":{`
  + `"spring":{"bed":"doorstep","plant":"dandelions","goodness":5,"yards":8},`
  + `"summer":{"bed":"sundial","plant":"strawberries","goodness":7,"yards":14},`
  + `"autumn":{"bed":"doorstep","plant":"dandelions","goodness":3,"yards":8}},`
  + `"shelter":"leaves","band":{"front":22,"flank":30,"back":14},"steepness":1}],`
  + `"plan":[{"build":"ramp"},{"move_to":"shed"}]}`

test "an old save is still read, even with the widest and steepest band that can grow" {
  expect json.encode(json.decode<Life>(first_save))
    == first_save.replace(`"shed"}]}`, `"shed"}],"lines":[],"skipped":[],"wants_fetching":false}`)
  widest = first_save.replace(
    `22,"flank":30,"back":14},"steepness":1`,
    `42,"flank":42,"back":42},"steepness":17`,
  )
  expect json.decode<Life>(widest).years[0].steepness == 17
}

test "a save that no keeper could have made isn't read" {
  (sound, forged) = each(
    (`"edith"`, `"wilf"`),
    (`{"move_to":"shed"}`, `{"build":"plank"}`),
    (`{"plant":["sundial","strawberries"]}`, `{"build":"plank"}`),
    (`"plan":[{"build":"ramp"}`, `"plan":[{"move_to":"shed"}`),
    (`"plan":[{"build":"ramp"}`, `"plan":[{"move_to":"cellar"}`),
    (`{"build":"ramp"}],`, `{"plant":["sundial","sedum"]}],`),
    (`"plan":`, `"lines":["sleep_soundly","sleep_soundly"],"plan":`),
    (`"steepness":1`, `"steepness":1,"instructed":[{"build":"plank"}]`),
    (`"front":22`, `"front":0`),
    (`"front":22`, `"front":43`),
    (`"flank":30`, `"flank":43`),
    (`"back":14`, `"back":43`),
    (`"steepness":1`, `"steepness":-1`),
    (`"steepness":1`, `"steepness":18`),
  )
  expect json.try_decode<Life>(first_save.replace(sound, forged)) is none
}

test "a save with a plan for after the century isn't read" {
  var life = Life("Tansy", 1)
  for _ in 0..100 { life.live_year() }
  saved = json.encode(life)
  expect json.try_decode<Life>(saved) == life
  expect json.try_decode<Life>(saved.replace(`"plan":[]`, `"plan":[{"build":"ramp"}]`)) is none
}

test "a line that has been struck out or replaced can't be moved, and nothing moves above it" {
  var life = Life("Tansy", 1)
  life.write_line(:keep_planted(:rockery, :sedum))
  life.write_line(:sleep_soundly)
  written = copy life.lines
  life.move_line(:keep_planted(:rockery, :violets), none)
  life.move_line(:sleep_soundly, Line.keep_planted(:rockery, :violets))
  life.move_line(:sleep_soundly, Line.sleep_soundly)
  life.strike_line(:keep_planted(:rockery, :violets))
  expect life.lines == written
}
