// The years that follow the diary, in any life's weather.
import json
import ../helpers { instructed, untended_until, with_old_plan }
import ./habits { hungry_seasons, live_by_habit, would_fetch }
import ./life { Life }
import ./orders { orders_for }
import ./weather { Season, Weather, weather_in }

const ramp = Chore.build(:ramp)
const clover = Chore.plant(:doorstep, :clover)
const mallow = Chore.plant(:sundial, :mallow)
const sedum = Chore.plant(:pondside, :sedum)

test "Dolly has one afternoon on tour, and two again the next year" (seed: Int) {
  var life = untended_until(1968, seed: seed)
  expect life.afternoons_left() == 1
  expect life.add_chore(clover) and life.afternoons_left() == 0
  expect not life.add_chore(mallow) and not life.add_chore(:move_to(:shed))
  life.live_year()
  expect life.afternoons_left() == 2
}

test "Dolly's afternoon on tour is too little for a ramp" (seed: Int) {
  var life = untended_until(1968, seed: seed)
  expect not life.add_chore(ramp) and life.chores().is_empty()
}

test "the lines that don't fit on tour wait their turn" (seed: Int) {
  var life = instructed(untended_until(1968, seed: seed), [
    :keep_standing(:ramp), :keep_planted(:doorstep, :clover), :keep_planted(:sundial, :mallow),
  ])
  expect orders_for(life).verdicts == [:no_time, :planned, :no_time]
  for _ in 1968..=1970 { life.live_year() }
  expect life.years[41..].map(year => year.chores) == [[clover], [ramp], [mallow]]
}

test "Gareth has time for a footbridge and a bed in 2001 alone" (seed: Int) {
  var life = instructed(untended_until(2000, seed: seed), [
    :keep_standing(:footbridge), :keep_planted(:pondside, :sedum),
  ])
  expect life.chores().is_empty()
  life.live_year()
  expect life.chores() == [:build(:footbridge), sedum] and life.afternoons_left() == 0
  life.live_year()
  expect life.years[74].chores == [:build(:footbridge), sedum] and life.afternoons() == 1
  expect json.try_decode<Life>(json.encode(life)) == life
}

test "Gareth feeds her all through 2001, in every weather that it can have" {
  set_time_limit(120s)
  var seeds = Map<Weather, Int>()
  for seed in 0..20_000 { seeds[weather_in(2001, seed)] = seed }
  expect seeds.size == 4 * 4 * 4 * 3
  for _, seed in seeds {
    var life = untended_until(2001, seed: seed)
    for _ in 2001..=2002 { live_by_habit(edit life) }
    year = life.years[74]
    expect not year.chores.is_empty() and year.instructed.is_empty()
    expect Season.all.all(season => year.meals.during(season) is not none)
    expect life.years[75].chores.is_empty()
  }
}

test "Gareth remembers the garden in 1996, 2000 and 2001" (seed: Int) {
  var life = untended_until(1994, seed: seed)
  while life.is_kept_by(:gareth) { live_by_habit(edit life) }
  tended = life.years.filter(year => not year.chores.is_empty())
  expect tended.map(year => year.date) == [1996, 2000, 2001]
}

test "being fetched goes by the year's own afternoons and habits" (seed: Int) {
  var redundant = untended_until(2001, seed: seed)
  redundant.set_fetching(true)
  expect not would_fetch(redundant, 2000)

  // The line takes Wren's only afternoon, so she has none in which to see to the other seasons.
  var with_baby =
    instructed(untended_until(2023, seed: seed), [:keep_planted(:sundial, :strawberries)])
  with_baby.set_fetching(true)
  expect would_fetch(with_baby, 2022) and hungry_seasons(with_baby) == [:spring, :autumn]
}

test "Wren's one afternoon goes to the list, and leaves none for her habits" (seed: Int) {
  var life = instructed(untended_until(2023, seed: seed), [
    :keep_planted(:doorstep, :clover), :keep_planted(:sundial, :mallow),
  ])
  for _ in 2023..=2024 { live_by_habit(edit life) }
  expect life.years[96].chores == [clover] and life.years[96].instructed == [clover]
  expect life.years[97].instructed == [mallow]
}

test "a plan that was saved with the usual afternoons is lived whole, and nobody adds to it" (
  seed: Int,
) {
  for (date, plan) in [(1968, [clover, sedum]), (2023, [ramp, clover])] {
    listed = instructed(untended_until(date, seed: seed), [:keep_planted(:sundial, :mallow)])
    var life = with_old_plan(listed, plan)
    expect life.afternoons_left() == 0 and orders_for(life).verdicts == [:no_time]
    expect not life.add_chore(mallow) and not life.add_chore(:plant(:doorstep, :violets))
    live_by_habit(edit life)
    expect life.years.last()?.chores == plan
    expect json.try_decode<Life>(json.encode(life)) == life
  }
}

test "what's cancelled from such a plan can't be put back" {
  var life = with_old_plan(untended_until(2023), [clover, mallow, sedum])
  for chore in [sedum, mallow] {
    life.drop_chore(chore)
    expect life.afternoons_left() == 0 and not life.add_chore(chore)
  }

  life.drop_chore(clover)
  expect life.afternoons_left() == 1 and life.add_chore(sedum)
}

test "a plan or a ring with more than any version has allowed isn't read" {
  (date, most) = each((1968, 2), (2000, 1), (2001, 3), (2002, 1), (2023, 3))
  chores = [clover, mallow, sedum, Chore.move_to(:shed)]
  var life = with_old_plan(untended_until(date), chores[..most])
  (full, overfull) = (json.encode(life.plan), json.encode(List.filled_by(most + 1, i => chores[i])))
  expect json.try_decode<Life>(json.encode(life).replace(full, overfull)) is none
  life.live_year()
  expect json.try_decode<Life>(json.encode(life)) == life
  expect json.try_decode<Life>(json.encode(life).replace(full, overfull)) is none
}
