// The years that follow the diary, in any life's weather.
import json
import ../helpers { instructed, untended_until, with_old_plan }
import ./habits { live_by_habit }
import ./life { Life }
import ./orders { orders_for }

const ramp = Chore.build(:ramp)
const clover = Chore.plant(:doorstep, :clover)
const mallow = Chore.plant(:sundial, :mallow)
const sedum = Chore.plant(:pondside, :sedum)

test "case 1: Dolly has one afternoon on tour, and two again the next year" (seed: Int) {
  var life = untended_until(1968, seed: seed)
  expect life.afternoons_left() == 1
  expect life.add_chore(clover) and life.afternoons_left() == 0
  expect not life.add_chore(mallow) and not life.add_chore(:move_to(:shed))
  life.live_year()
  expect life.afternoons_left() == 2
}

test "case 2: that's too little for a ramp" (seed: Int) {
  var life = untended_until(1968, seed: seed)
  expect not life.add_chore(ramp) and life.chores().is_empty()
}

test "case 3: the lines that don't fit on tour wait their turn" (seed: Int) {
  var life = instructed(untended_until(1968, seed: seed), [
    :keep_standing(:ramp), :keep_planted(:doorstep, :clover), :keep_planted(:sundial, :mallow),
  ])
  expect orders_for(life).verdicts == [:no_time, :planned, :no_time]
  for _ in 1968..=1970 { life.live_year() }
  expect life.years[41..].map(year => year.chores) == [[clover], [ramp], [mallow]]
}

test "case 4: Gareth has time for a footbridge and a bed in 2001 alone" (seed: Int) {
  var life = instructed(untended_until(2000, seed: seed), [
    :keep_standing(:footbridge), :keep_planted(:pondside, :sedum),
  ])
  expect life.chores().is_empty()
  life.live_year()
  expect life.chores() == [:build(:footbridge), sedum] and life.afternoons_left() == 0
  life.live_year()
  expect life.years[74].chores == [:build(:footbridge), sedum] and life.afternoons() == 1
  expect json.try_decode<Life>(json.encode(life)) == life
}

test "case 6: Wren's one afternoon goes to the list, and leaves none for her habits" (seed: Int) {
  var life = instructed(untended_until(2023, seed: seed), [
    :keep_planted(:doorstep, :clover), :keep_planted(:sundial, :mallow),
  ])
  for _ in 2023..=2024 { live_by_habit(edit life) }
  expect life.years[96].chores == [clover] and life.years[96].instructed == [clover]
  expect life.years[97].instructed == [mallow]
}

test "a plan that was saved with the usual afternoons is lived whole, and nobody adds to it" (
  seed: Int,
) {
  for (date, plan) in [(1968, [clover, sedum]), (2023, [ramp, clover])] {
    listed = instructed(untended_until(date, seed: seed), [:keep_planted(:sundial, :mallow)])
    var life = with_old_plan(listed, plan)
    expect life.afternoons_left() == 0 and orders_for(life).verdicts == [:no_time]
    expect not life.add_chore(mallow) and not life.add_chore(:plant(:doorstep, :violets))
    live_by_habit(edit life)
    expect life.years.last()?.chores == plan
    expect json.try_decode<Life>(json.encode(life)) == life
  }
}

test "what's cancelled from such a plan can't be put back" {
  var life = with_old_plan(untended_until(2023), [clover, mallow, sedum])
  for chore in [sedum, mallow] {
    life.drop_chore(chore)
    expect life.afternoons_left() == 0 and not life.add_chore(chore)
  }

  life.drop_chore(clover)
  expect life.afternoons_left() == 1 and life.add_chore(sedum)
}

test "a plan or a ring with more than any version has allowed isn't read" {
  (date, most) = each((1968, 2), (2000, 1), (2001, 3), (2002, 1), (2023, 3))
  chores = [clover, mallow, sedum, Chore.move_to(:shed)]
  var life = with_old_plan(untended_until(date), chores[..most])
  (full, overfull) = (json.encode(life.plan), json.encode(List.filled_by(most + 1, i => chores[i])))
  expect json.try_decode<Life>(json.encode(life).replace(full, overfull)) is none
  life.live_year()
  expect json.try_decode<Life>(json.encode(life)) == life
  expect json.try_decode<Life>(json.encode(life).replace(full, overfull)) is none
}
