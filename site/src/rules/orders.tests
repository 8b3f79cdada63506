// Going down the list, in any life's weather. views/instructions.tests has the same on the page.
import ../helpers { instructed, ramp_violets_mallow, untended_until, wilfs_lines }
import ./habits { live_by_habit }

const ramp = Chore.build(:ramp)
const violets = Chore.plant(:rockery, :violets)
const mallow = Chore.plant(:sundial, :mallow)
const clover = Chore.plant(:doorstep, :clover)

fn first_year(seed: Int) -> Life { instructed(Life("Tansy", seed), ramp_violets_mallow) }

// Lives through this date, and lists the years that have had any chores.
fn chores_through(take life: Life, date: Int) -> List<(Int, List<Chore>)> {
  while life.date() <= date { life.live_year() }
  life.years.filter(year => not year.chores.is_empty()).map(year => (year.date, year.chores))
}

test "each line is acted on just when it's due" (seed: Int) {
  life = first_year(seed)
  expect life.instructed() == [ramp, violets] and life.afternoons_left() == 0
  expect orders_for(life).verdicts == [:planned, :planned, :no_time]
  expect life.outlook().meals.goodness(:spring) == 8
  expect chores_through(life, 1935)
    == [(1927, [ramp, violets]), (1928, [mallow]), (1931, [violets]), (1935, [violets, mallow])]
}

test "your own crop is left to die back" (seed: Int) {
  var life = first_year(seed)
  sedum = Chore.plant(:sundial, :sedum)
  expect life.add_chore(clover) and life.chores() == [clover, ramp]
  expect life.add_chore(sedum) and life.chores() == [clover, sedum] and life.afternoons_left() == 1
  expect orders_for(life).verdicts == [:no_time, :cut_off, :yours]
  expect chores_through(life, 1931)
    == [(1927, [clover, sedum]), (1928, [ramp, violets]), (1931, [mallow])]
}

test "a line that's skipped, or moved above its crossing, waits a year" (seed: Int) {
  var skipped = first_year(seed), moved = first_year(seed)
  skipped.skip_line_for(ramp)
  expect chores_through(skipped, 1928) == [(1927, [mallow]), (1928, [ramp, violets])]
  moved.move_line(moved.lines[1], moved.lines[0])
  expect chores_through(moved, 1928) == [(1927, [ramp, mallow]), (1928, [violets])]
}

test "a skip stays with a line that's moved, and goes when the line is written again" {
  var life = first_year(1)
  life.skip_line_for(ramp)
  life.move_line(:keep_standing(:ramp), none)
  expect life.instructed() == [mallow]
  life.write_line(:keep_standing(:ramp))
  expect life.instructed() == [mallow, ramp]
}

test "Wilf's one afternoon goes to the first line that fits in it" (seed: Int) {
  life = instructed(untended_until(1940, seed: seed), wilfs_lines)
  expect life.chores() == [:move_to(:cellar)]
  expect orders_for(life).verdicts == [:no_time, :cut_off, :planned, :no_time]
}

test "a crossing is rebuilt after a flood, at this keeper's cost" (seed: Int) {
  var life = instructed(untended_until(1960, seed: seed), [:keep_standing(:footbridge)])
  expect life.afternoons_left() == 1
  life.live_year()
  expect life.chores() == [:build(:footbridge)]
  life.strike_line(:keep_standing(:footbridge))
  expect life.chores().is_empty() and life.years[33].instructed == [:build(:footbridge)]
}

test "Dolly plants her strawberries away from a bed that has a line" (seed: Int) {
  var life = instructed(untended_until(1963, seed: seed), [:keep_planted(:doorstep, :clover)])
  for _ in 1963..=1974 { live_by_habit(edit life) }
  expect life.years[36].chores == [clover, :plant(:sundial, :strawberries)]
  expect life.years[36].instructed == [clover]
  for year in life.years[37..] {
    expect not year.chores.any(chore => chore is :plant(:doorstep, _))
  }

  expect life.keeper() == :nirmala and life.instructed() == [clover]
}
