import test_tabs { BrowserTab, css, open_tab, wait }
import ../helpers {
  deeds, instructed, live_a_year, open_with, plan, ramp_violets_mallow, save_of, untended_until,
  wilfs_lines, write,
}

with test_tabs

const ramp = "Keep the ramp standing"
const violets = "Keep violets in the rockery"
const mallow = "Keep mallow by the sundial"

fn lines(tab: BrowserTab) -> List<Text> { tab.texts(css(".line b")) }

fn open_list(life: Life) -> BrowserTab {
  tab = open_with(life)
  tab.click("Instructions")
  tab
}

test "a new egg has no lines, and those that are written go last and outlast a reload" {
  tab = open_tab("/")
  for label in ["Hatch the egg", "Go into the garden", "Instructions"] { tab.click(label) }
  expect tab.is_visible("Nothing is written yet.")
  for line in ramp_violets_mallow { write(tab, line) }
  write(tab, :sleep_soundly)
  tab.reload()
  tab.click("Instructions")
  expect lines(tab) == [ramp, violets, mallow, "See that she sleeps soundly"]
}

test "a line for the same thing takes the old one's place" {
  tab = open_list(instructed(untended_until(1927), ramp_violets_mallow))
  tab.type("Plant", "Sedum")
  tab.type("Bed", "in the rockery")
  expect tab.is_visible("This will take the place of “{violets}”.")
  tab.click("Write it down")
  write(tab, :keep_standing(:ramp))
  expect lines(tab) == [ramp, "Keep sedum in the rockery", mallow]
}

test "lines can be moved by the keys or by dragging, and struck out" {
  tab = open_list(instructed(untended_until(1927), ramp_violets_mallow))
  for key in ["space", "down", "down", "space"] { tab.press_in("Move {ramp}", key) }
  expect lines(tab) == [violets, mallow, ramp]
  tab.point_at("Move {ramp}", 5, 5)
  tab.pointer_down()
  for name in [mallow, violets] { tab.point_at("Move {name}", 5, 0) }
  wait(1s)
  tab.pointer_up()
  wait(1s)
  expect lines(tab) == [ramp, violets, mallow]
  tab.click("Strike out: {violets}")
  tab.reload()
  tab.click("Instructions")
  expect lines(tab) == [ramp, mallow]
}

test "two tabs that write at once keep each other's lines, and years that one of them has missed" {
  tab = open_list(untended_until(1927))
  elsewhere = instructed(untended_until(1930), [:keep_standing(:ramp)])
  tab.store(:unsent, "tortoise", save_of(elsewhere), is_heard: false)
  write(tab, :keep_planted(:sundial, :mallow))
  expect lines(tab) == [ramp, mallow] and tab.texts(css("hgroup h2")) == ["1930"]
}

test "a line that was meant for one tortoise isn't written for the next" {
  tab = open_list(untended_until(1927))
  tab.store(:unsent, "tortoise", save_of(Life("Pebble", 2)), is_heard: false)
  write(tab, :sleep_soundly)
  expect tab.has_text(css(".caption"), "Pebble") and lines(tab).is_empty()
}

const planned = "Planned for this year"
const no_time = "No time for it this year"
const cut_off = "The bed is cut off"
const yours = "You have a chore of your own for this"

fn verdicts(tab: BrowserTab) -> List<Text> {
  tab.click("Instructions")
  said = tab.texts(css(".verdict"))
  tab.click("Close")
  said
}

fn plant(tab: BrowserTab, bed: Str, crop: Str) {
  tab.click("{bed} bed")
  tab.click(crop)
}

test "the plan, the garden, the cards and the afternoons count the instructed chores" {
  tab = open_list(untended_until(1927))
  for line in ramp_violets_mallow { write(tab, line) }
  expect tab.texts(css(".verdict")) == [planned, planned, no_time]
  tab.click("Close")
  expect plan(tab) == ["New ramp instructed", "Violets in the rockery instructed"]
  expect tab.is_visible("0 afternoons to spare") and tab.count(css(".spent")) == 3
  expect tab.texts(css(".spring .outcome, .spring .gauge")) == ["Violets in the rockery", "8/10"]
  expect tab.count(css(".crossing.ramp")) == 1 and tab.texts(css(".bed.rockery b")) == ["8"]
  live_a_year(tab, 1927)
  expect deeds(tab)
    == "Edith built a ramp up the terrace wall (as instructed) and planted violets in the rockery (as instructed)"
  expect verdicts(tab) == ["Not due: it's still standing", "Not due: the bed isn't bare", planned]
}

test "your own chores come first, and may use every afternoon" {
  tab = open_with(instructed(untended_until(1927), ramp_violets_mallow))
  plant(tab, "Doorstep", "Clover")
  expect plan(tab) == ["Clover by the doorstep", "New ramp instructed"]
  plant(tab, "Sundial", "Sedum")
  expect plan(tab) == ["Clover by the doorstep", "Sedum by the sundial"]
  expect tab.is_visible("1 afternoon to spare") and verdicts(tab) == [no_time, cut_off, yours]
  tab.click("Cancel Sedum by the sundial")
  expect plan(tab) == ["Clover by the doorstep", "New ramp instructed"]
}

test "cancelling an instructed chore, in the plan or in the garden, skips it for a year" {
  tab = open_with(instructed(untended_until(1927), ramp_violets_mallow))
  expect tab.attribute("Build a ramp", "aria-pressed") == "true"
  tab.click(each("Cancel New ramp, instructed", "Build a ramp"))
  expect plan(tab) == ["Mallow by the sundial instructed"]
  tab.reload()
  expect plan(tab) == ["Mallow by the sundial instructed"]
  expect verdicts(tab) == ["Skipped for this year", cut_off, planned]
  live_a_year(tab, 1927)
  expect plan(tab) == ["New ramp instructed", "Violets in the rockery instructed"]
}

test "a bed that comes before its crossing waits a year" {
  tab = open_list(instructed(untended_until(1927), ramp_violets_mallow))
  for key in ["space", "up", "space"] { tab.press_in("Move {violets}", key) }
  expect tab.texts(css(".verdict")) == [cut_off, planned, planned]
  tab.click("Close")
  expect plan(tab) == ["New ramp instructed", "Mallow by the sundial instructed"]
  live_a_year(tab, 1927)
  expect plan(tab) == ["Violets in the rockery instructed"]
}

test "a line that doesn't fit is passed over, and a later one may still fit" {
  tab = open_with(instructed(untended_until(1940), wilfs_lines))
  expect plan(tab) == ["Winter in the apple cellar instructed"]
  expect tab.is_visible("Sleeps soundly in the apple cellar")
  expect verdicts(tab) == [no_time, cut_off, planned, no_time]
}

test "a ring tells what was instructed, even once the line is struck out" {
  tab = open_with(instructed(untended_until(1960), [:keep_standing(:footbridge)]))
  expect tab.is_visible("1 afternoon to spare")
  live_a_year(tab, 1960)
  expect plan(tab) == ["New footbridge instructed"]
  for label in ["Instructions", "Strike out: Keep the footbridge standing", "Close"] {
    tab.click(label)
  }

  tab.reload()
  expect plan(tab).is_empty()
  expect deeds(tab) == "Arthur built a footbridge over the stream (as instructed)"
}

test "a keeper who's left to it follows the list, and hands it on" {
  set_time_limit(120s)
  tab = open_with(instructed(untended_until(1963), [:keep_planted(:doorstep, :clover)]))
  tab.click("Leave it to Dolly till 1974")
  wait(500ms)
  expect deeds(tab)
    == "Dolly planted clover by the doorstep (as instructed) and planted strawberries by the sundial"
  wait(10s)
  tab.click("Go into the garden")
  expect tab.is_visible("Live 1975") and plan(tab) == ["Clover by the doorstep instructed"]
}

test "your own crossing, or a skip, stands in the way of that crossing's line and no other" {
  set_time_limit(120s)
  tab = open_with(instructed(untended_until(1950), [
    :keep_standing(:ramp), :keep_standing(:tunnel), :keep_standing(:plank),
  ]))
  expect plan(tab) == ["New ramp instructed", "New tunnel instructed"]
  expect verdicts(tab) == [planned, planned, no_time]
  tab.click("Build a plank")
  expect plan(tab) == ["New plank", "New ramp instructed"]
  expect verdicts(tab) == [planned, no_time, yours]
  tab.click("Cancel New ramp, instructed")
  expect plan(tab) == ["New plank", "New tunnel instructed"]
  expect verdicts(tab) == ["Skipped for this year", planned, yours]
}

test "a move of your own answers for her sleep, even when its line wasn't due" {
  tab = open_list(untended_until(1927))
  write(tab, :sleep_soundly)
  expect tab.texts(css(".verdict")) == ["Not due: her shelter suits this winter"]
  for label in ["Close", "Shelter", "The potting shed"] { tab.click(label) }
  expect verdicts(tab) == [yours] and plan(tab) == ["Winter in the potting shed"]
}

test "choosing the shelter that she's in keeps her there, whatever the list says" {
  tab = open_with(instructed(untended_until(1940), [:sleep_soundly]))
  if each(false, true) {
    for label in ["Shelter", "The potting shed"] { tab.click(label) }
    expect plan(tab) == ["Winter in the potting shed"]
  }

  for label in ["Shelter", "The leaf pile"] { tab.click(label) }
  expect plan(tab).is_empty() and tab.is_visible("Sleeps badly in the leaf pile")
}

test "the seed packets don't count on a crossing that planting would leave no time for" {
  for (date, words) in [(1927, "It's a walk of 24 yards."), (1963, "can't get here")] {
    tab = open_with(instructed(untended_until(date), [:keep_standing(:ramp)]))
    expect plan(tab) == ["New ramp instructed"]
    tab.click("Rockery bed")
    expect tab.has_text(css(".about"), words)
    tab.close()
  }
}

test "a chore that's cancelled in a year that has gone doesn't skip this year's" {
  tab = open_with(instructed(untended_until(1927), ramp_violets_mallow))
  later = instructed(untended_until(1930), ramp_violets_mallow)
  tab.store(:unsent, "tortoise", save_of(later), is_heard: false)
  tab.click("Cancel New ramp, instructed")
  expect tab.is_visible("Live 1930") and plan(tab)[0] == "New ramp instructed"
}

test "the button that stops a keeper stays put while instructed chores come and go" {
  set_time_limit(120s)
  tab = open_with(instructed(untended_until(1927), ramp_violets_mallow))
  tab.resize(360, 800)
  tab.click("Leave it to Edith till 1939")
  var sizes = List<Int>(), tops = List<F64>()
  for _ in 0..3 {
    sizes.push(plan(tab).size)
    tops.push(tab.bounding_box("Take over again").y - tab.bounding_box(css(".garden")).y)
    wait(460ms)
  }

  expect sizes == [2, 1, 0] and tops.all(top => top == tops[0])
}
