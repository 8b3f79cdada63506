import test_tabs { BrowserTab, css, open_tab, wait }
import ../helpers { instructed, open_with, ramp_violets_mallow, save_of, untended_until, write }

with test_tabs

const ramp = "Keep the ramp standing"
const violets = "Keep violets in the rockery"
const mallow = "Keep mallow by the sundial"

fn lines(tab: BrowserTab) -> List<Text> { tab.texts(css(".line b")) }

fn open_list(life: Life) -> BrowserTab {
  tab = open_with(life)
  tab.click("Instructions")
  tab
}

test "a new egg has no lines, and those that are written go last and outlast a reload" {
  tab = open_tab("/")
  for label in ["Hatch the egg", "Go into the garden", "Instructions"] { tab.click(label) }
  expect tab.is_visible("Nothing is written yet.")
  for line in ramp_violets_mallow { write(tab, line) }
  write(tab, :sleep_soundly)
  tab.reload()
  tab.click("Instructions")
  expect lines(tab) == [ramp, violets, mallow, "See that she sleeps soundly"]
}

test "a line for the same thing takes the old one's place" {
  tab = open_list(instructed(untended_until(1927), ramp_violets_mallow))
  tab.type("Plant", "Sedum")
  tab.type("Bed", "in the rockery")
  expect tab.is_visible("This will take the place of “{violets}”.")
  tab.click("Write it down")
  write(tab, :keep_standing(:ramp))
  expect lines(tab) == [ramp, "Keep sedum in the rockery", mallow]
}

test "lines can be moved by the keys or by dragging, and struck out" {
  tab = open_list(instructed(untended_until(1927), ramp_violets_mallow))
  for key in ["space", "down", "down", "space"] { tab.press_in("Move {ramp}", key) }
  expect lines(tab) == [violets, mallow, ramp]
  tab.point_at("Move {ramp}", 5, 5)
  tab.pointer_down()
  for name in [mallow, violets] { tab.point_at("Move {name}", 5, 0) }
  wait(1s)
  tab.pointer_up()
  wait(1s)
  expect lines(tab) == [ramp, violets, mallow]
  tab.click("Strike out: {violets}")
  tab.reload()
  tab.click("Instructions")
  expect lines(tab) == [ramp, mallow]
}

test "two tabs that write at once keep each other's lines, and years that one of them has missed" {
  tab = open_list(untended_until(1927))
  elsewhere = instructed(untended_until(1930), [:keep_standing(:ramp)])
  tab.store(:unsent, "tortoise", save_of(elsewhere), is_heard: false)
  write(tab, :keep_planted(:sundial, :mallow))
  expect lines(tab) == [ramp, mallow] and tab.texts(css("hgroup h2")) == ["1930"]
}

test "a line that was meant for one tortoise isn't written for the next" {
  tab = open_list(untended_until(1927))
  tab.store(:unsent, "tortoise", save_of(Life("Pebble", 2)), is_heard: false)
  write(tab, :sleep_soundly)
  expect tab.has_text(css(".caption"), "Pebble") and lines(tab).is_empty()
}
