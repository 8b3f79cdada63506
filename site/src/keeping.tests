// Tabs that are stale, or that act at the same time.
import test_tabs { css, open_tab, wait }
import ./helpers { kept, open_with, plan, save_of, untended_until }
import ./rules/habits { live_by_habit }

with test_tabs

test "a tab that has missed her hatching doesn't hatch another over her" {
  tab = open_tab("/")
  tab.store(:unsent, "tortoise", save_of(untended_until(1930)), is_heard: false)
  tab.click("Hatch the egg")
  expect kept(tab) == untended_until(1930) and tab.is_visible("Live 1930")
}

test "a tab that has missed some years neither loses them nor adds one" {
  tab = open_with(untended_until(1928))
  tab.store(:unsent, "tortoise", save_of(untended_until(1931)), is_heard: false)
  tab.click(each("Live 1928", "Build a ramp"))
  wait(10s)
  expect kept(tab).years == untended_until(1931).years and tab.is_visible("Live 1931")
}

test "two tabs that both leave her to a keeper live just the years that one would" {
  var alone = untended_until(1935)
  (first, second) = (open_with(alone), open_tab("/"))
  first.click("Leave it to Edith till 1939")
  second.click("Leave it to Edith till 1939")
  wait(10s)
  for _ in 1935..=1939 { live_by_habit(edit alone) }

  expect kept(first) == alone
}

test "a goodbye to one tortoise doesn't erase another that has hatched since" {
  tab = open_with(untended_until(1930))
  tab.click("Start over")
  var pebble = Life("Pebble", 2)
  pebble.live_year()
  tab.store(:unsent, "tortoise", save_of(pebble), is_heard: each(true, false))
  expect tab.is_visible("Part with Tansy?")
  tab.click("Say goodbye")
  expect kept(tab) == pebble
}

test "a keeper who was left with one tortoise doesn't go on with another that has hatched since" {
  tab = open_with(untended_until(1927))
  tab.click("Leave it to Edith till 1939")
  wait(1s)
  pebble = Life("Pebble", 2)
  tab.store(:unsent, "tortoise", save_of(pebble), is_heard: each(true, false))
  wait(10s)
  expect kept(tab) == pebble and tab.is_visible("Leave it to Edith till 1939")
}

test "a tab that still shows the last tortoise doesn't live or plan the new one's year" {
  tab = open_with(untended_until(1927))
  pebble = Life("Pebble", 2)
  tab.store(:unsent, "tortoise", save_of(pebble), is_heard: false)
  tab.click(each("Live 1927", "Build a ramp"))
  wait(10s)
  expect kept(tab) == pebble and tab.has_text(css(".caption"), "Pebble")
}

test "a crop that's chosen for a year that has gone doesn't replace this year's" {
  tab = open_with(untended_until(1928))
  var later = untended_until(1931)
  expect later.add_chore(:plant(:sundial, :sedum))
  tab.store(:unsent, "tortoise", save_of(later), is_heard: false)
  tab.click("Sundial bed")
  tab.click("Mallow")
  expect kept(tab) == later and plan(tab) == ["Sedum by the sundial"]
}
