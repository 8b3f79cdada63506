import test_tabs { css, wait }
import ./helpers { open_with, untended_until }
import ./rules/life { Life }

with test_tabs

test "a year goes as the almanac said, and is still there after a reload" {
  tab = open_with(untended_until(1927))
  expect tab.texts(css(".season small"))[..2] == ["She can walk 28 yards", "She can walk 32 yards"]
  expect tab.texts(css(".gauge")) == ["5/10", "2/10", "3/10", "100%"]
  expect tab.texts(css(".promise")) == ["A narrow band of 0.22 mm, lying flat"]
  tab.click("Live 1927")
  wait(10s)
  tab.reload()
  expect tab.is_visible("Year 2 of 100") and tab.count(css(".plate .ring")) == 35 * 2
  expect tab.texts(css(".deeds"))
    == ["Edith left the garden to itself. A narrow band of 0.22 mm, lying flat."]
  expect tab.texts(css(".memory li"))[2..]
    == ["fair autumn: Dandelions by the doorstep", "mild winter: Slept soundly in the leaf pile"]
}

test "no run of random clicks breaks the page" {
  set_time_limit(300s)
  open_with(untended_until(each(1927, 1945, 2026))).run_random_steps(80)
}

test "every dialog opens at its heading, on a phone that's held either way" {
  set_time_limit(120s)
  tab = open_with(untended_until(1939))
  (width, height) = each((360, 560), (640, 300))
  tab.resize(width, height)
  for way_in in [
    ["Help"],
    ["Instructions"],
    ["Sundial bed"],
    ["Shelter"],
    ["Start over"],
    ["Live 1939", "Skip ahead"],
  ] {
    for label in way_in { tab.click(label) }
    expect tab.bounding_box(css("dialog h2")).y > tab.bounding_box(css("dialog")).y
    tab.press("escape")
  }
}

test "the widest name that can be typed fits a phone, wherever it's shown" {
  set_time_limit(120s)
  date = each(1927, 1939, 2026)
  var life = Life("W".repeat(20), 1)
  while life.date() < date { life.live_year() }
  tab = open_with(life)
  tab.resize(360, 640)
  expect not tab.overflows_horizontally(css("html"))
  for way_in in ["Meadow bed", "Start over"] {
    tab.click(way_in)
    expect not tab.overflows_horizontally(css("dialog"))
    tab.press("escape")
  }

  // That leads to an ordinary year, to Wilf's note and to the ending.
  tab.click("Live {date}")
  tab.click("Skip ahead")
  expect not tab.overflows_horizontally(css("html, dialog"))
}
