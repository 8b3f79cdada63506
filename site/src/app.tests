import test_tabs { css, open_tab, wait }
import ./helpers { open_with, untended_until }
import ./rules/life { Life }

with test_tabs

test "a century-old shell has a hundred bands on each plate, round the one it hatched with" {
  tab = open_tab("/")
  expect tab.count(css(".plate")) == 35 and tab.count(css(".plate .ring")) == 35 * 101
}

test "an egg needs a name, and hatches with no bands" {
  tab = open_tab("/")
  tab.type("Her name", "  ")
  expect tab.is_disabled("Hatch the egg")
  tab.type("Her name", " Pebble ")
  tab.click("Hatch the egg")
  tab.click("Go into the garden")
  expect tab.texts(css(".caption"))
    == ["Pebble, with 0 rings: 1.9 cm long, well balanced and smooth"]
  expect tab.count(css(".plate .ring")) == 35
}

test "a year goes as the almanac said, and is still there after a reload" {
  tab = open_with(untended_until(1927))
  expect tab.texts(css(".season small"))[..2] == ["She can walk 28 yards", "She can walk 32 yards"]
  expect tab.texts(css(".gauge")) == ["5/10", "2/10", "3/10", "100%"]
  expect tab.texts(css(".promise")) == ["A narrow band of 0.22 mm, lying flat"]
  tab.click("Live 1927")
  wait(10s)
  tab.reload()
  expect tab.is_visible("Year 2 of 100") and tab.count(css(".plate .ring")) == 35 * 2
  expect tab.texts(css(".deeds"))
    == ["Edith left the garden to itself. A narrow band of 0.22 mm, lying flat."]
  expect tab.texts(css(".memory li"))[2..]
    == ["fair autumn: Dandelions by the doorstep", "mild winter: Slept soundly in the leaf pile"]
}

test "a ring is drawn just the same, sixty years on" {
  ring = css(".plate:nth-child({each(1, 7, 20)}) [data-ring='5']")
  young = open_with(untended_until(1932))
  as_grown = (young.attribute(ring, "d"), young.attribute(ring, "fill"))
  young.close()
  aged = open_with(untended_until(1992))
  expect as_grown.0 is not none
    and (aged.attribute(ring, "d"), aged.attribute(ring, "fill")) == as_grown
}

test "a save whose years are out of order is reported, and a new egg can still hatch" {
  tab = open_with(untended_until(1930))
  saved = tab.stored(:unsent, "tortoise") else panic("it was just saved")
  tab.store(:unsent, "tortoise", saved.replace("1928", "1931"))
  tab.reload()
  expect tab.is_visible("The tortoise that was saved in this browser can't be read.")
  tab.click("Hatch the egg")
  expect tab.is_visible("Go into the garden")
}

test "no run of random clicks breaks the page" {
  set_time_limit(300s)
  open_with(untended_until(each(1927, 1945, 2026))).run_random_steps(80)
}

test "every dialog opens at its heading, on a phone that's held either way" {
  set_time_limit(120s)
  tab = open_with(untended_until(1939))
  (width, height) = each((360, 560), (640, 300))
  tab.resize(width, height)
  for way_in in [
    ["Help"],
    ["Instructions"],
    ["Sundial bed"],
    ["Shelter"],
    ["Start over"],
    ["Live 1939", "Skip ahead"],
  ] {
    for label in way_in { tab.click(label) }
    expect tab.bounding_box(css("dialog h2")).y > tab.bounding_box(css("dialog")).y
    tab.press("escape")
  }
}

test "the widest name that can be typed fits a phone, wherever it's shown" {
  set_time_limit(120s)
  date = each(1927, 1939, 2026)
  var life = Life("W".repeat(20), 1)
  while life.date() < date { life.live_year() }
  tab = open_with(life)
  tab.resize(360, 640)
  expect not tab.overflows_horizontally(css("html"))
  for way_in in ["Meadow bed", "Start over"] {
    tab.click(way_in)
    expect not tab.overflows_horizontally(css("dialog"))
    tab.press("escape")
  }

  // That leads to an ordinary year, to Wilf's note and to the ending.
  tab.click("Live {date}")
  tab.click("Skip ahead")
  expect not tab.overflows_horizontally(css("html, dialog"))
}
