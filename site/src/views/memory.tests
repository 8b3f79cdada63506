import test_tabs { css, open_tab }
import ../helpers { live_a_year, open_with, untended_until }

with test_tabs

test "the diary gives her name just as it was typed, even if it looks like markup" {
  tab = open_tab("/")
  tab.type("Her name", "<b>NAME</b>")
  for label in ["Hatch the egg", "Go into the garden"] { tab.click(label) }
  live_a_year(tab, 1927)
  expect tab.texts(css(".memory blockquote"))[0].ends_with("I shall call her <b>NAME</b>.”")
  expect tab.count(css(".memory blockquote *")) == 0
}

test "a memory has each season's own weather and meal" {
  var life = untended_until(1976)
  expect life.add_chore(:plant(:doorstep, :violets))
  expect life.add_chore(:plant(:sundial, :strawberries))
  autumn = life.weather().autumn
  life.live_year()
  expect autumn != :dry
  expect open_with(life).texts(css(".memory li"))[..3] == [
    "dry spring: Violets by the doorstep",
    "dry summer: Strawberries by the sundial",
    "{autumn.name} autumn: Only lawn grass",
  ]
}

test "a ring brings back its own keeper's portrait, its own summer and its own winter" {
  tab = open_with(untended_until(1942))
  tab.hover(css(".plate:nth-child(3) [data-ring='14']"))
  expect tab.texts(css(".memory h3")) == ["1940 · Wilf Harker, evacuee"]
  expect tab.texts(css(".memory li"))[3] == "hard winter: Slept badly in the leaf pile"

  // That's the color of Wilf's jersey, and then of Edith's dress.
  expect tab.count(css(".snapshot.sky-wet [fill='hsl(8 42% 42%)']")) == 1
  tab.hover(css(".plate:nth-child(3) [data-ring='13']"))
  expect tab.count(css(".snapshot.sky-fair [fill='hsl(275 42% 42%)']")) == 1
}
