import test_tabs { css, open_tab }

with test_tabs

test "an egg needs a name, and hatches with no bands" {
  tab = open_tab("/")
  tab.type("Her name", "  ")
  expect tab.is_disabled("Hatch the egg")
  tab.type("Her name", " Pebble ")
  tab.click("Hatch the egg")
  tab.click("Go into the garden")
  expect tab.texts(css(".caption"))
    == ["Pebble, with 0 rings: 1.9 cm long, well balanced and smooth"]
  expect tab.count(css(".plate .ring")) == 35
}
