import test_tabs { css }
import ../helpers { open_with, untended_until }

with test_tabs

test "in each season, the tortoise is drawn at the bed that she chose" {
  var life = untended_until(1927)
  expect life.add_chore(:build(:ramp)) and life.add_chore(:plant(:rockery, :sedum))
  tab = open_with(life)
  expect tab.count(css(".crossing")) == 1 and tab.count(css(".crossing.ramp")) == 1
  expect tab.attribute(css(".walker"), "transform") == "translate(168.00,128.00) scale(0.9 0.9)"
  tab.click(css(".season.autumn"))
  expect tab.attribute(css(".walker"), "transform") == "translate(412.00,92.00) scale(0.9 0.9)"
  tab.click(css(".season.winter"))
  expect tab.count(css(".walker")) == 0 and tab.count(css(".snore")) == 1
}

test "the longest tag stays inside the garden, and the page fits its window" {
  var life = untended_until(1927)
  expect life.add_chore(:plant(:meadow, :strawberries))
  for _ in 0..3 { life.live_year() }
  tab = open_with(life)
  tab.resize(each(360, 1100), 700)
  (tag, garden) = (tab.bounding_box(css(".meadow .tag")), tab.bounding_box(css(".garden")))
  expect tag.x + tag.width < garden.x + garden.width
  expect not tab.overflows_horizontally(css("html"))
}
