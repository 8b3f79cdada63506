import test_tabs { BrowserTab, css, wait }
import ../helpers { open_with, untended_until }
import ../rules/paths { Crossing }
import ../shapes/map { site_of, spot_of }
import ../shapes/measuring { points_in, read_point }
import ../shapes/points { Point }

with test_tabs

test "in each season, the tortoise is drawn at the bed that she chose" {
  var life = untended_until(1927)
  expect life.add_chore(:build(:ramp)) and life.add_chore(:plant(:rockery, :sedum))
  tab = open_with(life)
  expect tab.count(css(".crossing")) == 1 and tab.count(css(".crossing.ramp")) == 1
  expect tab.attribute(css(".walker"), "transform") == "translate(168.00,128.00) scale(0.9 0.9)"
  tab.click(css(".season.autumn"))
  expect tab.attribute(css(".walker"), "transform") == "translate(412.00,92.00) scale(0.9 0.9)"
  tab.click(css(".season.winter"))
  expect tab.count(css(".walker")) == 0 and tab.count(css(".snore")) == 1
}

test "the longest tag stays inside the garden, and the page fits its window" {
  var life = untended_until(1927)
  expect life.add_chore(:plant(:meadow, :strawberries))
  for _ in 0..3 { life.live_year() }
  tab = open_with(life)
  tab.resize(each(360, 1100), 700)
  (tag, garden) = (tab.bounding_box(css(".meadow .tag")), tab.bounding_box(css(".garden")))
  expect tag.x + tag.width < garden.x + garden.width
  expect not tab.overflows_horizontally(css("html"))
}

test "with only the footbridge standing, she takes the long way round to the meadow" {
  // That spring was dry, so she could walk 48 yards.
  var life = untended_until(1976)
  expect life.add_chore(:build(:footbridge)) and life.add_chore(:plant(:meadow, :violets))
  tab = open_with(life)
  trail = points_in(tab.attribute(css(".trail"), "d") else panic("she has a trail"))
  expect trail.first() == spot_of(:home) and trail.last() == spot_of(:meadow)
  expect Crossing.all.filter(crossing => trail.has(site_of(crossing))) == [:footbridge]

  // She keeps to it as the year plays out, from one end to the other.
  tab.click("Live 1976")
  steps = List.filled_by(12, _ => {
    wait(100ms)
    here = where_she_is(tab)
    trail.find_where(point => point.distance(here) < 10.0) else panic("she's off the trail")
  })

  expect steps == steps.sorted() and steps[0] < 10 and steps[11] > trail.size - 3
}

fn where_she_is(tab: BrowserTab) -> Point {
  transform = tab.attribute(css(".walker"), "transform") else ""
  read_point(transform.cut(')').0.replace("translate(", ""), ',')
}
