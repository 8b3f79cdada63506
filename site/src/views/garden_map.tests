import test_tabs { BoundingBox, BrowserTab, css, wait }
import ../helpers { open_with, untended_until }
import ../rules/habits { live_by_habit }
import ../rules/paths { Crossing, Place }
import ../rules/shelters { Shelter }
import ../shapes/map { site_of, spot_of }
import ../shapes/measuring { points_in, read_point }
import ../shapes/points { Point }

with test_tabs

test "in each season, the tortoise is drawn at the bed that she chose" {
  var life = untended_until(1927)
  expect life.add_chore(:build(:ramp)) and life.add_chore(:plant(:rockery, :sedum))
  tab = open_with(life)
  expect tab.count(css(".crossing")) == 1 and tab.count(css(".crossing.ramp")) == 1
  expect tab.attribute(css(".walker"), "transform") == "translate(168.00,128.00) scale(0.9 0.9)"
  tab.click(css(".season.autumn"))
  expect tab.attribute(css(".walker"), "transform") == "translate(412.00,92.00) scale(0.9 0.9)"
  tab.click(css(".season.winter"))
  expect tab.count(css(".walker")) == 0 and tab.count(css(".snore")) == 1
}

test "the longest tag stays inside the garden, and the page fits its window" {
  var life = untended_until(1927)
  expect life.add_chore(:plant(:meadow, :strawberries))
  for _ in 0..3 { life.live_year() }
  tab = open_with(life)
  tab.resize(each(360, 1100), 700)
  (tag, garden) = (tab.bounding_box(css(".meadow .tag")), tab.bounding_box(css(".garden")))
  expect tag.x + tag.width < garden.x + garden.width
  expect not tab.overflows_horizontally(css("html"))
}

test "with only the footbridge standing, she takes the long way round to the meadow" {
  // That spring was dry, so she could walk 48 yards.
  var life = untended_until(1976)
  expect life.add_chore(:build(:footbridge)) and life.add_chore(:plant(:meadow, :violets))
  tab = open_with(life)
  trail = points_in(tab.attribute(css(".trail"), "d") else panic("she has a trail"))
  expect trail.first() == spot_of(:home) and trail.last() == spot_of(:meadow)
  expect Crossing.all.filter(crossing => trail.has(site_of(crossing))) == [:footbridge]

  // She keeps to it as the year plays out, from one end to the other.
  tab.click("Live 1976")
  steps = List.filled_by(12, _ => {
    wait(100ms)
    here = where_she_is(tab)
    trail.find_where(point => point.distance(here) < 10.0) else panic("she's off the trail")
  })

  expect steps == steps.sorted() and steps[0] < 10 and steps[11] > trail.size - 3
}

fn where_she_is(tab: BrowserTab) -> Point {
  transform = tab.attribute(css(".walker"), "transform") else ""
  read_point(transform.cut(')').0.replace("translate(", ""), ',')
}

// A big tortoise, with all four crossings standing and the longest name on every bed.
fn crowded_garden() -> Life {
  // This life has no flood after 2017.
  var life = Life("Tansy", 6)
  while life.date() < 2017 { live_by_habit(edit life) }
  for crossing in [Crossing.tunnel, :ramp, :footbridge, :plank] {
    expect life.add_chore(:build(crossing))
    life.live_year()
  }

  for beds in Bed.all.chunks(3) {
    for bed in beds { expect life.add_chore(:plant(bed, :strawberries)) }
    life.live_year()
  }

  life
}

test "on a phone, no tag covers a crossing, another tag, or any spot where she stops" {
  set_time_limit(120s)

  // Half of the beds are in their final year in 2024, and half in 2025.
  (date, shelter, width) =
    each((2024, Shelter.cellar, 360), (2025, Shelter.leaves, 360), (2024, Shelter.shed, 430))
  var life = crowded_garden()
  while life.date() < date { life.live_year() }
  expect life.add_chore(:move_to(shelter))
  tab = open_with(life)
  tab.resize(width, 740)
  tab.click(css(".season.summer"))
  (garden, her) = (tab.bounding_box(css(".garden")), tab.bounding_box(css(".walker")))
  (tags, crossings) = (tab.bounding_boxes(css(".tag")), tab.bounding_boxes(css(".crossing")))
  expect tags.size == 11 and crossings.size == 4
  (here, scale) = (where_she_is(tab), garden.width / 800.0)
  stops = Place.all.map(place => BoundingBox {
    ..her,
    x: her.x + (spot_of(place).x - here.x) * scale,
    y: her.y + (spot_of(place).y - here.y) * scale,
  })

  for i, tag in tags {
    expect (crossings + stops + tags[..i]).filter(other => other.overlaps(tag)) == []
    expect garden.x <= tag.x and tag.x + tag.width <= garden.x + garden.width and garden.y <= tag.y
  }

  for worth in tab.bounding_boxes(css(".tag b")) {
    expect not crossings.any(crossing => crossing.overlaps(worth))
  }

  // Between stops, she passes in front of them.
  expect tab.count(css(".marker ~ svg .walker")) == 1 and tab.count(css(".foreground ~ *")) == 0
}
