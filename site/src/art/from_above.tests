// These measure the page's own markup, so they don't depend on how the view came by it.
import test_tabs { BrowserTab, css, open_tab }
import ../helpers { fed_until, open_with, untended_until }
import ../rules/plants { Plant }
import ../shapes/measuring { inset, points_in, read_point, rounding, seams_of }
import ../shapes/points { Point }

with test_tabs

fn drawn_ring(tab: BrowserTab, plate: Int, ring: Int) -> List<Point> {
  path = tab.attribute(css(".plate:nth-child({plate + 1}) [data-ring='{ring}']"), "d")
  points_in(path else panic("a ring has a path"))
}

// The edge of each plate, where the page has put it.
fn drawn_plates(tab: BrowserTab, age: Int) -> List<List<Point>> {
  List.filled_by(35, plate => {
    transform = tab.attribute(css(".plate:nth-child({plate + 1})"), "transform") else ""
    offset = transform.strip_prefix("translate(")?.strip_suffix(")") else panic("it's only moved")
    heart = read_point(offset, ' ')
    drawn_ring(tab, plate, age).map(corner => corner.plus(heart))
  })
}

test "from above, plates keep the seams that they hatched with, and none overlaps another" {
  set_time_limit(120s)
  hatched = seams_of(drawn_plates(open_with(untended_until(1927)), 0), rounding)
  expect hatched.size == 80

  (date, diet) = each((1940, Plant.strawberries), (2027, Plant.violets))
  plates = drawn_plates(open_with(fed_until(date, diet)), date - 1927)
  expect seams_of(plates, rounding) == hatched
  for plate in plates {
    for other in plates { expect plate.all(corner => inset(corner, other) < rounding) }
  }
}

test "every year shows as a band all round every plate, even a year of lawn grass" {
  set_time_limit(120s)

  // The dandelions fed her for the first seven of these twelve years.
  tab = open_with(untended_until(1939))
  for plate in 0..35 {
    rings = List.filled_by(13, ring => drawn_ring(tab, plate, ring))
    for ring in 1..=12 {
      for corner in rings[ring - 1] { expect inset(corner, rings[ring]) > 0.0 }
    }
  }

  // The newest is painted first, or it would hide the rest.
  for ring in 0..=12 {
    expect tab.count(css(".plate > [data-ring='{ring}']:nth-child({13 - ring})")) == 35
  }
}

test "the mark on a plate lies between a band's own edge and the one before" {
  tab = open_with(untended_until(1931))
  tab.click("Earlier ring")
  edges = [2, 3].filter_map(it => tab.attribute(css(".plate:first-child [data-ring='{it}']"), "d"))
  expect tab.attribute(css(".plate:first-child .marked"), "d") == edges.join("")
}

test "a ring is drawn just the same, sixty years on" {
  ring = css(".plate:nth-child({each(1, 7, 20)}) [data-ring='5']")
  young = open_with(untended_until(1932))
  as_grown = (young.attribute(ring, "d"), young.attribute(ring, "fill"))
  young.close()
  aged = open_with(untended_until(1992))
  expect as_grown.0 is not none
    and (aged.attribute(ring, "d"), aged.attribute(ring, "fill")) == as_grown
}

test "a century-old shell has a hundred bands on each plate, round the one it hatched with" {
  tab = open_tab("/")
  expect tab.count(css(".plate")) == 35 and tab.count(css(".plate .ring")) == 35 * 101
}
