// These aim at spots on the shell, and work out from its markup which band was painted there.
import test_tabs { BrowserTab, css, wait }
import ../helpers { open_with, untended_until }
import ../shapes/measuring { encloses, points_in, read_point }
import ../shapes/points { Point }

with test_tabs

// Where a point inside this element is, once its `scale(…)` and `translate(…)` have moved it.
fn moved(tab: BrowserTab, element: Str, point: Point) -> Point {
  transform = tab.attribute(css(element), "transform") else return point
  shift = transform.cut_text("translate(").1 else panic("it's moved")
  scale = transform.strip_prefix("scale(")?.cut(')').0.to_float() else 1.0
  point.plus(read_point(shift.cut(')').0, ' ')).times(scale)
}

// The lowest place at which an outline crosses this upright line.
fn foot_of(corners: [Point], x: F64) -> F64 {
  var lowest = -F64.infinity()
  for i, a in corners {
    b = corners[(i + 1) % corners.size]
    if (a.x > x) != (b.x > x) { lowest = max(lowest, a.toward(b, (x - a.x) / (b.x - a.x)).y) }
  }

  lowest
}

test "a spot brings back the band that's painted there, however thin, on any kind of plate" {
  set_time_limit(300s)

  // The dandelions fed her for the first seven of these twelve years.
  tab = open_with(untended_until(1939))
  tab.resize(2400, 1800)
  (aspect, shell, plate) = each(
    ("From above", ".tortoise > g", ".plate:nth-child(3)"),
    ("From above", ".tortoise > g", ".plate:nth-child(6)"),
    ("From above", ".tortoise > g", ".plate:nth-child(24)"),
    ("From the side", ".tortoise > g:has(.peak)", ".stage .peak:last-child"),
    ("From the side", ".tortoise > g:has(.peak)", ".stage .peak:nth-child(22)"),
  )
  tab.click(aspect)
  rings = List.filled_by(13, ring => {
    points_in(tab.attribute(css("{plate} [data-ring='{ring}']"), "d") else panic("it's drawn"))
  })

  // The spots are halfway across each band, straight down from the plate's heart.
  x = rings[0].sum(corner => corner.x) / F64(rings[0].size)
  aims = List.filled_by(12, i => {
    spot = Point(x, (foot_of(rings[i], x) + foot_of(rings[i + 1], x)) / 2.0)
    expect rings.find_where(ring => encloses(ring, spot)) == i + 1
    moved(tab, shell, moved(tab, plate, spot))
  })

  // Each double click zooms in, until a hairline is a few pixels wide.
  for _ in 0..3 {
    tab.point_at(css(".tortoise"), aims[6].x, aims[6].y)
    tab.double_click(css(".tortoise"))
  }

  for i, aim in aims {
    tab.point_at(css(".tortoise"), aim.x, aim.y)
    expect tab.attribute("Ring", "aria-valuetext") == "{1927 + i}, Edith Marlowe"
  }
}

test "a finger just inside a band's edge finds that band, and not the ones painted under it" {
  tab = open_with(untended_until(1931))
  tab.resize(1600, 1100)
  for ring in 1..=4 {
    band = css(".plate:nth-child(3) [data-ring='{ring}']")
    tab.finger_down(band, 1, tab.bounding_box(band).height / 2)
    tab.finger_up()
    expect tab.attribute("Ring", "aria-valuetext") == "{1926 + ring}, Edith Marlowe"
    wait(1s)
  }
}

test "the middle of Wilf's first hairline brings back Wilf, and not the year inside it" {
  tab = open_with(untended_until(1942))
  tab.resize(1600, 1100)
  for _ in 0..3 { tab.click("Zoom in") }
  edges = [13, 14].map(it => tab.bounding_box(css(".plate:nth-child(3) [data-ring='{it}']")))
  stage = tab.bounding_box(css(".stage"))
  middle = (edges[0].x + edges[0].width + edges[1].x + edges[1].width) / 2.0
  tab.finger_down(css(".stage"), middle - stage.x, stage.height / 2.0)
  tab.finger_up()
  expect tab.texts(css(".memory h3")) == ["1940 · Wilf Harker, evacuee"]
}
