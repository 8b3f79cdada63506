import test_tabs { BrowserTab, css }
import ../helpers { fed_until, open_with }

with test_tabs

const slider = "Ring"

fn year_shown(tab: BrowserTab) -> Text { tab.texts(css(".memory h3"))[0][..4] }

fn page_top(tab: BrowserTab) -> F64 { tab.bounding_box(css(".book")).y }

// The year of the band that's drawn this far along the strip.
fn year_at(tab: BrowserTab, x: F64) -> Text {
  at = tab.bounding_box(slider).x + x
  ring = tab.bounding_boxes(css(".bands span")).find_last_where(band => band.x <= at)
  "{1926 + (ring else panic("it's on the strip"))}"
}

// The window is short, so that the page can scroll either way from the strip.
fn on_a_phone(date: Int) -> BrowserTab {
  tab = open_with(fed_until(date, :clover))
  tab.resize(390, 400)
  for label in ["Earlier ring", "Later ring"] { tab.click(label) }
  tab
}

test "case 8: a swipe up from the strip only scrolls, and a tap or a drag along it chooses" {
  set_time_limit(180s)
  tab = on_a_phone(2017)
  (middle, was_at) = (tab.bounding_box(slider).width / 2.0, page_top(tab))
  tab.finger_down(slider, middle, 15)
  expect year_shown(tab) == "2016"
  tab.finger_move(slider, middle, -60)
  expect year_shown(tab) == "2016"
  tab.finger_up()
  expect year_shown(tab) == "2016" and page_top(tab) < was_at
  tab.finger_down(slider, middle, 15)
  tab.finger_up()
  expect year_shown(tab) == year_at(tab, middle) and year_shown(tab) != "2016"
  tab.finger_down(slider, middle, 15)
  for x in [middle + 60.0, middle + 3.0, middle - 80.0] {
    tab.finger_move(slider, x, 15)
    expect year_shown(tab) == year_at(tab, x)
  }

  tab.finger_up()
  expect year_shown(tab) == year_at(tab, middle - 80.0)
}

// Each is the points that a finger passes through, measured from where it came down. A thumb may
// roll sideways before it sets off, or curve away afterward.
const swipes: List<List<(F64, F64)>> = [
  [(0.0, -70.0)],
  [(0.0, 70.0)],
  [(45.0, -70.0)],
  [(-60.0, 70.0)],
  [(12.0, 0.0), (12.0, -70.0)],
  [(-7.0, 2.0), (0.0, 70.0)],
  [(0.0, -40.0), (90.0, -45.0)],
]

test "no swipe that scrolls changes the chosen ring at any moment, wherever it starts" {
  set_time_limit(300s)
  tab = on_a_phone(1947)
  (aspect, start) = each(
    ("From above", slider),
    ("From above", "Earlier ring"),
    ("From above", css(".stage")),
    ("From the side", css(".stage")),
    ("Daybook", css(".stage")),
  )
  tab.click(aspect)
  tab.click("Earlier ring")
  var scrolls = 0
  for swipe in swipes {
    tab.hover(css(".caption"))
    box = tab.bounding_box(start)
    (x, y) = (box.width / 2.0, box.height - 20.0)
    tab.finger_down(start, x, y)
    was_at = page_top(tab)
    expect year_shown(tab) == "1945"
    for (across, down) in swipe {
      tab.finger_move(start, x + across, y + down - (page_top(tab) - was_at))
      expect year_shown(tab) == "1945"
    }

    tab.finger_up()
    expect year_shown(tab) == "1945"
    if page_top(tab) != was_at { scrolls += 1 }
  }

  expect start != slider or scrolls == swipes.size
}

test "a finger that slides a little and lifts chooses where it ends, and a mouse at once" {
  set_time_limit(120s)
  tab = on_a_phone(1947)
  tab.finger_down(slider, 100, 15)
  tab.finger_move(slider, 110, 15)
  tab.finger_up()
  expect year_shown(tab) == year_at(tab, 110.0) and year_shown(tab) != year_at(tab, 100.0)
  tab.point_at(slider, 60, 15)
  tab.pointer_down()
  expect year_shown(tab) == year_at(tab, 60.0)
}
