import test_tabs { BrowserTab, css, open_tab }
import ../helpers { fed_until, open_with, untended_until }
import ../rules/habits { live_by_habit }
import ../rules/keepers { Keeper }

with test_tabs

const slider = "Ring"

fn year_shown(tab: BrowserTab) -> Text { tab.texts(css(".memory h3"))[0][..4] }

fn page_top(tab: BrowserTab) -> F64 { tab.bounding_box(css(".book")).y }

// How far along the strip the middle of this year's band is drawn.
fn spot_of(tab: BrowserTab, date: Int) -> F64 {
  band = tab.bounding_box(css(".bands span:nth-child({date - 1925})"))
  band.x + band.width / 2.0 - tab.bounding_box(slider).x
}

// The window is short, so that the page can scroll either way from the strip.
fn on_a_phone(date: Int) -> BrowserTab {
  tab = open_with(fed_until(date, :clover))
  tab.resize(390, 400)
  for label in ["Earlier ring", "Later ring"] { tab.click(label) }
  tab
}

test "a swipe up from the strip only scrolls, and a tap or a drag along it chooses" {
  set_time_limit(180s)
  tab = on_a_phone(2017)
  (middle, was_at) = (spot_of(tab, 1968), page_top(tab))
  tab.finger_down(slider, middle, 15)
  expect year_shown(tab) == "2016"
  tab.finger_move(slider, middle, -60)
  expect year_shown(tab) == "2016"
  tab.finger_up()
  expect year_shown(tab) == "2016" and page_top(tab) < was_at
  tab.finger_down(slider, middle, 15)
  tab.finger_up()
  expect year_shown(tab) == "1968"
  tab.finger_down(slider, middle, 15)
  for date in [1990, 1969, 1940] {
    tab.finger_move(slider, spot_of(tab, date), 15)
    expect year_shown(tab) == "{date}"
  }

  tab.finger_up()
  expect year_shown(tab) == "1940"
}

// Each is the points that a finger passes through, measured from where it came down. A thumb may
// roll sideways before it sets off, or curve away afterward. The strip begins at the foot of the
// window, and how far a swipe scrolls varies, so two go up first to leave room for those that go
// down.
const swipes: List<List<(F64, F64)>> = [
  [(25.0, -70.0)],
  [(0.0, -70.0)],
  [(0.0, 70.0)],
  [(-25.0, -70.0)],
  [(60.0, 70.0)],
  [(12.0, 0.0), (12.0, -70.0)],
  [(-7.0, 2.0), (0.0, 70.0)],
  [(0.0, -40.0), (90.0, -45.0)],
]

test "no swipe that scrolls changes the chosen ring at any moment, wherever it starts" {
  set_time_limit(300s)
  tab = on_a_phone(1947)
  (aspect, start) = each(
    ("From above", slider),
    ("From above", "Earlier ring"),
    ("From above", css(".stage")),
    ("From the side", css(".stage")),
    ("Daybook", css(".stage")),
  )
  tab.click(aspect)
  tab.click("Earlier ring")
  var scrolls = 0
  for swipe in swipes {
    // The mouse waits in the margin, where no ring can scroll under it and be pointed at.
    tab.point_at(
      css(".reader"),
      2,
      tab.bounding_box(css(".caption")).y - tab.bounding_box(css(".reader")).y,
    )
    box = tab.bounding_box(start)
    (x, y) = (box.width / 2.0, box.height - 20.0)
    tab.finger_down(start, x, y)
    was_at = page_top(tab)
    expect year_shown(tab) == "1945"
    for (across, down) in swipe {
      tab.finger_move(start, x + across, y + down - (page_top(tab) - was_at))
      expect year_shown(tab) == "1945"
    }

    tab.finger_up()
    expect year_shown(tab) == "1945"
    if page_top(tab) != was_at { scrolls += 1 }
  }

  expect start != slider or scrolls == swipes.size
}

test "a finger that slides a little and lifts chooses where it ends, and a mouse at once" {
  set_time_limit(120s)
  tab = on_a_phone(1947)
  tab.finger_down(slider, spot_of(tab, 1935), 15)
  tab.finger_move(slider, spot_of(tab, 1936), 15)
  tab.finger_up()
  expect year_shown(tab) == "1936" and spot_of(tab, 1936) - spot_of(tab, 1935) < 15.0
  tab.point_at(slider, spot_of(tab, 1930), 15)
  tab.pointer_down()
  expect year_shown(tab) == "1930"
}

test "the keys and the buttons step through the rings, and stop at the newest" {
  tab = open_tab("/")
  tab.click("Later ring")
  expect tab.attribute("Ring", "aria-valuetext") == "2026, Wren Harker"
  for _ in 0..9 { tab.press_in("Ring", "left") }
  tab.click("Earlier ring")
  expect tab.texts(css(".memory h3")) == ["2016 · Ife Okafor, midwife"]
}

test "a drag along the strip follows the pointer, until it's let go" {
  tab = open_tab("/")
  tab.resize(1360, 820)
  tab.point_at(css(".bands span:nth-child(11)"), 2, 10)
  tab.pointer_down()
  expect tab.attribute("Ring", "aria-valuetext") == "1936, Edith Marlowe"
  tab.point_at(css(".bands span:nth-child(61)"), 2, 10)
  tab.pointer_up()
  tab.point_at(css(".bands span:nth-child(90)"), 2, 10)
  expect tab.attribute("Ring", "aria-valuetext") == "1986, Nirmala Shah"
}

test "each keeper's name on the strip starts under their first band" {
  tab = open_tab("/")
  tab.resize(1360, 820)
  for i, first_ring in [1, 14, 20, 37, 49, 68, 77, 91] {
    band = tab.bounding_box(css(".bands span:nth-child({first_ring + 1})"))
    expect (tab.bounding_box(css(".reigns span:nth-of-type({i + 1})")).x - band.x).abs() <= 2
    expect (tab.bounding_box(css(".names span", text: Keeper.all[i].first_name)).x - band.x).abs()
      <= 2
  }
}

test "every keeper's whole name is on the strip, however little horn they left, even on a phone" {
  set_time_limit(120s)

  // Old Mab, a shell of hairlines, and one whose first keepers are dwarfed by the later ones.
  var late_bloomer = untended_until(1975)
  while late_bloomer.date() < 2018 { live_by_habit(edit late_bloomer) }
  tab = match each(0..3) {
    0 => open_tab("/")
    1 => open_with(untended_until(2018))
    else => open_with(late_bloomer)
  }

  for width in [360, 1360] {
    tab.resize(width, 820)
    expect tab.texts(css(".names span")).sorted()
      == ["Arthur", "Dolly", "Edith", "Gareth", "Ife", "Nirmala", "Wilf", "Wren"]
    expect not tab.overflows_horizontally(css(".names, .names span"))
  }
}
