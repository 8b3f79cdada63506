import test_tabs { css, open_tab }
import ../helpers { open_with, untended_until }

with test_tabs

test "the daybook lists each year, sorts by width, and leads to a year's ring" {
  tab = open_with(untended_until(1935))
  tab.click("Daybook")
  expect tab.texts(css(".daybook td"))[..6]
    == ["1927", "Edith", "soundly", "10/30", "0.22 mm", "0, lying flat"]
  tab.click("Band")
  expect tab.texts(css(".daybook .row-link"))[0] == "1934"
  tab.click("1930")
  expect tab.has_text(css(".memory"), "She was in the watering can.")
}

test "a hatchling's daybook says why it's empty" {
  tab = open_with(untended_until(1927))
  tab.click("Daybook")
  expect tab.is_visible("Nothing is written yet. Live a year first.")
}

test "each row has its own year's keeper, sleep and slant, and the ring that's shown is marked" {
  var life = untended_until(1940)
  expect life.add_chore(:plant(:doorstep, :strawberries))
  life.live_year()
  tab = open_with(life)
  tab.resize(1360, 1400)
  tab.click("Daybook")

  // A meal of 7 after a bare year is a spread of 7 and a lurch of 3, of which 3 are forgiven.
  expect tab.texts(css(".daybook td"))[13 * 6..]
    == ["1940", "Wilf", "badly", "7/30", "0.10 mm", "7, steeply raised"]
  expect tab.texts(css(".daybook [aria-current]")) == ["1940"]
}

test "every column is in view and nothing in it is cut short, even on a phone" {
  set_time_limit(120s)
  tab = open_tab("/")
  tab.resize(each(360, 1000), 820)
  for label in ["Daybook", "Slant", "Slant"] { tab.click(label) }
  expect tab.texts(css(".daybook td"))[5] == "12, steeply raised"
  expect not tab.overflows_horizontally(css(".daybook, .daybook th, .daybook td"))
  (book, slant) =
    (tab.bounding_box(css(".daybook")), tab.bounding_box(css(".daybook th:last-child")))
  expect book.x <= tab.bounding_box(css(".daybook th:first-child")).x
  expect slant.x + slant.width <= book.x + book.width
}
