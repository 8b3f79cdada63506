import test_tabs { css, wait }
import ../helpers { open_with, untended_until }

with test_tabs

test "the hundredth ring ends the book, with what each keeper left" {
  tab = open_with(untended_until(2026))
  tab.click("Live 2026")
  wait(10s)
  expect tab.is_visible("Tansy is a hundred") and tab.count(css(".plate .ring")) == 35 * 101

  // Wilf's six bare years and Nirmala's nineteen each left 0.029 mm.
  legacies = tab.texts(css(".legacy"))
  expect legacies[0].ends_with("a taste for dandelions")
  expect legacies[1] == "0.2 mm of horn, and a lot of lawn" and legacies[4].starts_with("0.5 mm")

  // The first dandelions lasted seven years, and failed only in a dry summer.
  years = untended_until(2027).years
  meals = 21 - years[..7].count(year => year.weather.summer == :dry)
  mild = years.count(year => year.weather.winter == :mild)
  expect tab.has_text(
    css(".ending p"),
    "in {meals} seasons out of 300, and slept soundly through {mild} winters.",
  )
}
