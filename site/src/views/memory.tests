import test_tabs { css, open_tab }
import ../helpers { live_a_year }

with test_tabs

test "the diary gives her name just as it was typed, even if it looks like markup" {
  tab = open_tab("/")
  tab.type("Her name", "<b>NAME</b>")
  for label in ["Hatch the egg", "Go into the garden"] { tab.click(label) }
  live_a_year(tab, 1927)
  expect tab.texts(css(".memory blockquote"))[0].ends_with("I shall call her <b>NAME</b>.”")
  expect tab.count(css(".memory blockquote *")) == 0
}
