import test_tabs { css, open_tab, wait }
import ../helpers { open_with, untended_until }

with test_tabs

test "a new keeper finds a note from the last, which stays until it's been read" {
  tab = open_with(untended_until(1939))
  tab.click("Live 1939")
  wait(10s)
  tab.reload()
  expect tab.texts(css("dialog h2, dialog cite")) == ["Wilf Harker, evacuee", "Edith Marlowe"]
  tab.click("Go into the garden")
  tab.reload()
  expect tab.count(css("dialog")) == 0 and tab.is_visible("Live 1940")
  expect tab.texts(css(".memory h3")) == ["1939 · Edith Marlowe, schoolmistress"]
}

test "the advice can be read again" {
  tab = open_with(untended_until(1930))
  tab.click("Help")
  expect tab.is_visible("Be steady.")
  expect tab.is_visible("Leave instructions") and tab.is_visible("Ask to be fetched,")
  tab.press("escape")
  expect not tab.is_visible("Be steady.")
}

test "on a small phone, the first note opens at the keeper's name" {
  tab = open_tab("/")
  tab.resize(360, 560)
  tab.click("Hatch the egg")
  expect tab.bounding_box(css("dialog h2")).y > tab.bounding_box(css("dialog")).y
}
