import json
import test_tabs { css, open_tab, wait }
import ../helpers { open_with, untended_until }

with test_tabs

test "a new keeper finds a note from the last, which stays until it's been read" {
  tab = open_with(untended_until(1939))
  tab.click("Live 1939")
  wait(10s)
  tab.reload()
  expect tab.texts(css("dialog h2, dialog cite")) == ["Wilf Harker, evacuee", "Edith Marlowe"]
  tab.click("Go into the garden")
  tab.reload()
  expect tab.count(css("dialog")) == 0 and tab.is_visible("Live 1940")
  expect tab.texts(css(".memory h3")) == ["1939 · Edith Marlowe, schoolmistress"]
}

test "an introduction names the year that follows the diary, if the keeper has one" {
  set_time_limit(120s)
  (date, words) = each(
    (1927, "Edith can spare 3 afternoons a year. Left to herself, she does"),
    (1940, "Wilf can spare 1 afternoon a year. That's too little"),
    (1946, "Arthur can spare 2 afternoons a year. He can build"),
    (1963, "Dolly can spare 2 afternoons a year, but only 1 in 1968. Left to herself"),
    (1975, "Nirmala can spare 3 afternoons a year. Left to herself"),
    (1994, "Gareth can spare 1 afternoon a year, but 3 in 2001. Left to himself"),
    (2003, "Ife can spare 2 afternoons a year. She's always"),
    (2017, "Wren can spare 3 afternoons a year, but only 1 in 2023. She's been"),
  )
  tab = open_tab("/")
  tab.store(:unsent, "tortoise", json.fill(`{"life": ?}`, untended_until(date)), is_heard: false)
  tab.reload()
  expect tab.has_text(css("dialog p"), words)
}

test "the advice can be read again" {
  tab = open_with(untended_until(1930))
  tab.click("Help")
  expect tab.is_visible("Be steady.")
  expect tab.is_visible("Leave instructions") and tab.is_visible("Ask to be fetched,")
  tab.press("escape")
  expect not tab.is_visible("Be steady.")
}

test "on a small phone, the first note opens at the keeper's name" {
  tab = open_tab("/")
  tab.resize(360, 560)
  tab.click("Hatch the egg")
  expect tab.bounding_box(css("dialog h2")).y > tab.bounding_box(css("dialog")).y
}
