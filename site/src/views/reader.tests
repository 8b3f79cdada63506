import test_tabs { css, open_tab }

with test_tabs

test "touching a ring brings back its year and its keeper, and marks it on every plate" {
  tab = open_tab("/")
  tab.click(css(`.plate:nth-child(3) [data-ring="14"]`))
  expect tab.texts(css(".memory h3")) == ["1940 · Wilf Harker, evacuee"]
  expect tab.has_text(css(".memory"), "There is a stone in this garden that WALKS.")
  expect tab.count(css(".marked")) == 35
}

test "a ring that's only pointed at gives way to the one that was touched" {
  tab = open_tab("/")
  tab.click("From the side")
  tab.click(css(`.stage .peak:last-child [data-ring="37"]`))
  tab.hover(css(`.stage .peak:last-child [data-ring="0"]`))
  expect tab.texts(css(".memory h3")) == ["The egg"]
  tab.hover(css("h1"))
  expect tab.texts(css(".memory h3")) == ["1963 · Dolly Quinn, singer"]
}

test "the keys and the buttons step through the rings, and stop at the newest" {
  tab = open_tab("/")
  tab.click("Later ring")
  expect tab.attribute("Ring", "aria-valuetext") == "2026, Wren Harker"
  for _ in 0..9 { tab.press_in("Ring", "left") }
  tab.click("Earlier ring")
  expect tab.texts(css(".memory h3")) == ["2016 · Ife Okafor, midwife"]
}

test "a drag along the strip follows the pointer, until it's let go" {
  tab = open_tab("/")
  tab.resize(1360, 820)
  tab.point_at(css(".bands span:nth-child(11)"), 2, 10)
  tab.pointer_down()
  expect tab.attribute("Ring", "aria-valuetext") == "1936, Edith Marlowe"
  tab.point_at(css(".bands span:nth-child(61)"), 2, 10)
  tab.pointer_up()
  tab.point_at(css(".bands span:nth-child(90)"), 2, 10)
  expect tab.attribute("Ring", "aria-valuetext") == "1986, Nirmala Shah"
}
