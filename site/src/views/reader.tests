import test_tabs { css, open_tab }
import ../helpers { open_with, untended_until }
import ../rules/shelters { shelter_for }

with test_tabs

test "touching a ring brings back its year and its keeper, and marks it on every plate" {
  tab = open_tab("/")
  tab.click(css(`.plate:nth-child(3) [data-ring="14"]`))
  expect tab.texts(css(".memory h3")) == ["1940 · Wilf Harker, evacuee"]
  expect tab.has_text(css(".memory"), "There is a stone in this garden that WALKS.")
  expect tab.count(css(".marked")) == 35
}

test "a ring that's only pointed at gives way to the one that was touched" {
  tab = open_tab("/")
  tab.click("From the side")
  tab.click(css(`.stage .peak:last-child [data-ring="37"]`))
  tab.hover(css(`.stage .peak:last-child [data-ring="0"]`))
  expect tab.texts(css(".memory h3")) == ["The egg"]
  tab.hover(css("h1"))
  expect tab.texts(css(".memory h3")) == ["1963 · Dolly Quinn, singer"]
}

test "coloring by keeper changes color just where the keeper changed" {
  tab = open_with(untended_until(1942))
  tab.click("Colour by keeper")
  fills =
    [13, 14].map(ring => tab.attribute(css(".plate:first-child [data-ring='{ring}']"), "fill"))
  expect fills == ["hsl(275 42% 35%)", "hsl(8 42% 35%)"]
}

test "a ring has the same color and the same mark from above, from the side and on the strip" {
  tab = open_with(untended_until(1938))
  fills = List.filled_by(12, ring => {
    tab.attribute(css(".plate:first-child [data-ring='{ring}']"), "fill") else panic("it's painted")
  })

  tab.click("From the side")
  for ring, fill in fills {
    expect tab.count(css(".stage [data-ring='{ring}'][fill='{fill}']")) == 26
  }

  // The browser gives a style's color as rgb, so this compares which rings match, as 8 and 10 do.
  on_strip = List.filled_by(12, ring => {
    style = tab.attribute(css(".bands span:nth-child({ring + 1})"), "style") else ""
    Text(style.cut_text("background-color").1 else panic("it's painted"))
  })

  expect fills[8] == fills[10]
    and on_strip.map(it => on_strip.find(it)) == fills.map(it => fills.find(it))

  tab.click("Earlier ring")
  expect tab.count(css(".lit")) == 26 and tab.count(css(".lit[data-ring='10']")) == 26
  expect tab.count(css(".bands .current")) == 1 and tab.count(css(".current:nth-child(11)")) == 1
}

test "a new year turns the page from an old ring to its own" {
  tab = open_with(untended_until(1930))
  tab.click("Earlier ring")
  tab.click("Live 1930")
  tab.click("Skip ahead")
  expect tab.attribute("Ring", "aria-valuetext") == "1930, Edith Marlowe"
}

test "lean years, and only those, are drawn with pale lines, and so are the seams beside them" {
  var life = untended_until(1937)
  expect life.add_chore(:plant(:doorstep, :violets)) and life.add_chore(:plant(:sundial, :mallow))
  expect life.add_chore(:move_to(shelter_for(life.weather().winter)))
  life.live_year()
  tab = open_with(life)

  // Ring 0 is the hatchling's, and ring 11 the only fat year's.
  expect tab.count(css(".plate .lean")) == 35 * 10 and tab.count(css(".bands .lean")) == 10
  expect tab.count(css(".lean[data-ring='0'], .lean[data-ring='11']")) == 0
  tab.click("From the side")
  expect tab.count(css(".stage .lean")) == 26 * 10
  tab.close()
  expect open_with(untended_until(1937)).count(css(".lean:first-child ~ .seam")) == 35
}
