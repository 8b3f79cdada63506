import test_tabs { css, open_tab, wait }
import ../helpers { open_with, untended_until }
import ../rules/habits { live_by_habit }
import ../rules/keepers { Keeper }
import ../rules/shelters { shelter_for }

with test_tabs

test "touching a ring brings back its year and its keeper, and marks it on every plate" {
  tab = open_tab("/")
  tab.click(css(`.plate:nth-child(3) [data-ring="14"]`))
  expect tab.texts(css(".memory h3")) == ["1940 · Wilf Harker, evacuee"]
  expect tab.has_text(css(".memory"), "There is a stone in this garden that WALKS.")
  expect tab.count(css(".marked")) == 35
}

test "a ring that's only pointed at gives way to the one that was touched" {
  tab = open_tab("/")
  tab.click("From the side")
  tab.click(css(`.stage .peak:last-child [data-ring="37"]`))
  tab.hover(css(`.stage .peak:last-child [data-ring="0"]`))
  expect tab.texts(css(".memory h3")) == ["The egg"]
  tab.hover(css("h1"))
  expect tab.texts(css(".memory h3")) == ["1963 · Dolly Quinn, singer"]
}

test "the keys and the buttons step through the rings, and stop at the newest" {
  tab = open_tab("/")
  tab.click("Later ring")
  expect tab.attribute("Ring", "aria-valuetext") == "2026, Wren Harker"
  for _ in 0..9 { tab.press_in("Ring", "left") }
  tab.click("Earlier ring")
  expect tab.texts(css(".memory h3")) == ["2016 · Ife Okafor, midwife"]
}

test "a drag along the strip follows the pointer, until it's let go" {
  tab = open_tab("/")
  tab.resize(1360, 820)
  tab.point_at(css(".bands span:nth-child(11)"), 2, 10)
  tab.pointer_down()
  expect tab.attribute("Ring", "aria-valuetext") == "1936, Edith Marlowe"
  tab.point_at(css(".bands span:nth-child(61)"), 2, 10)
  tab.pointer_up()
  tab.point_at(css(".bands span:nth-child(90)"), 2, 10)
  expect tab.attribute("Ring", "aria-valuetext") == "1986, Nirmala Shah"
}

test "a finger just inside a band's edge finds that band, and not the ones painted under it" {
  tab = open_with(untended_until(1931))
  tab.resize(1600, 1100)
  for ring in 1..=4 {
    band = css(".plate:nth-child(3) [data-ring='{ring}']")
    tab.finger_down(band, 1, tab.bounding_box(band).height / 2)
    tab.finger_up()
    expect tab.attribute("Ring", "aria-valuetext") == "{1926 + ring}, Edith Marlowe"
    wait(1s)
  }
}

test "coloring by keeper changes color just where the keeper changed" {
  tab = open_with(untended_until(1942))
  tab.click("Colour by keeper")
  fills =
    [13, 14].map(ring => tab.attribute(css(".plate:first-child [data-ring='{ring}']"), "fill"))
  expect fills == ["hsl(275 42% 35%)", "hsl(8 42% 35%)"]
}

test "a diet of strawberries shows as peaks from the side" {
  var spoiled = untended_until(1927), steady = untended_until(1927)
  for _ in 0..10 {
    expect spoiled.add_chore(:plant(:doorstep, :strawberries))
      and steady.add_chore(:plant(:doorstep, :clover))
    spoiled.live_year()
    steady.live_year()
  }

  tops = [spoiled, steady].map(life => {
    tab = open_with(life)
    tab.resize(1360, 820)
    tab.click("From the side")
    tab.bounding_box(css(".stage g:has(> .peak)")).y
  })

  expect tops[0] < tops[1] - 25
}

test "a memory has each season's own weather and meal" {
  var life = untended_until(1976)
  expect life.add_chore(:plant(:doorstep, :violets))
  expect life.add_chore(:plant(:sundial, :strawberries))
  autumn = life.weather().autumn
  life.live_year()
  expect autumn != :dry
  expect open_with(life).texts(css(".memory li"))[..3] == [
    "dry spring: Violets by the doorstep",
    "dry summer: Strawberries by the sundial",
    "{autumn.name} autumn: Only lawn grass",
  ]
}

test "the mark on a plate lies between a band's own edge and the one before" {
  tab = open_with(untended_until(1931))
  tab.click("Earlier ring")
  edges = [2, 3].filter_map(it => tab.attribute(css(".plate:first-child [data-ring='{it}']"), "d"))
  expect tab.attribute(css(".plate:first-child .marked"), "d") == edges.join("")
}

test "each keeper's name on the strip starts under their first band" {
  tab = open_tab("/")
  tab.resize(1360, 820)
  for i, first_ring in [1, 14, 20, 37, 49, 68, 77, 91] {
    band = tab.bounding_box(css(".bands span:nth-child({first_ring + 1})"))
    expect (tab.bounding_box(css(".reigns span:nth-of-type({i + 1})")).x - band.x).abs() <= 2
    expect (tab.bounding_box(css(".names span", text: Keeper.all[i].first_name)).x - band.x).abs()
      <= 2
  }
}

test "a ring brings back its own keeper's portrait, its own summer and its own winter" {
  tab = open_with(untended_until(1942))
  tab.hover(css(".plate:nth-child(3) [data-ring='14']"))
  expect tab.texts(css(".memory h3")) == ["1940 · Wilf Harker, evacuee"]
  expect tab.texts(css(".memory li"))[3] == "hard winter: Slept badly in the leaf pile"

  // That's the color of Wilf's jersey, and then of Edith's dress.
  expect tab.count(css(".snapshot.sky-wet [fill='hsl(8 42% 42%)']")) == 1
  tab.hover(css(".plate:nth-child(3) [data-ring='13']"))
  expect tab.count(css(".snapshot.sky-fair [fill='hsl(275 42% 42%)']")) == 1
}

test "a ring has the same color and the same mark from above, from the side and on the strip" {
  tab = open_with(untended_until(1938))
  fills = List.filled_by(12, ring => {
    tab.attribute(css(".plate:first-child [data-ring='{ring}']"), "fill") else panic("it's painted")
  })

  tab.click("From the side")
  for ring, fill in fills {
    expect tab.count(css(".stage [data-ring='{ring}'][fill='{fill}']")) == 26
  }

  // The browser gives a style's color as rgb, so this compares which rings match, as 8 and 10 do.
  on_strip = List.filled_by(12, ring => {
    style = tab.attribute(css(".bands span:nth-child({ring + 1})"), "style") else ""
    Text(style.cut_text("background-color").1 else panic("it's painted"))
  })

  expect fills[8] == fills[10]
    and on_strip.map(it => on_strip.find(it)) == fills.map(it => fills.find(it))

  tab.click("Earlier ring")
  expect tab.count(css(".lit")) == 26 and tab.count(css(".lit[data-ring='10']")) == 26
  expect tab.count(css(".bands .current")) == 1 and tab.count(css(".current:nth-child(11)")) == 1
}

test "a new year turns the page from an old ring to its own" {
  tab = open_with(untended_until(1930))
  tab.click("Earlier ring")
  tab.click("Live 1930")
  tab.click("Skip ahead")
  expect tab.attribute("Ring", "aria-valuetext") == "1930, Edith Marlowe"
}

test "the middle of Wilf's first hairline brings back Wilf, and not the year inside it" {
  tab = open_with(untended_until(1942))
  tab.resize(1600, 1100)
  for _ in 0..3 { tab.click("Zoom in") }
  edges = [13, 14].map(it => tab.bounding_box(css(".plate:nth-child(3) [data-ring='{it}']")))
  stage = tab.bounding_box(css(".stage"))
  middle = (edges[0].x + edges[0].width + edges[1].x + edges[1].width) / 2.0
  tab.finger_down(css(".stage"), middle - stage.x, stage.height / 2.0)
  tab.finger_up()
  expect tab.texts(css(".memory h3")) == ["1940 · Wilf Harker, evacuee"]
}

test "dragging a magnified shell to find a band doesn't turn the page from it" {
  tab = open_tab("/")
  tab.click("Earlier ring")
  for _ in 0..2 { tab.click("Zoom in") }
  tab.point_at(css(".stage"), 250, 150)
  tab.pointer_down()
  tab.point_at(css(".stage"), 350, 150)
  tab.pointer_up()
  tab.hover(css("h1"))
  expect tab.attribute("Ring", "aria-valuetext") == "2025, Wren Harker"
}

test "every keeper's whole name is on the strip, however little horn they left, even on a phone" {
  set_time_limit(120s)

  // Old Mab, a shell of hairlines, and one whose first keepers are dwarfed by the later ones.
  var late_bloomer = untended_until(1975)
  while late_bloomer.date() < 2018 { live_by_habit(edit late_bloomer) }
  tab = match each(0..3) {
    0 => open_tab("/")
    1 => open_with(untended_until(2018))
    else => open_with(late_bloomer)
  }

  for width in [360, 1360] {
    tab.resize(width, 820)
    expect tab.texts(css(".names span")).sorted()
      == ["Arthur", "Dolly", "Edith", "Gareth", "Ife", "Nirmala", "Wilf", "Wren"]
    expect not tab.overflows_horizontally(css(".names, .names span"))
  }
}

test "lean years, and only those, are drawn with pale lines, and so are the seams beside them" {
  var life = untended_until(1937)
  expect life.add_chore(:plant(:doorstep, :violets)) and life.add_chore(:plant(:sundial, :mallow))
  expect life.add_chore(:move_to(shelter_for(life.weather().winter)))
  life.live_year()
  tab = open_with(life)

  // Ring 0 is the hatchling's, and ring 11 the only fat year's.
  expect tab.count(css(".plate .lean")) == 35 * 10 and tab.count(css(".bands .lean")) == 10
  expect tab.count(css(".lean[data-ring='0'], .lean[data-ring='11']")) == 0
  tab.click("From the side")
  expect tab.count(css(".stage .lean")) == 26 * 10
  tab.close()
  expect open_with(untended_until(1937)).count(css(".lean:first-child ~ .seam")) == 35
}
