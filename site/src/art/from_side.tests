import test_tabs { css }
import ../helpers { fed_until, open_with, untended_until }
import ../shapes/measuring { points_in, rounding, seams_of }

with test_tabs

test "from the side, the page draws every ring of 26 plates, which meet at all 56 of their seams" {
  tab = open_with(fed_until(1932, :sedum))
  tab.click("From the side")
  expect tab.count(css(".stage .ring")) == 26 * 6
  for ring in 0..=5 {
    expect tab.count(css(".stage .peak > [data-ring='{ring}']:nth-child({6 - ring})")) == 26
  }

  // Nothing moves a plate from where its path says.
  expect tab.count(css(".peak[transform], .peak [transform]")) == 0
  edges = List.filled_by(26, plate => {
    edge = css(".stage .peak:nth-child({plate + 1}) [data-ring='5']")
    points_in(tab.attribute(edge, "d") else panic("a ring has a path"))
  })

  expect seams_of(edges, rounding).size == 56
}

test "a diet of strawberries shows as peaks from the side" {
  var spoiled = untended_until(1927), steady = untended_until(1927)
  for _ in 0..10 {
    expect spoiled.add_chore(:plant(:doorstep, :strawberries))
      and steady.add_chore(:plant(:doorstep, :clover))
    spoiled.live_year()
    steady.live_year()
  }

  tops = [spoiled, steady].map(life => {
    tab = open_with(life)
    tab.resize(1360, 820)
    tab.click("From the side")
    tab.bounding_box(css(".stage g:has(> .peak)")).y
  })

  expect tops[0] < tops[1] - 25
}
