// The years that follow the diary, on the page. rules/keepers.tests has them in any life's weather.
import test_tabs { BrowserTab, css, wait }
import ../helpers {
  deeds, instructed, live_a_year, open_with, plan, untended_until, with_old_plan, write,
}

with test_tabs

const on_tour = "Dolly is on tour."
const redundant = "Gareth has been made redundant."
const new_baby = "Wren has a new baby."

fn dots(tab: BrowserTab) -> Int { tab.count(css(".afternoons span")) }

// The spare afternoons, and whatever is said beside them.
fn spare(tab: BrowserTab) -> List<Text> { tab.texts(css(".afternoons, .upheaval")) }

test "the dots and the pickers give Dolly one afternoon on tour, and two again the next year" {
  tab = open_with(untended_until(1968))
  expect dots(tab) == 1 and spare(tab) == ["1 afternoon to spare", on_tour]
  for label in ["Doorstep bed", "Clover", "Sundial bed"] { tab.click(label) }
  expect tab.is_disabled("Mallow") and tab.is_visible("Dolly has no afternoons left this year.")
  for label in ["Leave it", "Shelter"] { tab.click(label) }
  expect tab.is_disabled("The potting shed") and tab.is_disabled("The apple cellar")
  tab.click("Leave it")
  expect tab.count(css(".spent")) == 1 and spare(tab) == ["0 afternoons to spare", on_tour]
  live_a_year(tab, 1968)
  expect dots(tab) == 2 and spare(tab) == ["2 afternoons to spare"]
}

test "a ramp is refused on tour" {
  tab = open_with(untended_until(1968))
  tab.click("Build a ramp")
  expect tab.is_visible("A ramp takes 2 afternoons, and Dolly has 1 to spare.")
  expect plan(tab).is_empty()
}

test "the list says what there's no time for, and those lines wait their turn" {
  tab = open_with(untended_until(1968))
  tab.click("Instructions")
  write(tab, :keep_standing(:ramp))
  write(tab, :keep_planted(:doorstep, :clover))
  write(tab, :keep_planted(:sundial, :mallow))
  expect tab.texts(css(".verdict"))
    == ["No time for it this year", "Planned for this year", "No time for it this year"]
  tab.click("Close")
  expect plan(tab) == ["Clover by the doorstep instructed"]
  for date in 1968..=1969 { live_a_year(tab, date) }
  expect deeds(tab) == "Dolly built a ramp up the terrace wall (as instructed)"
  live_a_year(tab, 1970)
  expect deeds(tab) == "Dolly planted mallow by the sundial (as instructed)"
}

test "Gareth's three afternoons are spent, and outlast a reload" {
  tab = open_with(instructed(untended_until(2000), [
    :keep_standing(:footbridge), :keep_planted(:pondside, :sedum),
  ]))
  expect plan(tab).is_empty() and spare(tab) == ["1 afternoon to spare"]
  live_a_year(tab, 2000)
  expect dots(tab) == 3 and spare(tab) == ["0 afternoons to spare", redundant]
  expect plan(tab) == ["New footbridge instructed", "Sedum by the pond instructed"]
  live_a_year(tab, 2001)
  tab.reload()
  expect deeds(tab)
    == "Gareth built a footbridge over the stream (as instructed) and planted sedum by the pond (as instructed)"
  expect dots(tab) == 1 and spare(tab) == ["1 afternoon to spare"]
}

test "left to himself, Gareth sees to the garden in 2001, and forgets it again" {
  tab = open_with(untended_until(2001))
  tab.click("Leave it to Gareth till 2002")
  wait(500ms)
  expect deeds(tab).starts_with("Gareth planted")
  expect not tab.has_text(css(".memory"), "Only lawn grass")
  wait(1s)
  tab.click("Go into the garden")
  expect deeds(tab) == "Gareth left the garden to itself"
}

test "with a new baby, Wren follows one line and has no time for more" {
  tab = open_with(instructed(untended_until(2023), [
    :keep_planted(:doorstep, :clover), :keep_planted(:sundial, :mallow),
  ]))
  expect dots(tab) == 1 and spare(tab) == ["0 afternoons to spare", new_baby]
  tab.click("Leave it to Wren till 2026")
  wait(500ms)
  expect deeds(tab) == "Wren planted clover by the doorstep (as instructed)"
  wait(450ms)
  expect deeds(tab).starts_with("Wren planted mallow by the sundial (as instructed)")
}

test "a plan that was saved with Dolly's usual afternoons opens whole, and is lived" {
  tab = open_with(with_old_plan(untended_until(1968), [:build(:ramp)]))
  expect plan(tab) == ["New ramp"] and spare(tab) == ["0 afternoons to spare", on_tour]
  expect dots(tab) == 1 and tab.count(css(".spent")) == 1
  tab.click("Build a plank")
  expect tab.is_visible("A plank takes 2 afternoons, and Dolly has 0 to spare.")
  live_a_year(tab, 1968)
  tab.reload()
  expect deeds(tab) == "Dolly built a ramp up the terrace wall"
}

// This is measured from the top of the page, which a click may have scrolled.
fn garden_top(tab: BrowserTab) -> F64 {
  tab.bounding_box(css(".garden")).y - tab.bounding_box(css(".left-page")).y
}

test "on a phone, the sentence is in view under the afternoons, and moves nothing when it goes" {
  set_time_limit(180s)
  (date, sentence) = each((1968, on_tour), (2001, redundant), (2023, new_baby))
  tab = open_with(untended_until(date))
  var tops = List<F64>()
  for width in [320, 390] {
    tab.resize(width, 640)
    (said, above) = (tab.bounding_box(css(".upheaval")), tab.bounding_box(css(".afternoons")))
    (age, garden) = (tab.bounding_box(css("hgroup p")), tab.bounding_box(css(".garden")))
    expect tab.is_visible(sentence) and not tab.overflows_horizontally(css("html"))
    expect (said.y - above.y - above.height).abs() < 1.0 and said.y + said.height <= garden.y
    expect age.x + age.width <= said.x and said.x + said.width <= F64(width)
    tops.push(garden_top(tab))
  }

  live_a_year(tab, date)
  expect not tab.is_visible(sentence)
  for i, width in [320, 390] {
    tab.resize(width, 640)
    expect garden_top(tab) == tops[i]
  }
}
