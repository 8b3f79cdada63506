import test_tabs { css }
import ../helpers { live_a_year, open_with, plan, untended_until }

with test_tabs

test "planting a bed changes her meal, and cancelling it gives the afternoon back" {
  tab = open_with(untended_until(1927))
  tab.click("Sundial bed")
  expect tab.texts(css(".mallow .figures b")) == ["0", "5", "4"]
  tab.click("Mallow")
  tab.reload()
  expect tab.texts(css(".gauge")) == ["5/10", "5/10", "4/10", "100%"]
  expect tab.texts(css(".promise")) == ["A fair band of 0.30 mm, lying flat"]
  expect tab.is_visible("2 afternoons to spare")
  tab.click("Cancel Mallow by the sundial")
  expect tab.texts(css(".gauge")) == ["5/10", "2/10", "3/10", "100%"]
  expect tab.is_visible("3 afternoons to spare")
}

test "a far bed feeds her only with a crossing, and on a long enough day" {
  tab = open_with(untended_until(1927))
  tab.click("Orchard bed")
  expect tab.is_visible("Tansy can't get here without a crossing.")
  tab.click("Mallow")
  expect tab.texts(css(".bed.orchard b")) == ["cut off"]
  tab.click("Build a tunnel")
  expect tab.texts(css(".bed.orchard b")) == ["too far"]
  tab.click(css(".season.summer"))
  expect tab.texts(css(".bed b")) == ["2", "7"]
  expect tab.texts(css(".outcome"))[1..3] == ["Mallow in the orchard", "Dandelions by the doorstep"]
  tab.click("Orchard bed")
  expect tab.texts(css(".mallow b")) == ["7"] and tab.texts(css(".mallow s")) == ["0", "6"]
}

test "a keeper who's out of afternoons is told so, and can still change their mind" {
  tab = open_with(untended_until(1927))
  tab.click("Build a ramp")
  tab.click("Build a plank")
  expect tab.is_visible("A plank takes 2 afternoons, and Edith has 1 to spare.")
  for plant in ["Sedum", "Clover"] {
    tab.click("Rockery bed")
    tab.click(plant)
  }

  expect plan(tab) == ["New ramp", "Clover in the rockery"]
  tab.click("Sundial bed")
  expect tab.is_disabled("Sedum") and tab.is_visible("Edith has no afternoons left this year.")
  tab.click("Leave it")
  tab.click("Build a ramp")
  expect tab.is_visible("2 afternoons to spare")
}

test "moving her costs an afternoon, and leaving her where she was is free" {
  tab = open_with(untended_until(1927))
  tab.click(css(".season.winter"))
  expect tab.texts(css(".choice span"))
    == ["She'd sleep soundly", "She'd sleep fitfully", "She'd sleep badly"]
  tab.click("The potting shed")
  expect tab.is_visible("Sleeps fitfully in the potting shed") and tab.is_visible("75%")
  expect tab.is_visible("2 afternoons to spare")
  tab.click(css(".season.winter"))
  tab.click("The leaf pile")
  expect tab.is_visible("3 afternoons to spare")
}

test "a crop counts down its years, and is missed when it's gone" {
  expect open_with(untended_until(1932)).texts(css(".bed small")) == ["2 yrs"]
  expect open_with(untended_until(1933)).texts(css(".bed small")) == ["final year"]
  tab = open_with(untended_until(1934))
  expect tab.texts(css(".plan")) == ["The bed by the doorstep has died back."]
  expect tab.texts(css(".outcome"))[0] == "Only lawn grass"
}

test "a flood is foretold, and then takes the footbridge" {
  var life = untended_until(1960)
  expect life.add_chore(:build(:footbridge)) and life.add_chore(:build(:ramp))
  expect open_with(life).is_visible("The stream will flood")
  life.live_year()
  expect open_with(life).texts(css(".plan")) == ["The flood took the footbridge."]
}

test "a winter that takes a crossing and a crop tells of both" {
  tab = open_with(untended_until(1957))
  for label in ["Sundial bed", "Violets"] { tab.click(label) }
  for date in 1957..1960 { live_a_year(tab, date) }
  tab.click("Build a footbridge")
  live_a_year(tab, 1960)
  expect tab.texts(css(".plan"))
    == ["The flood took the footbridge. The bed by the sundial has died back."]
}

test "the almanac and the seed packets go by this year's own weather" {
  tab = open_with(untended_until(1933))
  expect tab.texts(css(".season strong"))
    == ["cold spring", "dry summer", "fair autumn", "hard winter"]
  expect tab.texts(css(".season small"))[..3] == [15, 45, 35].map(it => "She can walk {it} yards")
  tab.click("Sundial bed")
  expect tab.texts(css(".clover .figures b")) == ["3", "1", "3"]
}

test "once she's been moved, staying there is free and going back takes an afternoon" {
  var life = untended_until(1932)
  expect life.add_chore(:move_to(:cellar))
  life.live_year()
  tab = open_with(life)
  tab.click(css(".season.winter"))
  expect tab.is_visible("A hard winter is coming")
  expect tab.texts(css(".choice span"))
    == ["She'd sleep badly", "She'd sleep fitfully", "She'd sleep soundly"]
  tab.click("The leaf pile")
  expect tab.is_visible("Sleeps badly in the leaf pile") and tab.count(css(".spent")) == 1
  tab.click(css(".season.winter"))
  tab.click("The apple cellar")
  expect tab.is_visible("Sleeps soundly in the apple cellar") and tab.count(css(".spent")) == 0
}

test "a crossing that wears out isn't blamed on a flood" {
  var life = untended_until(1927)
  expect life.add_chore(:build(:ramp))
  for _ in 0..16 { life.live_year() }
  expect open_with(life).texts(css(".plan")) == ["The ramp has worn out."]
}
