import test_tabs { BrowserTab, becomes_true, css, open_tab, wait }
import ./helpers { kept, open_with, plan, save_of, untended_until }

with test_tabs

test "a year plays through its seasons, and only then adds its band" {
  tab = open_with(untended_until(1927))
  tab.click("Live 1927")
  wait(500ms)
  for name in ["spring", "summer", "autumn", "winter"] {
    expect tab.count(css(".garden.in-{name}")) == 1 and tab.count(css(".plate .ring")) == 35
    wait(1500ms)
  }

  expect tab.count(css(".garden.in-spring")) == 1 and tab.count(css(".plate .ring")) == 70
}

test "skipping ahead lives the year just once" {
  tab = open_with(untended_until(1927))
  tab.click("Live 1927")
  wait(2s)
  tab.click("Skip ahead")
  expect tab.is_visible("Live 1928") and tab.count(css(".garden.in-spring")) == 1
  wait(10s)
  expect tab.is_visible("Year 2 of 100")
}

test "a year that's begun by mistake can be called off" {
  tab = open_with(untended_until(1927))
  tab.click("Live 1927")
  wait(2s)
  tab.click("Wait, not yet")
  wait(10s)
  tab.click("Build a ramp")
  expect tab.is_visible("Live 1927") and tab.is_visible("1 afternoon to spare")
}

test "a reload in the middle of a year keeps the plan, and adds no band" {
  tab = open_with(untended_until(1927))
  tab.click("Build a ramp")
  tab.click("Live 1927")
  wait(2s)
  tab.reload()
  wait(10s)
  expect tab.is_visible("Live 1927") and plan(tab) == ["New ramp"]
}

test "two tabs that live the same year add one band between them" {
  first = open_with(untended_until(1927))
  second = open_tab("/")
  first.click("Live 1927")
  wait(each(0s, 2s))
  second.click("Live 1927")
  wait(10s)
  expect first.is_visible("Live 1928") and second.is_visible("Live 1928")
}

test "a keeper who's left to it stops when the next one comes" {
  tab = open_with(untended_until(1936))
  tab.click("Leave it to Edith till 1939")
  expect tab.is_disabled("Live 1936")
  wait(10s)
  tab.click("Go into the garden")
  expect tab.is_visible("Year 14 of 100") and tab.is_visible("1 afternoon to spare")
}

test "Edith plants the clover that was planned, and then her own violets" {
  tab = open_with(untended_until(1927))
  tab.click("Sundial bed")
  tab.click("Clover")
  tab.click("Leave it to Edith till 1939")
  wait(500ms)
  expect kept(tab).years[0].chores == [:plant(:sundial, :clover), :plant(:doorstep, :violets)]
  expect tab.has_text(
    css(".deeds"),
    "Edith planted clover by the sundial and planted violets by the doorstep.",
  )
}

test "you can take over from a keeper at any year" {
  tab = open_with(untended_until(1927))
  tab.click("Leave it to Edith till 1939")
  wait(1s)
  tab.click("Take over again")
  wait(10s)
  expect tab.is_visible("Live 1929")
}

test "a double click that calls off a year doesn't leave her to the keeper" {
  tab = open_with(untended_until(1927))
  tab.click("Live 1927")
  wait(1s)
  tab.double_click("Wait, not yet")
  wait(10s)
  expect tab.texts(css("hgroup h2")) == ["1927"]
}

test "nor does a press that's let go just after the year has ended" {
  set_time_limit(120s)
  tab = open_with(untended_until(1927))
  tab.set_frame_rate(10)
  tab.click("Live 1927")
  expect becomes_true(10s, () => tab.count(css(".garden.in-winter")) == 1)
  wait(600ms)
  tab.hover("Wait, not yet")
  tab.pointer_down()
  wait(400ms)
  tab.pointer_up()
  wait(10s)
  expect tab.texts(css("hgroup h2")) == ["1928"]
}

type Stop = called_off | skipped | played_out | taken_over | lived_in_another_tab

fn start_and_stop(tab: BrowserTab, stop: Stop) {
  tab.click(if stop == :taken_over { "Leave it to Edith till 1939" } else { "Live 1927" })
  wait(1s)
  match stop {
    :called_off => tab.click("Wait, not yet")
    :skipped => tab.click("Skip ahead")
    :played_out => expect becomes_true(10s, () => tab.is_visible("Live 1928"))
    :taken_over => tab.click("Take over again")
    :lived_in_another_tab => tab.store(:unsent, "tortoise", save_of(untended_until(1928)))
  }
}

// Half a second is as slow as a double click gets.
test "however time stops, neither button starts it for half a second, and both do after a second" {
  set_time_limit(300s)
  tab = open_with(untended_until(1927))
  tab.set_frame_rate(10)
  start_and_stop(tab, Stop.all[each(0..Stop.all.size)])
  tab.focus(css("footer button:nth-of-type({each(1, 2)})"))
  delay = each(0ms, 500ms, 1s)
  wait(delay)
  tab.press("enter")
  is_passing = tab.is_visible("Wait, not yet") or tab.is_visible("Take over again")
  expect is_passing == (delay == 1s)
}

fn ring_count(tab: BrowserTab) -> Int { tab.count(css(".plate:first-child .ring")) - 1 }

test "opening Help takes over from a keeper, and closing it doesn't hand her back" {
  tab = open_with(untended_until(1946))
  tab.click("Leave it to Arthur till 1962")
  expect becomes_true(10s, () => tab.texts(css("hgroup h2")) == ["1948"])
  tab.click("Help")
  wait(10s)
  expect tab.texts(css("dialog h2")) == ["How to keep a tortoise"]
  tab.click("Close")
  wait(10s)
  expect tab.texts(css("hgroup h2")) == ["1948"] and ring_count(tab) == 21
  expect tab.is_visible("Leave it to Arthur till 1962")
}

test "opening Help calls off a year that's playing out, and keeps its plan" {
  tab = open_with(untended_until(1930))
  tab.click("Build a ramp")
  tab.click("Live 1930")
  wait(500ms)
  tab.click("Help")
  wait(10s)
  tab.click("Close")
  expect tab.texts(css("hgroup h2")) == ["1930"] and ring_count(tab) == 3
  expect plan(tab) == ["New ramp"]
}

// The moments run from her first step to just before her first year would have been saved.
test "whatever opens over the garden, and whenever, no year is lived under it or once it has gone" {
  set_time_limit(180s)
  tab = open_with(untended_until(1938))
  tab.set_frame_rate(10)
  tab.click("Build a ramp")
  (start, delay) = each(
    ("Live 1938", 0ms),
    ("Live 1938", 3s),
    ("Live 1938", 5300ms),
    ("Leave it to Edith till 1939", 0ms),
    ("Leave it to Edith till 1939", 400ms),
  )
  tab.click(start)
  wait(delay)
  tab.click(each("Help", "Start over", "Instructions"))
  wait(10s)
  expect tab.count(css("dialog")) == 1
  tab.press("escape")
  wait(10s)
  expect ring_count(tab) == 11 and plan(tab) == ["New ramp"]
  expect tab.is_visible("Live 1938") and tab.is_visible("Leave it to Edith till 1939")
}

test "opening Help while time stands still leaves the garden in the season that was chosen" {
  tab = open_with(untended_until(1930))
  tab.click(css(".season.summer"))
  tab.click("Help")
  tab.click("Close")
  expect tab.count(css(".garden.in-summer")) == 1
}
