import test_tabs { BrowserTab, css, open_tab }
import ../helpers { open_with, untended_until }

with test_tabs

fn ring_shown(tab: BrowserTab) -> Text? { tab.attribute("Ring", "aria-valuetext") }

type Gesture =
  | mouse_drag
  | mouse_there_and_back
  | finger_drag
  | finger_there_and_back
  | pinch
  | pinch_round_a_still_finger
  | two_finger_tap
  | interrupted_touch

// Each starts on the shell, and leaves no pointer over it.
fn make(tab: BrowserTab, gesture: Gesture) {
  stage = css(".stage")
  (x, y) = (250.0, tab.bounding_box(stage).height / 2.0)
  if gesture is :mouse_drag | :mouse_there_and_back {
    tab.point_at(stage, x, y)
    tab.pointer_down()
    tab.point_at(stage, x + 100.0, y)
    if gesture == :mouse_there_and_back { tab.point_at(stage, x, y) }
    tab.pointer_up()
    tab.hover(css("h1"))
    return
  }

  before = ring_shown(tab)
  has_second_finger = gesture is :pinch | :pinch_round_a_still_finger | :two_finger_tap
  tab.finger_down(stage, x, y)
  if has_second_finger { tab.finger_down(stage, x + 60.0, y, finger: 2) }
  if gesture is :finger_drag | :finger_there_and_back | :pinch {
    tab.finger_move(stage, x - 100.0, y)
  }

  if gesture == :finger_there_and_back { tab.finger_move(stage, x, y) }
  if gesture is :pinch | :pinch_round_a_still_finger {
    tab.finger_move(stage, x + 160.0, y, finger: 2)
  }

  expect ring_shown(tab) == before
  if has_second_finger { tab.finger_up(finger: 2) }
  if gesture == :interrupted_touch { tab.cancel_touch() } else { tab.finger_up() }
}

test "Old Mab's 2025 stays through a drag or a pinch, which does move the shell" {
  set_time_limit(300s)
  tab = open_tab("/")
  tab.click(each("From above", "From the side"))
  tab.click("Earlier ring")
  for _ in 0..2 { tab.click("Zoom in") }
  for gesture in [Gesture.mouse_drag, :finger_drag, :pinch] {
    was_at = tab.bounding_box(css(".stage .tortoise"))
    make(tab, gesture)
    expect ring_shown(tab) == "2025, Wren Harker"
    expect tab.bounding_box(css(".stage .tortoise")) != was_at
  }
}

test "no gesture but a click or a tap chooses a ring, and a tap still does afterward" {
  set_time_limit(300s)
  tab = open_with(untended_until(1947))
  tab.click(each("From above", "From the side"))
  tab.click("Earlier ring")
  for _ in 0..each(0, 2) { tab.click("Zoom in") }
  for gesture in Gesture.all {
    make(tab, gesture)
    expect ring_shown(tab) == "1945, Wilf Harker"
  }

  // The glass's own buttons don't choose the ring that was last grabbed.
  tab.click("Show all")
  expect ring_shown(tab) == "1945, Wilf Harker"
  tab.tap(css(".stage :is(.plate:nth-child(3), .peak:last-child) [data-ring='0']"))
  expect ring_shown(tab) == "The egg"
}

test "a click or a tap that strays by up to 4 pixels chooses the band where it came down" {
  set_time_limit(300s)
  tab = open_with(untended_until(1947))
  tab.resize(1600, 1100)
  for _ in 0..3 { tab.click("Zoom in") }
  edges = [13, 14].map(it => tab.bounding_box(css(".plate:nth-child(3) [data-ring='{it}']")))
  stage = tab.bounding_box(css(".stage"))
  x = (edges[0].x + edges[0].width + edges[1].x + edges[1].width) / 2.0 - stage.x
  y = stage.height / 2.0

  // The band is so thin that each of these ends on another.
  stray = each(3.0, 4.0, -4.0)
  expect edges[1].width - edges[0].width < 6.0
  if each(true, false) {
    tab.finger_down(css(".stage"), x, y)
    tab.finger_move(css(".stage"), x + stray, y)
    tab.finger_up()
  } else {
    tab.point_at(css(".stage"), x, y)
    tab.pointer_down()
    tab.point_at(css(".stage"), x + stray, y)
    tab.pointer_up()
    tab.hover(css("h1"))
  }

  expect ring_shown(tab) == "1940, Wilf Harker"
}

test "the shell follows a drag for the whole of its length" {
  set_time_limit(120s)
  tab = open_with(untended_until(1947))
  for _ in 0..2 { tab.click("Zoom in") }
  was_at = tab.bounding_box(css(".stage .tortoise")).x
  tab.point_at(css(".stage"), 250, 150)
  tab.pointer_down()
  for x in [260.0, 300.0, 350.0] { tab.point_at(css(".stage"), x, 150) }
  tab.pointer_up()
  expect (tab.bounding_box(css(".stage .tortoise")).x - was_at).round() == 100.0
}

test "a click that strays over the edge of the glass still chooses its ring" {
  set_time_limit(120s)
  tab = open_with(untended_until(1947))
  for _ in 0..3 { tab.click("Zoom in") }
  tab.point_at(css(".stage"), 1, 200)
  pointed_at = ring_shown(tab)
  expect pointed_at != "1946, Arthur Pell"
  tab.pointer_down()
  tab.point_at(css(".stage"), -2, 200)
  tab.pointer_up()
  tab.hover(css("h1"))
  expect ring_shown(tab) == pointed_at
}

test "dragging a magnified shell to find a band doesn't turn the page from it" {
  tab = open_tab("/")
  tab.click("Earlier ring")
  for _ in 0..2 { tab.click("Zoom in") }
  tab.point_at(css(".stage"), 250, 150)
  tab.pointer_down()
  tab.point_at(css(".stage"), 350, 150)
  tab.pointer_up()
  tab.hover(css("h1"))
  expect tab.attribute("Ring", "aria-valuetext") == "2025, Wren Harker"
}
