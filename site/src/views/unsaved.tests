import test_tabs { BrowserTab, becomes_true, css, wait }
import ../helpers { open_with, untended_until }

with test_tabs

fn signs(tab: BrowserTab) -> List<Text> { tab.texts(css(".left-page .unsaved")) }

const sign = "Tansy isn't saved, so leaving would lose her latest years. "
  + "This browser may be full, or blocking site data."

fn live_at_once(tab: BrowserTab, date: Int) {
  tab.click("Live {date}")
  tab.click("Skip ahead")
  wait(1s)
}

test "case 1: the sign stays through Arthur's years in a full browser, and goes once she's saved" {
  set_time_limit(120s)
  tab = open_with(untended_until(1950))
  tab.set_storage_full(true)
  expect signs(tab).is_empty()
  live_at_once(tab, 1950)
  if tab.is_visible("Dismiss") { tab.click("Dismiss") }
  expect signs(tab) == [sign]
  tab.click("Leave it to Arthur till 1962")
  expect becomes_true(10s, () => tab.is_visible("Go into the garden"))

  // On a phone, Dolly's note hides the page.
  expect tab.texts(css("dialog .unsaved")) == [sign]
  tab.click("Go into the garden")
  wait(1s)
  expect signs(tab) == [sign]
  tab.set_storage_full(false)
  live_at_once(tab, 1963)
  expect signs(tab).is_empty()
  tab.reload()
  expect tab.has_text(css(".caption"), "Tansy, with 37 rings") and signs(tab).is_empty()
}
