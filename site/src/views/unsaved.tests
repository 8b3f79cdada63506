import test_tabs { BrowserTab, becomes_true, css, open_tab, wait }
import ../helpers { fed_until, open_with, save_of, untended_until }

with test_tabs

fn signs(tab: BrowserTab) -> List<Text> { tab.texts(css(".left-page .unsaved")) }

const sign = "Tansy isn't saved, so leaving would lose her latest years. "
  + "This browser may be full, or blocking site data."

fn live_at_once(tab: BrowserTab, date: Int) {
  tab.click("Live {date}")
  tab.click("Skip ahead")
  wait(1s)
}

test "case 1: the sign stays through Arthur's years in a full browser, and goes once she's saved" {
  set_time_limit(120s)
  tab = open_with(untended_until(1950))
  tab.set_storage_full(true)
  expect signs(tab).is_empty()
  live_at_once(tab, 1950)
  if tab.is_visible("Dismiss") { tab.click("Dismiss") }
  expect signs(tab) == [sign]
  tab.click("Leave it to Arthur till 1962")
  expect becomes_true(10s, () => tab.is_visible("Go into the garden"))

  // On a phone, Dolly's note hides the page.
  expect tab.texts(css("dialog .unsaved")) == [sign]
  tab.click("Go into the garden")
  wait(1s)
  expect signs(tab) == [sign]
  tab.set_storage_full(false)
  live_at_once(tab, 1963)
  expect signs(tab).is_empty()
  tab.reload()
  expect tab.has_text(css(".caption"), "Tansy, with 37 rings") and signs(tab).is_empty()
}

type Step =
  | fill_the_browser
  | make_room
  | live_a_year
  | flip_the_switch
  | dismiss_notices
  | let_time_pass
  | save_in_another_tab
  | damage_the_save
  | reload

fn take_step(tab: BrowserTab, step: Step) {
  match step {
    :fill_the_browser => tab.set_storage_full(true)
    :make_room => tab.set_storage_full(false)
    :live_a_year => {
      tab.click(css("footer .primary"))
      tab.click("Skip ahead")
      wait(1s)
    }
    :flip_the_switch => tab.click("Fetch me if she'd go hungry")
    :dismiss_notices => if tab.is_visible("Dismiss") { tab.click("Dismiss") }
    :let_time_pass => wait(1m)
    :save_in_another_tab => tab.store(:unsent, "tortoise", save_of(fed_until(1928, :clover)))
    :damage_the_save => tab.store(:unsent, "tortoise", "broken")
    :reload => {
      tab.reload()
      if tab.is_visible("Hatch the egg") {
        tab.click("Hatch the egg")
        tab.click("Go into the garden")
      }
    }
  }
}

// What a tab shows of her.
fn state_of(tab: BrowserTab) -> (List<Text>, Int) {
  (tab.texts(css(".caption")), tab.count(css(".standing-orders :checked")))
}

// These are too few to reach Wilf's note.
type Steps = List<Step> where it.size <= 10

test "whatever befalls the storage, the sign shows just when a new tab wouldn't find her as she is" (
  starts_full: Bool,
  steps: Steps,
) {
  set_time_limit(180s)
  tab = open_with(untended_until(1927))
  tab.set_storage_full(starts_full)
  for step in steps {
    take_step(tab, step)
    fresh = open_tab("/")
    expect signs(tab) == if state_of(fresh) == state_of(tab) { [] } else { [sign] }
    fresh.close()
  }
}
