import random
import test_tabs { BrowserTab, becomes_true, css, open_tab, wait }
import ../helpers {
  date_shown, fed_until, fetch_switch, live_a_year, open_with, save_of, try_kept, untended_until,
}
import ../rules/keepers { Keeper }

with test_tabs

fn signs(tab: BrowserTab) -> List<Text> { tab.texts(css(".left-page .unsaved")) }

const sign =
  "Tansy isn't saved, so leaving would lose her latest years. " + "Storage may be full or blocked."

test "the sign stays through Arthur's years in a full browser, and goes once she's saved" {
  set_time_limit(120s)
  tab = open_with(untended_until(1950))
  tab.set_storage_full(true)
  expect signs(tab).is_empty()
  live_a_year(tab, 1950)
  if tab.is_visible("Dismiss") { tab.click("Dismiss") }
  expect signs(tab) == [sign]
  tab.click("Leave it to Arthur till 1962")
  expect becomes_true(10s, () => tab.is_visible("Go into the garden"))

  // On a phone, Dolly's note hides the page.
  expect tab.texts(css("dialog .unsaved")) == [sign]
  tab.click("Go into the garden")
  wait(1s)
  expect signs(tab) == [sign]
  tab.set_storage_full(false)
  live_a_year(tab, 1963)
  expect signs(tab).is_empty()
  tab.reload()
  expect tab.has_text(css(".caption"), "Tansy, with 37 rings") and signs(tab).is_empty()
}

test "the sign is there for a whole century that can't be saved, and never in one that is" {
  set_time_limit(300s)
  is_refused = each(true, false)
  tab = open_tab("/")
  tab.set_storage_full(is_refused)
  tab.click("Hatch the egg")
  expected: List<Text> = if is_refused { [sign] } else { [] }
  for keeper in Keeper.all {
    tab.click("Go into the garden")
    wait(1s)
    tab.click("Leave it to {keeper.first_name} till {keeper.until}")
    for _ in 0..10 {
      expect signs(tab) == expected
      wait(1s)
    }
  }

  expect tab.is_visible("Tansy is a hundred") and signs(tab) == expected
}

test "at the ending, where there's nothing left to change, she's saved once there's room" {
  set_time_limit(120s)
  tab = open_with(untended_until(2026))
  tab.set_storage_full(true)
  live_a_year(tab, 2026)
  wait(1m)
  expect signs(tab) == [sign]
  tab.set_storage_full(false)
  wait(5s)
  expect signs(tab).is_empty()
  tab.reload()
  expect tab.is_visible("Tansy is a hundred")
}

test "the cover tells of a goodbye that couldn't be saved" {
  tab = open_with(untended_until(1930))
  tab.set_storage_full(true)
  for label in ["Start over", "Say goodbye"] { tab.click(label) }
  expect tab.has_text(css(".cover .unsaved"), "Your goodbye isn't saved.")
  tab.set_storage_full(false)
  wait(5s)
  expect tab.count(css(".unsaved")) == 0
}

test "the sign covers no control, and is in view with the time buttons and at the ending" {
  set_time_limit(300s)
  tab = open_with(untended_until(2025))
  (width, height) = each((320, 560), (390, 800), (640, 300), (1280, 720))
  tab.resize(width, height)
  tab.set_storage_full(true)
  for date in [2025, 2026] {
    live_a_year(tab, date)
    box = tab.bounding_box(css(".unsaved"))
    expect box.y >= 0.0 and box.y + box.height <= F64(height)
    expect box.x >= 0.0 and box.x + box.width <= F64(width)
    expect not tab.bounding_boxes(css("button, label")).any(control => control.overlaps(box))
    if date == 2025 {
      buttons = tab.bounding_box(css(".visit footer"))
      expect 0.0 <= buttons.y - box.y - box.height < 16.0
      expect width < 1000 or buttons.y + buttons.height <= F64(height)
    }
  }
}

type Step =
  | fill_the_browser
  | make_room
  | live_a_year
  | flip_the_switch
  | dismiss_notices
  | let_time_pass
  | save_in_another_tab
  | damage_the_save
  | reload

fn take_step(tab: BrowserTab, step: Step) {
  match step {
    :fill_the_browser => tab.set_storage_full(true)
    :make_room => tab.set_storage_full(false)
    :live_a_year => live_a_year(tab, date_shown(tab))
    :flip_the_switch => tab.click(fetch_switch)
    :dismiss_notices => if tab.is_visible("Dismiss") { tab.click("Dismiss") }
    :let_time_pass => wait(1m)
    :save_in_another_tab => tab.store(:unsent, "tortoise", save_of(fed_until(1928, :clover)))
    :damage_the_save => tab.store(:unsent, "tortoise", "broken")
    :reload => {
      tab.reload()
      if tab.is_visible("Hatch the egg") {
        tab.click("Hatch the egg")
        tab.click("Go into the garden")
      }
    }
  }
}

// Whether storage holds her as the tab shows her. Only the other tab ever plants anything.
fn is_kept(tab: BrowserTab) -> Bool {
  kept = try_kept(tab) else return false
  tab.texts(css("hgroup h2")) == ["{kept.date()}"]
    and tab.is_checked(fetch_switch) == kept.wants_fetching
    and tab.has_text(css(".doorstep"), "Clover") == kept.years.any(it => not it.chores.is_empty())
}

test "whatever befalls the storage, the sign shows just when she isn't kept as she's shown" {
  set_time_limit(180s)
  var rng = random.new(each(0..8))
  tab = open_with(untended_until(1927))
  for _ in 0..40 {
    take_step(tab, Step.all[rng.below(Step.all.size)])
    expect signs(tab) == if is_kept(tab) { [] } else { [sign] }
  }
}
