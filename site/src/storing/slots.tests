import json
import test_tabs { BrowserTab, becomes_true, css, open_blank_tab, open_tab, wait }
import ../helpers {
  fetch_switch, instructed, kept, live_a_year, open_with, plan, save_of, saved_text, untended_until,
}
import ../rules/habits { live_by_habit }

with test_tabs

const unreadable_notice = "The tortoise that was saved in this browser can't be read."

test "a save that no keeper could have made is reported, and set aside when a new egg hatches" {
  (sound, forged) = each(
    (`"date":1929,"keeper":"edith"`, `"date":1929,"keeper":"dolly"`),
    (`"plan":[]`, `"plan":[{"build":"ramp"},{"build":"tunnel"},{"build":"plank"}]`),
    (`"front":22`, `"front":9000000000000000`),
  )
  tab = open_with(untended_until(1930))
  text = saved_text(tab).replace(sound, forged)
  tab.store(:unsent, "tortoise", text)
  tab.reload()
  expect tab.is_visible(unreadable_notice)
  expect saved_text(tab) == text
  tab.click("Hatch the egg")
  expect tab.stored(:unsent, "tortoise.unread") == text
}

test "a save whose years are out of order is reported, and a new egg can still hatch" {
  tab = open_with(untended_until(1930))
  text = saved_text(tab)
  tab.store(:unsent, "tortoise", text.replace("1928", "1931"))
  tab.reload()
  expect tab.is_visible(unreadable_notice)
  tab.click("Hatch the egg")
  expect tab.is_visible("Go into the garden")
}

test "a full browser keeps the years that it has, and a keeper still stops" {
  tab = open_with(untended_until(1937))
  tab.set_storage_full(true)
  tab.click("Leave it to Edith till 1939")
  wait(10s)
  expect kept(tab) == untended_until(1937)
  tab.click("Go into the garden")
  expect tab.is_visible("Leave it to Wilf till 1945")
}

// Between them, these make every kind of change to a tortoise of 1939 who has a ramp planned.
const ways_to_change_her: List<List<Text>> = [
  ["Sundial bed", "Mallow"],
  ["Cancel New ramp"],
  [fetch_switch],
  ["Instructions", "Write it down"],
  ["Live 1939", "Skip ahead"],
  ["Leave it to Edith till 1939"],
  ["Leave it to Edith till 1939", "Go into the garden"],
  ["Start over", "Say goodbye"],
  ["Start over", "Say goodbye", "Hatch the egg"],
]

// A killed browser can undo what was saved anywhere but in `:unsent`. test/crash.mjs kills a real
// one.
test "whatever was last done to her, the page shows the same after a crash" {
  set_time_limit(180s)
  var tansy = untended_until(1939)
  expect tansy.add_chore(:build(:ramp))
  tab = if each(false, true) { open_with_old(save_of(tansy)) } else { open_with(tansy) }
  (at_first, on_disk) = (tab.screen(), tab.stored(:local, "tortoise"))
  for label in ways_to_change_her[each(0..ways_to_change_her.size)] {
    tab.click(label)
    wait(1s)
  }

  tab.reload()
  shown = tab.screen()
  expect shown != at_first
  tab.close()
  reopened = open_blank_tab()
  reopened.store(:local, "tortoise", on_disk)
  reopened.visit("/")
  expect reopened.screen() == shown
}

// The page itself wrote this, when it still saved in `:local`. It's Tansy in 1950, with Arthur's
// note read and a ramp planned.
const old_text: Str = embed "../../../test/support/old_save.json"

fn open_with_old(text: Str, is_full: Bool = false) -> BrowserTab {
  tab = open_blank_tab()
  tab.store(:local, "tortoise", text)
  tab.set_storage_full(is_full)
  tab.visit("/")
  tab
}

fn shows_tansy(tab: BrowserTab, date: Int, rings: Int) -> Bool {
  tab.texts(css("hgroup h2")) == ["{date}"]
    and tab.has_text(css(".caption"), "Tansy, with {rings} rings")
}

fn say_goodbye(tab: BrowserTab) {
  tab.click("Start over")
  tab.click("Say goodbye")
}

test "a tortoise from an old save opens whole, lives on, and stays gone after a goodbye" {
  tab = open_with_old(old_text)
  expect shows_tansy(tab, 1950, 23) and tab.count(css("dialog")) == 0
  expect plan(tab) == ["New ramp"]
  live_a_year(tab, 1950)
  tab.reload()
  expect shows_tansy(tab, 1951, 24) and tab.count(css("dialog")) == 0
  var tansy = json.decode<Saved>(old_text).life else panic("she had hatched")
  tansy.live_year()
  expect kept(tab) == tansy
  say_goodbye(tab)
  tab.reload()
  expect tab.is_visible("Hatch the egg")
}

test "a tortoise from before there were instructions has none, and opening them stops time" {
  tab = open_tab("/")
  tab.store(
    each(test_tabs.TabStorageArea.unsent, test_tabs.TabStorageArea.local),
    "tortoise",
    old_text,
    is_heard: false,
  )
  tab.reload()
  expect shows_tansy(tab, 1950, 23) and plan(tab) == ["New ramp"]
  expect not tab.is_checked(fetch_switch)
  tab.click("Leave it to Arthur till 1962")
  expect becomes_true(10s, () => tab.texts(css("hgroup h2")) == ["1952"])
  tab.click("Instructions")
  wait(10s)
  expect tab.is_visible("Nothing is written yet.") and shows_tansy(tab, 1952, 25)
  tab.click("Close")
  wait(10s)
  expect shows_tansy(tab, 1952, 25)

  // Her first 23 rings are saved as the very text that they were.
  expect saved_text(tab).starts_with(old_text.cut_text(`],"plan"`).0)
}

test "an old save that's written again neither takes back a year nor undoes a goodbye" {
  tab = open_with_old(old_text)
  live_a_year(tab, 1950)
  tab.store(:local, "tortoise", each(old_text, "broken", save_of(untended_until(1960))))
  tab.reload()
  expect shows_tansy(tab, 1951, 24)
  say_goodbye(tab)
  tab.store(:local, "tortoise", old_text)
  tab.reload()
  expect tab.is_visible("Hatch the egg")
}

test "an old save that can't be read is reported until a new egg hatches, and is kept for good" {
  tab = open_with_old("broken")
  expect tab.is_visible(unreadable_notice)
  tab.click("Hatch the egg")
  tab.click("Go into the garden")
  tab.reload()
  expect shows_tansy(tab, 1927, 0) and tab.stored(:local, "tortoise") == "broken"
  say_goodbye(tab)
  expect not tab.is_visible(unreadable_notice) and tab.stored(:local, "tortoise") == "broken"
}

test "an old save doesn't stand in for a newer one that can't be read" {
  tab = open_with_old(old_text)
  tab.store(:unsent, "tortoise", "broken")
  tab.reload()
  expect tab.is_visible(unreadable_notice)
  tab.click("Hatch the egg")
  expect shows_tansy(tab, 1927, 0) and tab.stored(:unsent, "tortoise.unread") == "broken"
}

test "a full browser opens an old save and keeps it, and she moves once there's room" {
  tab = open_with_old(old_text, is_full: true)
  expect shows_tansy(tab, 1950, 23)
  live_a_year(tab, 1950)
  expect shows_tansy(tab, 1951, 24) and tab.stored(:local, "tortoise") == old_text
  tab.set_storage_full(false)
  live_a_year(tab, 1951)
  tab.reload()
  expect shows_tansy(tab, 1952, 25)
}

test "a tab that has missed some years of an old save doesn't lose them in moving her" {
  tab = open_with_old(save_of(untended_until(1928)))
  tab.store(:local, "tortoise", save_of(untended_until(1931)), is_heard: false)
  tab.click("Build a ramp")
  expect kept(tab) == untended_until(1931) and tab.is_visible("Live 1931")
}

test "a tab that still shows an old save doesn't put it over what another tab has done since" {
  tab = open_with_old(save_of(untended_until(1928)))
  since = each(save_of(untended_until(1931)), json.encode(Saved {}))
  tab.store(:unsent, "tortoise", since, is_heard: false)
  tab.click("Build a ramp")
  expect saved_text(tab) == since
}

test "two tabs that open one old save and both leave her to a keeper agree on every year" {
  var alone = untended_until(1935)
  (first, second) = (open_with_old(save_of(alone)), open_tab("/"))
  first.click("Leave it to Edith till 1939")
  second.click("Leave it to Edith till 1939")
  wait(10s)
  for _ in 1935..=1939 { live_by_habit(edit alone) }

  expect kept(first) == alone and shows_tansy(first, 1940, 13) and shows_tansy(second, 1940, 13)
}

test "years that are lived in a tab of the earlier version count, even after she has moved" {
  tab = open_with_old(save_of(untended_until(1928)))
  live_a_year(tab, 1928)
  tab.store(:local, "tortoise", save_of(untended_until(1931)))
  tab.reload()
  expect shows_tansy(tab, 1931, 4)
  live_a_year(tab, 1931)
  expect kept(tab) == untended_until(1932)
}

test "years from that version's tab don't count if they'd rewrite a ring that she has grown since" {
  tab = open_with_old(save_of(untended_until(1928)))
  tab.click("Build a ramp")
  live_a_year(tab, 1928)
  tab.store(:local, "tortoise", save_of(untended_until(1931)))
  tab.reload()
  expect shows_tansy(tab, 1929, 2) and tab.has_text(css(".deeds"), "ramp")
}

test "years from that version's tab don't cost her the list or the switch, which it knows nothing of" {
  var tansy = instructed(untended_until(1928), [:keep_standing(:ramp)])
  tansy.set_fetching(true)
  tab = open_with(tansy)
  tab.store(:local, "tortoise", save_of(untended_until(1931)))
  tab.reload()
  expect shows_tansy(tab, 1931, 4) and plan(tab) == ["New ramp instructed"]
  live_a_year(tab, 1931)
  expect kept(tab).lines == tansy.lines and kept(tab).wants_fetching
}

test "a goodbye clears her old save, and nobody else's" {
  tab = open_with_old(old_text)
  if each(false, true) { live_a_year(tab, 1950) }
  say_goodbye(tab)
  expect tab.stored(:local, "tortoise") == json.encode(Saved {})
  tab.click("Hatch the egg")
  tab.click("Go into the garden")
  tab.store(:local, "tortoise", save_of(untended_until(1930)))
  say_goodbye(tab)
  expect tab.stored(:local, "tortoise") == save_of(untended_until(1930))
}
