import json
import random
import test_tabs { BrowserTab, css, open_tab, wait }
import ../helpers {
  date_shown, fetch_switch, instructed, kept, live_a_year, open_with, plan, save_of, untended_until,
}
import ../rules/life { Life }

with test_tabs

// The version from before the afternoons followed the diary can't read her ring for 2001.
fn tansy() -> Life {
  var life = untended_until(2001)
  expect life.add_chore(:build(:ramp))
  while life.age() < 83 { life.live_year() }
  life.set_fetching(true)
  instructed(life, [:keep_planted(:doorstep, :clover)])
}

fn hatch(tab: BrowserTab, name: Str) {
  tab.type("Her name", name)
  tab.click("Hatch the egg")
  tab.click("Go into the garden")
}

// Hatches an egg on a version that can't read this save, and comes back to today's. The page is
// given a stand-in that it can't read either, so it's the storage library that picks the key.
fn hatch_over(tab: BrowserTab, save: Str, name: Str) {
  stand_in = "unreadable {name}"
  tab.store(:unsent, "tortoise", stand_in, is_heard: false)
  tab.reload()
  hatch(tab, name)
  key = tab.stored_keys(:unsent).first_where(it => tab.stored(:unsent, it) == stand_in)
  tab.store(:unsent, key else panic("it's set aside"), save, is_heard: false)
  tab.reload()
}

fn moss_over_tansy() -> BrowserTab {
  tab = open_tab("/")
  hatch_over(tab, save_of(tansy()), "Moss")
  tab
}

fn offers(tab: BrowserTab) -> List<Text> { tab.texts(css(".offer b")) }

fn keeps(tab: BrowserTab, who: Str) -> Bool { tab.has_text(css(".caption"), "{who}:") }

test "she's offered back, and returns whole once you've agreed to part with the hatchling" {
  set_time_limit(120s)
  tab = moss_over_tansy()
  expect keeps(tab, "Moss, with 0 rings") and offers(tab) == ["Tansy, with 83 rings,"]
  before = (tab.screen(), tab.stored(:unsent, "tortoise"))
  tab.click("Take her back")
  expect tab.is_visible("Part with Moss?")
  tab.click("Keep her")
  expect (tab.screen(), tab.stored(:unsent, "tortoise")) == before
  for label in ["Take her back", "Say goodbye"] { tab.click(label) }
  for _ in 0..2 {
    expect tab.is_visible("Live 2010") and keeps(tab, "Tansy, with 83 rings")
    expect plan(tab) == ["Clover by the doorstep instructed"]
    expect tab.is_checked(fetch_switch) and offers(tab).is_empty()
    tab.reload()
  }
}

test "the offer outlasts other tortoises, and ends only with a yes to her own goodbye" {
  set_time_limit(120s)
  tab = moss_over_tansy()
  for label in ["Start over", "Say goodbye"] { tab.click(label) }
  expect tab.is_visible("Hatch the egg") and offers(tab) == ["Tansy, with 83 rings,"]
  hatch(tab, "Pebble")
  pebble = tab.stored(:unsent, "tortoise")
  for label in ["Say goodbye to her", "Keep her"] { tab.click(label) }
  expect offers(tab) == ["Tansy, with 83 rings,"]
  tab.click("Say goodbye to her")
  expect tab.is_visible("Part with Tansy?")
  tab.click("Say goodbye")
  for _ in 0..2 {
    expect offers(tab).is_empty() and keeps(tab, "Pebble, with 0 rings")
    expect tab.stored(:unsent, "tortoise") == pebble
    tab.reload()
  }
}

test "each question names who would go and what would follow, and a no changes nothing" {
  set_time_limit(120s)
  tab = moss_over_tansy()
  live_a_year(tab, 1927)
  for (button, question, detail) in [
    (
      "Start over",
      "Part with Moss?",
      "Her shell will be forgotten, and you'll begin again with a new egg.",
    ),
    (
      "Take her back",
      "Part with Moss?",
      "Her shell of 1 ring will be forgotten, and Tansy will take her place.",
    ),
    (
      "Say goodbye to her",
      "Part with Tansy?",
      "Her shell of 83 rings will be forgotten, and she won't be offered again.",
    ),
  ] {
    tab.click(button)
    expect tab.texts(css("dialog h2, dialog p")) == [question, detail]
    tab.click("Keep her")
    expect keeps(tab, "Moss, with 1 ring") and offers(tab) == ["Tansy, with 83 rings,"]
  }
}

test "she returns to where she was, whether that's the ending or a note that's still unread" {
  set_time_limit(120s)
  tab = open_tab("/")
  tab.store(:unsent, "tortoise.unread", save_of(untended_until(2027)))
  expect tab.is_visible("Hatch the egg") and offers(tab) == ["Tansy, with 100 rings,"]
  tab.click("Take her back")
  expect tab.is_visible("Tansy is a hundred") and tab.count(css("dialog")) == 0

  var moss = Life("Moss", 2)
  while moss.date() < 1940 { moss.live_year() }
  tab.store(:unsent, "tortoise.unread.2", json.fill(`{"life": ?, "greeted": "edith"}`, moss))
  expect tab.texts(css(".offer:has(~ .ending) b")) == ["Moss, with 13 rings,"]
  for label in ["Take her back", "Say goodbye"] { tab.click(label) }
  expect date_shown(tab) == 1940 and tab.texts(css("dialog h2")) == ["Wilf Harker, evacuee"]
}

test "a save that's cut short is never offered, and is left alone" {
  tab = open_tab("/")
  cut_short = save_of(tansy())[..5000]
  hatch_over(tab, cut_short, "Moss")
  expect offers(tab).is_empty()
  for label in ["Start over", "Say goodbye"] { tab.click(label) }
  expect offers(tab).is_empty() and tab.stored(:unsent, "tortoise.unread") == cut_short
}

fn young_tansy() -> Life { untended_until(1930) }

fn moss_over_young_tansy() -> BrowserTab {
  tab = open_tab("/")
  hatch_over(tab, save_of(young_tansy()), "Moss")
  tab
}

test "from the cover she's taken back with no question, and a save that can't be read is kept" {
  set_time_limit(120s)
  tab = moss_over_young_tansy()
  tab.store(:unsent, "tortoise", "broken")
  tab.reload()
  tab.click("Take her back")
  expect kept(tab) == young_tansy() and tab.count(css("dialog")) == 0 and offers(tab).is_empty()
  expect tab.stored(:unsent, "tortoise.unread.2") == "broken"
}

test "taken back in a full browser, she stays set aside until she's saved or parted with" {
  set_time_limit(120s)
  tab = moss_over_young_tansy()
  tab.set_storage_full(true)
  for label in ["Take her back", "Say goodbye"] { tab.click(label) }
  live_a_year(tab, 1930)
  expect keeps(tab, "Tansy, with 4 rings") and offers(tab).is_empty()
  expect tab.has_text(css(".unsaved"), "Tansy isn't saved")
  tab.set_storage_full(false)
  then = each("leave", "wait", "part")
  if then == "wait" { wait(5s) }
  if then != "leave" {
    for label in ["Start over", "Say goodbye"] { tab.click(label) }
  }

  tab.reload()
  expect offers(tab).first() == if then == "leave" { "Tansy, with 3 rings," } else { none }
}

test "a yes costs no tortoise but the one that it named, and none if the offer has gone" {
  set_time_limit(120s)
  tab = moss_over_young_tansy()
  tab.click("Take her back")
  is_heard = each(true, false)
  if each(true, false) {
    pebble = Life("Pebble", 2)
    tab.store(:unsent, "tortoise", save_of(pebble), is_heard: is_heard)
    tab.click("Say goodbye")
    expect kept(tab) == pebble and offers(tab) == ["Tansy, with 3 rings,"]
  } else {
    tab.store(:unsent, "tortoise.unread", "\{}", is_heard: is_heard)
    tab.click("Say goodbye")
    expect kept(tab).name == "Moss" and offers(tab).is_empty() and tab.count(css("dialog")) == 0
  }
}

test "two tabs that both take her back lose no year that she has lived since" {
  set_time_limit(120s)
  (first, second) = (moss_over_young_tansy(), open_tab("/"))
  for tab in [first, second] { tab.click("Take her back") }
  first.click("Say goodbye")
  live_a_year(first, 1930)
  second.click("Say goodbye")
  expect offers(second).is_empty()
  expect keeps(second, "Tansy, with 4 rings") and kept(first) == untended_until(1931)
}

test "she's offered in place of her own younger self, and of a namesake" {
  set_time_limit(120s)
  tab = open_with(each(untended_until(1928), untended_until(1935, seed: 2)))
  tab.store(:unsent, "tortoise.unread", save_of(young_tansy()))
  live_a_year(tab, date_shown(tab))
  expect offers(tab) == ["Tansy, with 3 rings,"]
  for label in ["Take her back", "Say goodbye"] { tab.click(label) }
  expect kept(tab) == young_tansy() and offers(tab).is_empty()
}

test "the tenth to be set aside is later than the ninth" {
  tab = open_with(young_tansy())
  for i in [9, 10] {
    tab.store(:unsent, "tortoise.unread.{i}", save_of(Life("Egg {i}", i)))
  }

  expect offers(tab) == ["Egg 10, with 0 rings,"]
}

test "no year passes behind either question" {
  set_time_limit(120s)
  tab = moss_over_young_tansy()
  tab.click("Leave it to Edith till 1939")
  tab.click(each("Take her back", "Say goodbye to her"))
  wait(10s)
  expect kept(tab).age() == 0
}

test "the offer fits a phone with the widest name, and leaves the time buttons on a laptop's screen" {
  set_time_limit(120s)
  tab = open_with(young_tansy())
  tab.store(:unsent, "tortoise.unread", save_of(Life("W".repeat(20), 2)))
  tab.resize(1280, 720)
  buttons = tab.bounding_box(css(".visit footer"))
  expect buttons.y + buttons.height <= 720.0
  tab.resize(320, 640)
  expect not tab.overflows_horizontally(css("html"))
  for label in ["Start over", "Say goodbye", "Say goodbye to her"] { tab.click(label) }
  expect not tab.overflows_horizontally(css("html, dialog"))
}

fn offer_of(life: Life) -> Text { "{life.name}, with {life.age().with_noun("ring", "rings")}," }

type Step =
  | live_a_year
  | roll_back
  | damage_the_save
  | start_over
  | take_back
  | say_goodbye
  | reload

test "through any run of rollbacks, every tortoise can be had back whole until you part with her" {
  set_time_limit(300s)
  var rng = random.new(each(0..6)), waiting = List<Life>()
  tab = open_tab("/")
  hatch(tab, "Tansy")
  for turn in 0..20 {
    var expected: Life? = kept(tab)
    says_yes = rng.below(3) > 0
    answer = if says_yes { "Say goodbye" } else { "Keep her" }
    match Step.all[rng.below(Step.all.size)] {
      :live_a_year => {
        live_a_year(tab, date_shown(tab))
        if edit expected is some(life) { life.live_year() }
      }
      :roll_back => {
        waiting.push(kept(tab))
        hatch_over(tab, save_of(kept(tab)), "Egg {turn}")
        expected = none
      }
      :damage_the_save => {
        hatch_over(tab, save_of(kept(tab))[..30], "Egg {turn}")
        expected = none
      }
      :start_over => {
        for label in ["Start over", answer] { tab.click(label) }
        if says_yes {
          hatch(tab, "Egg {turn}")
          expected = none
        }
      }
      :take_back => if not waiting.is_empty() {
        for label in ["Take her back", answer] { tab.click(label) }
        if says_yes { expected = waiting.pop() }
      }
      :say_goodbye => if not waiting.is_empty() {
        for label in ["Say goodbye to her", answer] { tab.click(label) }
        if says_yes { _ = waiting.pop() }
      }
      :reload => tab.reload()
    }

    expect if expected is some(life) { kept(tab) == life } else { kept(tab).name == "Egg {turn}" }
    expect offers(tab).first() == waiting.last().map(offer_of)
  }

  for life in reverse waiting {
    for label in ["Take her back", "Say goodbye"] { tab.click(label) }
    expect kept(tab) == life
  }

  expect offers(tab).is_empty()
}
