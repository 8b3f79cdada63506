import json { Json }
import random
import test_tabs { BrowserTab, css, open_tab, wait }
import ../helpers { instructed, save_of, untended_until }
import ../rules/life { Life }

with test_tabs

// The version from before the afternoons followed the diary can't read her ring for 2001.
fn tansy() -> Life {
  var life = untended_until(2001)
  expect life.add_chore(:build(:ramp))
  while life.age() < 83 { life.live_year() }
  life.set_fetching(true)
  instructed(life, [:keep_planted(:doorstep, :clover)])
}

fn hatch(tab: BrowserTab, name: Str) {
  tab.type("Her name", name)
  tab.click("Hatch the egg")
  tab.click("Go into the garden")
}

// Hatches an egg on a version that can't read this save, and comes back to today's. The page is
// given a stand-in that it can't read either, so it's the storage library that picks the key.
fn hatch_over(tab: BrowserTab, save: Str, name: Str) {
  stand_in = "unreadable {name}"
  tab.store(:unsent, "tortoise", stand_in, is_heard: false)
  tab.reload()
  hatch(tab, name)
  key = tab.stored_keys(:unsent).first_where(it => tab.stored(:unsent, it) == stand_in)
  tab.store(:unsent, key else panic("it's set aside"), save, is_heard: false)
  tab.reload()
}

fn moss_over_tansy() -> BrowserTab {
  tab = open_tab("/")
  hatch_over(tab, save_of(tansy()), "Moss")
  tab
}

fn offers(tab: BrowserTab) -> List<Text> { tab.texts(css(".offer b")) }

fn keeps(tab: BrowserTab, who: Str) -> Bool { tab.has_text(css(".caption"), "{who}:") }

test "case 3: she's offered back, and returns whole once you've agreed to part with the hatchling" {
  set_time_limit(120s)
  tab = moss_over_tansy()
  expect keeps(tab, "Moss, with 0 rings") and offers(tab) == ["Tansy, with 83 rings,"]
  before = (tab.screen(), tab.stored(:unsent, "tortoise"))
  tab.click("Take her back")
  expect tab.is_visible("Part with Moss?")
  tab.click("Keep her")
  expect (tab.screen(), tab.stored(:unsent, "tortoise")) == before
  for label in ["Take her back", "Say goodbye"] { tab.click(label) }
  for _ in 0..2 {
    expect tab.is_visible("Live 2010") and keeps(tab, "Tansy, with 83 rings")
    expect tab.texts(css(".plan button")) == ["Clover by the doorstep instructed"]
    expect tab.is_checked("Fetch me if she'd go hungry") and offers(tab).is_empty()
    tab.reload()
  }
}

test "case 4: the offer outlasts other tortoises, and ends only with a yes to her own goodbye" {
  set_time_limit(120s)
  tab = moss_over_tansy()
  for label in ["Start over", "Say goodbye"] { tab.click(label) }
  expect tab.is_visible("Hatch the egg") and offers(tab) == ["Tansy, with 83 rings,"]
  hatch(tab, "Pebble")
  pebble = tab.stored(:unsent, "tortoise")
  for label in ["Say goodbye to her", "Keep her"] { tab.click(label) }
  expect offers(tab) == ["Tansy, with 83 rings,"]
  tab.click("Say goodbye to her")
  expect tab.is_visible("Part with Tansy?")
  tab.click("Say goodbye")
  for _ in 0..2 {
    expect offers(tab).is_empty() and keeps(tab, "Pebble, with 0 rings")
    expect tab.stored(:unsent, "tortoise") == pebble
    tab.reload()
  }
}

test "case 4: a save that's cut short is never offered, and is left alone" {
  tab = open_tab("/")
  cut_short = save_of(tansy())[..5000]
  hatch_over(tab, cut_short, "Moss")
  expect offers(tab).is_empty()
  for label in ["Start over", "Say goodbye"] { tab.click(label) }
  expect offers(tab).is_empty() and tab.stored(:unsent, "tortoise.unread") == cut_short
}

data Kept is Json { life: Life }

fn kept(tab: BrowserTab) -> Life {
  json.decode<Kept>(tab.stored(:unsent, "tortoise") else panic("she's saved")).life
}

fn live_a_year(tab: BrowserTab) {
  tab.click(css("footer .primary"))
  tab.click("Skip ahead")
  wait(1s)
}

fn offer_of(life: Life) -> Text { "{life.name}, with {life.age().with_noun("ring", "rings")}," }

type Step =
  | live_a_year
  | roll_back
  | damage_the_save
  | start_over
  | take_back
  | say_goodbye
  | reload

test "through any run of rollbacks, every tortoise can be had back whole until you part with her" {
  set_time_limit(300s)
  var rng = random.new(each(0..6)), waiting = List<Life>()
  tab = open_tab("/")
  hatch(tab, "Tansy")
  for turn in 0..20 {
    var expected: Life? = kept(tab)
    says_yes = rng.below(3) > 0
    answer = if says_yes { "Say goodbye" } else { "Keep her" }
    match Step.all[rng.below(Step.all.size)] {
      :live_a_year => {
        live_a_year(tab)
        if edit expected is some(life) { life.live_year() }
      }
      :roll_back => {
        waiting.push(kept(tab))
        hatch_over(tab, save_of(kept(tab)), "Egg {turn}")
        expected = none
      }
      :damage_the_save => {
        hatch_over(tab, save_of(kept(tab))[..30], "Egg {turn}")
        expected = none
      }
      :start_over => {
        for label in ["Start over", answer] { tab.click(label) }
        if says_yes {
          hatch(tab, "Egg {turn}")
          expected = none
        }
      }
      :take_back => if not waiting.is_empty() {
        for label in ["Take her back", answer] { tab.click(label) }
        if says_yes { expected = waiting.pop() }
      }
      :say_goodbye => if not waiting.is_empty() {
        for label in ["Say goodbye to her", answer] { tab.click(label) }
        if says_yes { _ = waiting.pop() }
      }
      :reload => tab.reload()
    }

    expect if expected is some(life) { kept(tab) == life } else { kept(tab).name == "Egg {turn}" }
    expect offers(tab).first() == waiting.last().map(offer_of)
  }

  for life in reverse waiting {
    for label in ["Take her back", "Say goodbye"] { tab.click(label) }
    expect kept(tab) == life
  }

  expect offers(tab).is_empty()
}
