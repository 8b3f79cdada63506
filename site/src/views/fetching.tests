import test_tabs { BrowserTab, css, open_tab, wait }
import ../helpers { fetch_switch, open_with, save_of, untended_until }

with test_tabs

const dolly = "Leave it to Dolly till 1974"

fn notice(tab: BrowserTab) -> List<Text> { tab.texts(css(".fetched")) }

fn lawn_in(seasons: Str) -> List<Text> {
  ["Dolly has fetched you, because Tansy would have only lawn grass in {seasons}."]
}

fn fetched_in_1964() -> BrowserTab {
  tab = open_with(untended_until(1963))
  tab.click(fetch_switch)
  expect notice(tab).is_empty()
  tab.click(dolly)
  wait(10s)
  tab
}

test "you're fetched before a hungry year, and can insist on it" {
  tab = fetched_in_1964()
  expect tab.is_visible("Live 1964") and tab.has_text(css(".caption"), "with 37 rings")
  expect tab.count(css(".plan button")) == 0 and notice(tab) == lawn_in("spring and autumn")
  tab.click(dolly)
  wait(10s)
  expect tab.is_visible("Live 1965") and notice(tab) == lawn_in("spring and autumn")
}

test "the notice follows the plan, and once she's fed, time runs on to the next keeper" {
  set_time_limit(120s)
  tab = fetched_in_1964()
  for label in ["Doorstep bed", "Violets"] { tab.click(label) }
  expect notice(tab) == lawn_in("autumn")
  for label in ["Doorstep bed", "Clover"] { tab.click(label) }
  expect notice(tab).is_empty()
  tab.click(dolly)
  wait(10s)
  expect tab.texts(css("dialog h2")) == ["Nirmala Shah, botanist"]
}

test "living a hungry year by hand isn't stopped, and ends the notice" {
  tab = fetched_in_1964()
  tab.click("Live 1964")
  tab.click("Skip ahead")
  expect tab.is_visible("Live 1965") and notice(tab).is_empty()
}

test "the switch is off at first, is saved with her, and is off again for a new egg" {
  tab = open_with(untended_until(1963))
  expect not tab.is_checked(fetch_switch)
  tab.click(fetch_switch)
  tab.reload()
  expect tab.is_checked(fetch_switch)
  for label in ["Start over", "Say goodbye", "Hatch the egg", "Go into the garden"] {
    tab.click(label)
  }

  expect not tab.is_checked(fetch_switch)
}

test "turning the switch on while a keeper has her stops the very next hungry year" {
  tab = open_with(untended_until(1963))
  tab.click(dolly)
  wait(1s)
  tab.click(fetch_switch)
  wait(10s)
  expect tab.is_visible("Live 1965") and notice(tab) == lawn_in("spring and autumn")
}

test "two tabs that leave her in one year insist on that year alone" {
  first = open_with(untended_until(1963))
  first.click(fetch_switch)
  second = open_tab("/")
  for tab in [first, second] { tab.click(dolly) }
  wait(10s)
  for tab in [first, second] {
    expect tab.is_visible("Live 1964") and notice(tab) == lawn_in("spring and autumn")
  }
}

test "a press in a tab that has missed some years doesn't insist on a year that it never showed" {
  tab = open_with(untended_until(1963))
  var later = untended_until(1966)
  later.set_fetching(true)
  tab.store(:unsent, "tortoise", save_of(later), is_heard: false)
  tab.click(dolly)
  wait(10s)
  expect tab.is_visible("Live 1966") and notice(tab) == lawn_in("spring and autumn")
}

test "a keeper who has forgotten the garden names all three seasons" {
  tab = open_with(untended_until(1994))
  for label in [fetch_switch, "Leave it to Gareth till 2002"] { tab.click(label) }
  wait(10s)
  expect notice(tab) == [
    "Gareth has fetched you, because Tansy would have only lawn grass in spring, summer and autumn.",
  ]
}

test "Edith doesn't fetch you about the autumn meal that 1928's card shows, or dig it up" {
  tab = open_with(untended_until(1927))
  if each(true, false) { tab.click(fetch_switch) }
  tab.click("Leave it to Edith till 1939")
  wait(1s)
  expect notice(tab).is_empty()
  expect tab.texts(css(".memory h3")) == ["1928 · Edith Marlowe, schoolmistress"]
  expect tab.texts(css(".memory li"))[2].ends_with("autumn: Dandelions by the doorstep")
}
