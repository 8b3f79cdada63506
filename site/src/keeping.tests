import test_tabs { BrowserTab, css }
import ./helpers { open_with, untended_until }

with test_tabs

fn saved_text(tab: BrowserTab) -> Text { tab.stored(:local, "tortoise") else panic("she's saved") }

test "a save that no keeper could have made is reported, and set aside when a new egg hatches" {
  (sound, forged) = each(
    (`"date":1929,"keeper":"edith"`, `"date":1929,"keeper":"dolly"`),
    (`"plan":[]`, `"plan":[{"build":"ramp"},{"build":"tunnel"},{"build":"plank"}]`),
    (`"front":22`, `"front":9000000000000000`),
  )
  tab = open_with(untended_until(1930))
  text = saved_text(tab).replace(sound, forged)
  tab.store(:local, "tortoise", text)
  tab.reload()
  expect tab.is_visible("The tortoise that was saved in this browser can't be read.")
  expect saved_text(tab) == text
  tab.click("Hatch the egg")
  expect tab.stored(:local, "tortoise.unread") == text
}
