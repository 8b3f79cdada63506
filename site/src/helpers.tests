import json
import test_tabs { BrowserTab, open_blank_tab }
import ./rules/life { Life }

pub fn open_with(life: Life) -> BrowserTab {
  tab = open_blank_tab()
  tab.store(:local, "tortoise", json.fill(`{"life": ?, "greeted": ?}`, life, life.keeper().name))
  tab.visit("/")
  tab
}

// A life in which nobody has lifted a finger.
pub fn untended_until(date: Int) -> Life {
  var life = Life("Tansy", 1)
  while life.date() < date { life.live_year() }
  life
}
