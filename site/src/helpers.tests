import json
import test_tabs { BrowserTab, open_tab }
import ./rules/life { Life }
import ./rules/plants { Plant }

pub fn save_of(life: Life) -> Text {
  json.fill(`{"life": ?, "greeted": ?}`, life, life.keeper().name)
}

pub fn open_with(life: Life) -> BrowserTab {
  // A test can reach `:unsent` only through a page that's open.
  tab = open_tab("/")
  tab.store(:unsent, "tortoise", save_of(life), is_heard: false)
  tab.reload()
  tab
}

// A life in which nobody has lifted a finger.
pub fn untended_until(date: Int) -> Life {
  var life = Life("Tansy", 1)
  while life.date() < date { life.live_year() }
  life
}

// A life in which the doorstep has been sown with the same plant every year.
pub fn fed_until(date: Int, plant: Plant) -> Life {
  var life = Life("Tansy", 1)
  while life.date() < date {
    expect life.add_chore(:plant(:doorstep, plant))
    life.live_year()
  }

  life
}
