import json { Json }
import test_tabs { BrowserTab, css, open_tab, wait }
import ./rules/garden { Chore }
import ./rules/life { Life }
import ./rules/lines { Line }
import ./rules/plants { Plant }

pub fn save_of(life: Life) -> Text {
  json.fill(`{"life": ?, "greeted": ?}`, life, life.keeper().name)
}

pub fn open_with(life: Life) -> BrowserTab {
  // A test can reach `:unsent` only through a page that's open.
  tab = open_tab("/")
  tab.store(:unsent, "tortoise", save_of(life), is_heard: false)
  tab.reload()
  tab
}

pub fn saved_text(tab: BrowserTab) -> Text {
  tab.stored(:unsent, "tortoise") else panic("she's saved")
}

data Kept is Json { life: Life }

// The tortoise that storage holds, whatever the tab shows.
pub fn try_kept(tab: BrowserTab) -> Life? {
  json.try_decode<Kept>(try tab.stored(:unsent, "tortoise"))?.life
}

pub fn kept(tab: BrowserTab) -> Life { try_kept(tab) else panic("she's saved, and can be read") }

pub const fetch_switch = "Fetch me if she'd go hungry"

pub fn date_shown(tab: BrowserTab) -> Int {
  tab.texts(css("hgroup h2"))[0].to_int() else panic("the heading is a date")
}

pub fn plan(tab: BrowserTab) -> List<Text> { tab.texts(css(".plan button")) }

// What the ring that's shown says that its keeper did.
pub fn deeds(tab: BrowserTab) -> Text { tab.texts(css(".deeds"))[0].cut('.').0 }

// Lives the year without watching it, and waits for the time buttons to be ready again.
pub fn live_a_year(tab: BrowserTab, date: Int) {
  tab.click("Live {date}")
  tab.click("Skip ahead")
  wait(1s)
}

// A life in which nobody has lifted a finger.
pub fn untended_until(date: Int, seed: Int = 1) -> Life {
  var life = Life("Tansy", seed)
  while life.date() < date { life.live_year() }
  life
}

// A life in which the doorstep has been sown with the same plant every year.
pub fn fed_until(date: Int, plant: Plant) -> Life {
  var life = Life("Tansy", 1)
  while life.date() < date {
    expect life.add_chore(:plant(:doorstep, plant))
    life.live_year()
  }

  life
}

// Reads her back with this plan, as if a version in which every year had the usual afternoons had
// saved it.
pub fn with_old_plan(life: Life, plan: List<Chore>) -> Life {
  (was, now) = (json.encode(life.plan), json.encode(plan))
  json.decode<Life>(json.encode(life).replace(`"plan":` + was, `"plan":` + now))
}

// In 1927, Edith has the afternoons for the first two of these.
pub const ramp_violets_mallow: List<Line> = [
  :keep_standing(:ramp),
  :keep_planted(:rockery, :violets),
  :keep_planted(:sundial, :mallow),
]

pub const wilfs_lines: List<Line> = [
  :keep_standing(:ramp),
  :keep_planted(:rockery, :violets),
  :sleep_soundly,
  :keep_planted(:doorstep, :clover),
]

pub fn instructed(take life: Life, lines: [Line]) -> Life {
  for line in lines { life.write_line(line) }
  life
}

// Fills in the form in the list, which has to be open.
pub fn write(tab: BrowserTab, line: Line) {
  match line {
    :keep_planted(bed, plant) => {
      tab.type("New line", "Keep a plant in a bed")
      tab.type("Plant", plant.label)
      tab.type("Bed", bed.spot)
    }
    :keep_standing(crossing) => {
      tab.type("New line", "Keep a crossing standing")
      tab.type("Crossing", "The {crossing.label}")
    }
    :sleep_soundly => tab.type("New line", "See that she sleeps soundly")
  }

  tab.click("Write it down")
}
