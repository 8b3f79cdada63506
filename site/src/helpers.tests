import json
import test_tabs { BrowserTab, css, open_tab, wait }
import ./rules/garden { Chore }
import ./rules/life { Life }
import ./rules/lines { Line }
import ./rules/plants { Plant }

pub fn save_of(life: Life) -> Text {
  json.fill(`{"life": ?, "greeted": ?}`, life, life.keeper().name)
}

pub fn open_with(life: Life) -> BrowserTab {
  // A test can reach `:unsent` only through a page that's open.
  tab = open_tab("/")
  tab.store(:unsent, "tortoise", save_of(life), is_heard: false)
  tab.reload()
  tab
}

// Lives whichever year the tab shows, without watching it.
pub fn live_a_year(tab: BrowserTab) {
  tab.click(css("footer .primary"))
  tab.click("Skip ahead")
  wait(1s)
}

// A life in which nobody has lifted a finger.
pub fn untended_until(date: Int, seed: Int = 1) -> Life {
  var life = Life("Tansy", seed)
  while life.date() < date { life.live_year() }
  life
}

// A life in which the doorstep has been sown with the same plant every year.
pub fn fed_until(date: Int, plant: Plant) -> Life {
  var life = Life("Tansy", 1)
  while life.date() < date {
    expect life.add_chore(:plant(:doorstep, plant))
    life.live_year()
  }

  life
}

// Reads her back with this plan, as if a version in which every year had the usual afternoons had
// saved it.
pub fn with_old_plan(life: Life, plan: List<Chore>) -> Life {
  (was, now) = (json.encode(life.plan), json.encode(plan))
  json.decode<Life>(json.encode(life).replace(`"plan":` + was, `"plan":` + now))
}

// The ticket's first three lines.
pub const ramp_violets_mallow: List<Line> = [
  :keep_standing(:ramp),
  :keep_planted(:rockery, :violets),
  :keep_planted(:sundial, :mallow),
]

pub const wilfs_lines: List<Line> = [
  :keep_standing(:ramp),
  :keep_planted(:rockery, :violets),
  :sleep_soundly,
  :keep_planted(:doorstep, :clover),
]

pub fn instructed(take life: Life, lines: [Line]) -> Life {
  for line in lines { life.write_line(line) }
  life
}

// Fills in the form in the list, which has to be open.
pub fn write(tab: BrowserTab, line: Line) {
  match line {
    :keep_planted(bed, plant) => {
      tab.type("New line", "Keep a plant in a bed")
      tab.type("Plant", plant.label)
      tab.type("Bed", bed.spot)
    }
    :keep_standing(crossing) => {
      tab.type("New line", "Keep a crossing standing")
      tab.type("Crossing", "The {crossing.label}")
    }
    :sleep_soundly => tab.type("New line", "See that she sleeps soundly")
  }

  tab.click("Write it down")
}
