// The page's state: the tortoise that's being kept, and the ways to change it.
import json { Json }
import storage
import ./rules/garden { Chore }
import ./rules/habits { plan_by_habit }
import ./rules/keepers { Keeper }
import ./rules/life { Life }

// `greeted` is the latest keeper whose note has been read.
data Saved is Json { life: Life? = none, greeted: Keeper? = none }

live saved = storage.slot("tortoise", Saved {})
pub live life = @saved.value.life
pub live is_save_unreadable = @saved.is_unreadable
pub live has_new_keeper = @life is some(life) and @saved.value.greeted != life.keeper()

pub fn greet(keeper: Keeper) { @saved.change(it => it.greeted = keeper) }

pub fn hatch(name: Str) {
  hatchling = Life(name, Random.below(1_000_000))
  @saved.change(it => if it.life is none { it.life = hatchling })
}

// The date is the one that was on the screen, so a year that another tab has lived isn't followed
// by one that nobody planned.
pub fn live_year(date: Int) {
  @saved.change(it => if edit it.life is some(life) and life.date() == date { life.live_year() })
}

pub fn add_chore(chore: Chore) {
  @saved.change(it => if edit it.life is some(life) { _ = life.add_chore(chore) })
}

pub fn drop_chore(chore: Chore) {
  @saved.change(it => if edit it.life is some(life) { life.drop_chore(chore) })
}

// Lives one year in this keeper's own way. Returns whether they still have the tortoise after it.
pub fn leave_year_to(keeper: Keeper) -> Bool {
  @saved.change(it => {
    if edit it.life is some(life) and life.is_kept_by(keeper) {
      plan_by_habit(edit life)
      life.live_year()
      return life.is_kept_by(keeper)
    }

    false
  })
}

pub fn start_over() { @saved.set(Saved {}) }
