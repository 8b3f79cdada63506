// The page's state: the tortoise that's being kept, and the ways to change it.
import json { Json }
import storage
import ./rules/garden { Chore }
import ./rules/habits { plan_by_habit }
import ./rules/keepers { Keeper }
import ./rules/life { Life }

// `greeted` is the latest keeper whose note has been read.
data Saved is Json { life: Life? = none, greeted: Keeper? = none }

live saved = storage.slot("tortoise", Saved {})
pub live life = @saved.value.life
pub live is_save_unreadable = @saved.is_unreadable
pub live has_new_keeper = @life is some(life) and @saved.value.greeted != life.keeper()

pub fn greet(keeper: Keeper) { save(:greet(keeper)) }

pub fn hatch(name: Str) { save(:hatch(name, Random.below(1_000_000))) }

// The date is the one that was on the screen, so a year that another tab has lived isn't followed
// by one that nobody planned.
pub fn live_year(date: Int) { save(:live_year(date)) }

pub fn add_chore(chore: Chore) { save(:add_chore(chore)) }

pub fn drop_chore(chore: Chore) { save(:drop_chore(chore)) }

// Lives one year in this keeper's own way. Returns whether they still have the tortoise after it.
pub fn leave_year_to(keeper: Keeper) -> Bool {
  save(:leave_year_to(keeper))
  @life is some(life) and life.is_kept_by(keeper)
}

// The seed is that of the tortoise who was named in the question, since another tab may have
// hatched a new one while it was being asked.
pub fn part_with(seed: Int) { save(:part_with(seed)) }

type Change =
  | greet(Keeper)
  | hatch(name: Text, seed: Int)
  | live_year(date: Int)
  | add_chore(Chore)
  | drop_chore(Chore)
  | leave_year_to(Keeper)
  | part_with(seed: Int)

// The claims in app.stet leave no other way to change what's saved.
fn save(change: Change) { @saved.change(it => it.apply(change)) }

fn Saved.apply(edit self, change: Change) {
  claim if old @life is some(was) {
    if change == :part_with(was.seed) {
      @life is none
    } else {
      @life is some(now) and carries_on(was, now)
    }
  }

  // A year passes just when it's asked for, by its own date or by its own keeper.
  claim if old @life is some(was) and @life is some(now) {
    is_asked = change == :live_year(was.date()) or change == :leave_year_to(was.keeper())
    now.age() == was.age() + if is_asked and was.age() < 100 { 1 } else { 0 }
  }

  match change {
    :greet(keeper) => @greeted = keeper
    :hatch(name, seed) => if @life is none { @life = Life(name, seed) }
    :live_year(date) => if edit @life is some(life) and life.date() == date { life.live_year() }
    :add_chore(chore) => if edit @life is some(life) { _ = life.add_chore(chore) }
    :drop_chore(chore) => if edit @life is some(life) { life.drop_chore(chore) }
    :leave_year_to(keeper) => if edit @life is some(life) and life.is_kept_by(keeper) {
      plan_by_habit(edit life)
      life.live_year()
    }
    :part_with(seed) => if @life?.seed == seed { self = Saved {} }
  }
}

// She's the same tortoise, and has every year that she had.
spec fn carries_on(was: Life, now: Life) -> Bool {
  now.name == was.name
    and now.seed == was.seed
    and now.years.size >= was.years.size
    and now.years[..was.years.size] == was.years
}
