// What the page saves, and every change that can be made to it.
import json { Json }
import ./garden { Chore }
import ./habits { live_by_habit, would_fetch }
import ./keepers { Keeper }
import ./life { Life, cost_of }
import ./lines { Line }
import ./weather { Season }

// `greeted` is the latest keeper whose note has been read.
pub data Saved is Json { life: Life? = none, greeted: Keeper? = none }

// Every tortoise has the same dates and keepers, so a deed has to name her by her seed.
pub type Change =
  | hatch(name: Text, seed: Int)
  | bring_back(Saved)
  | for_tortoise(seed: Int, deed: Deed)

pub type Deed =
  | greet(Keeper)
  | live_year(date: Int)
  | add_chore(date: Int, chore: Chore)
  | drop_chore(date: Int, chore: Chore)
  | skip_line_for(date: Int, chore: Chore)
  | write_line(Line)
  | strike_line(Line)
  | move_line(line: Line, above: Line?)
  | set_fetching(Bool)
  | leave_year_to(keeper: Keeper, left_in: Int)
  | part

pub fn Saved.apply(edit self, change: Change) {
  claim if old @life is some(was) {
    if change == :for_tortoise(was.seed, :part) {
      @life is none
    } else {
      @life is some(now) and carries_on(was, now)
    }
  }

  // She returns just as she was set aside.
  claim if old @life is none and change is :bring_back(returning) { self == returning }

  // A year passes just when it's asked for: for her, and by its own date or its own keeper,
  // unless that keeper would fetch you.
  claim if old @life is some(was) and @life is some(now) {
    is_asked = change == :for_tortoise(was.seed, :live_year(was.date()))
      or (change is :for_tortoise(seed, :leave_year_to(keeper, left_in))
        and seed == was.seed
        and keeper == was.keeper()
        and not would_fetch(was, left_in))
    now.age() == was.age() + if is_asked and was.age() < 100 { 1 } else { 0 }
  }

  // With the switch on, a keeper lives no hungry year but the one in which she was left to them.
  // One who stops leaves nothing behind, and none stops in that year, or with the switch off.
  claim if old @life is some(was)
      and @life is some(now)
      and change is :for_tortoise(seed, :leave_year_to(keeper, left_in)) {
    may_stop = was.wants_fetching and was.date() != left_in
    if now.age() > was.age() {
      not may_stop or every season: Season { now.years[was.age()].meals.during(season) is not none }
    } else {
      identical(self, old self) and (may_stop or seed != was.seed or not was.is_kept_by(keeper))
    }
  }

  // Whoever lives the year, she has a meal in every season whose card showed one.
  claim if old @life is some(was) and @life is some(now) and now.age() > was.age() {
    every season: Season {
      was.outlook().meals.during(season) is none
        or now.years[was.age()].meals.during(season) is not none
    }
  }

  // The switch stays as it was last set.
  claim if old @life is some(was) and @life is some(now) {
    now.wants_fetching
      == if change is :for_tortoise(seed, :set_fetching(is_on)) and seed == was.seed {
        is_on
      } else {
        was.wants_fetching
      }
  }

  // What was meant for another tortoise, or for another time in her life, changes nothing at all.
  claim if change is :for_tortoise(seed, deed) {
    identical(self, old self)
      or (old @life is some(was) and was.seed == seed and is_timely(deed, was))
  }

  // A chore for this very year is taken whenever there's time for it, and can always be cancelled.
  claim if old @life is some(was) and @life is some(now) and change is :for_tortoise(seed, deed) {
    if seed == was.seed and is_timely(deed, was) {
      match deed {
        :add_chore(_, chore) => if was.has_time_for(chore) { now.plan.has(chore) }
        :drop_chore(_, chore) => not now.plan.has(chore)
        :skip_line_for(_, chore) => not now.instructed().has(chore) and now.plan == was.plan
        else => true
      }
    }
  }

  // Only writing changes the list, so it passes to each new keeper. And writing changes nothing
  // else.
  claim if old @life is some(was) and @life is some(now) {
    if change is :for_tortoise(_, :write_line(_) | :strike_line(_) | :move_line(_, _)) {
      now.years == was.years and now.plan == was.plan
    } else {
      now.lines == was.lines
    }
  }

  // Whoever lives the year, its record has every chore that was planned for it.
  claim if old @life is some(was) and @life is some(now) and now.age() > was.age() {
    year = now.years[was.age()]
    year.instructed == was.instructed()
      and (every chore in was.plan { year.chores.has(chore) and not year.instructed.has(chore) })
      and every chore in was.instructed() { year.chores.has(chore) }
  }

  // No chore is added to a year, by you, a line or a habit, unless it has the afternoons for them
  // all. That goes for the plan as it now stands, and for a ring that has just grown.
  claim if old @life is some(was) and @life is some(now) {
    cost_of(now.chores(), now.keeper()) <= now.afternoons()
      or (now.age() == was.age() and every chore in now.chores() { was.plan.has(chore) })
  }

  claim if old @life is some(was) and @life is some(now) and now.age() > was.age() {
    year = now.years[was.age()]
    cost_of(year.chores, year.keeper) <= was.afternoons() or year.chores == was.plan
  }

  // Whatever has a line is touched only by that line, or by you.
  claim if old @life is some(was) and @life is some(now) and now.age() > was.age() {
    every chore in now.years[was.age()].chores {
      was.chores().has(chore) or not was.has_line_for(chore)
    }
  }

  match change {
    :bring_back(returning) => if @life is none { self = returning }
    :hatch(name, seed) => if @life is none { @life = Life(name, seed) }
    :for_tortoise(seed, deed) => if edit @life is some(life) and life.seed == seed {
      match deed {
        :greet(keeper) => if life.keeper() == keeper { @greeted = keeper }
        :live_year(date) => if life.date() == date { life.live_year() }
        :add_chore(date, chore) => if life.date() == date { _ = life.add_chore(chore) }
        :drop_chore(date, chore) => if life.date() == date { life.drop_chore(chore) }
        :skip_line_for(date, chore) => if life.date() == date { life.skip_line_for(chore) }
        :write_line(line) => life.write_line(line)
        :strike_line(line) => life.strike_line(line)
        :move_line(line, above) => life.move_line(line, above)
        :set_fetching(is_on) => life.set_fetching(is_on)
        :leave_year_to(keeper, left_in) => if life.is_kept_by(keeper)
            and not would_fetch(life, left_in) {
          live_by_habit(edit life)
        }
        :part => self = Saved {}
      }
    }
  }
}

spec fn is_timely(deed: Deed, life: Life) -> Bool {
  match deed {
    :live_year(date) | :add_chore(date, _) | :drop_chore(date, _) | :skip_line_for(date, _) =>
      date == life.date()
    :greet(keeper) | :leave_year_to(keeper, _) => keeper == life.keeper()
    :write_line(_) | :strike_line(_) | :move_line(_, _) | :set_fetching(_) | :part => true
  }
}

// She's the same tortoise, and has every year that she had.
pub spec fn carries_on(was: Life, now: Life) -> Bool {
  now.name == was.name
    and now.seed == was.seed
    and now.years.size >= was.years.size
    and now.years[..was.years.size] == was.years
}
