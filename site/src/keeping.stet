// The page's state: the tortoise that's being kept, and the ways to change it.
import json { Json }
import storage
import ./rules/garden { Chore }
import ./rules/habits { live_by_habit, would_fetch }
import ./rules/keepers { Keeper }
import ./rules/life { Life, cost_of }
import ./rules/lines { Line }
import ./rules/weather { Season }

const time_between_tries = 5s

// `greeted` is the latest keeper whose note has been read.
data Saved is Json { life: Life? = none, greeted: Keeper? = none }

// Only `:unsent` outlasts a killed browser. This is none until the first change, and never after,
// so a goodbye can't be mistaken for a tortoise who has yet to be moved here.
live new_save = storage.slot<Saved?>("tortoise", none, area: :unsent, shows_notice: false)

// Where earlier versions of the page kept her.
live old_save = storage.slot("tortoise", Saved {})

// A new save that can't be read may have later years, so the old one doesn't stand in for it.
live inherited = if @new_save.is_unreadable { Saved {} } else { @old_save.value }
live saved = latest(@new_save.value, @inherited)

pub live life = @saved.life

pub live is_save_unreadable =
  @new_save.is_unreadable or (@new_save.value is none and @old_save.is_unreadable)

// Whether a reload would lose what the page shows. A tab goes on with the tortoise that it has when
// her save stops being readable.
pub live is_unsaved = @new_save.has_failed or (@life is not none and @new_save.is_unreadable)

// Any change saves the whole of her, but at the ending there's none left to make.
task save_once_there_is_room {
  run while @new_save.has_failed

  loop {
    await sleep(time_between_tries)
    save(:nothing)
  }
}

// Before a version of the page saves over a text that it can't read, the slot copies that to the
// first free one of "tortoise.unread", "tortoise.unread.2" and so on.
const aside_prefix = "tortoise.unread"

data SetAside { key: Text, saved: Saved }

var set_aside = read_set_aside()
live other_tabs = storage.watch(aside_prefix, on.outside_change: @set_aside = read_set_aside())
live offer = offer_among(@set_aside, @life)
pub live offered = @offer?.life

// Those that can be read now, from the earliest to the latest.
fn read_set_aside() -> List<SetAside> {
  var found = List<SetAside>()
  for key in Storage.keys(:unsent).sorted_by(it => (it.size, it[..])) {
    if key.starts_with(aside_prefix)
        and Storage.get(:unsent, key) is some(text)
        and json.try_decode<Saved>(text) is some(saved) {
      found.push(SetAside { key, saved })
    }
  }

  found
}

pub live has_new_keeper = @life is some(life) and @saved.greeted != life.keeper()

pub fn hatch(name: Str) { save(:hatch(name, Random.below(1_000_000))) }

// Each of these takes the life that was on the screen, which another tab may have changed since.
pub fn greet(shown: Life) { save(:for_tortoise(shown.seed, :greet(shown.keeper()))) }

pub fn live_year(shown: Life) { save(:for_tortoise(shown.seed, :live_year(shown.date()))) }

pub fn add_chore(shown: Life, chore: Chore) {
  save(:for_tortoise(shown.seed, :add_chore(shown.date(), chore)))
}

pub fn drop_chore(shown: Life, chore: Chore) {
  save(:for_tortoise(shown.seed, :drop_chore(shown.date(), chore)))
}

pub fn skip_line_for(shown: Life, chore: Chore) {
  save(:for_tortoise(shown.seed, :skip_line_for(shown.date(), chore)))
}

// Takes a chore off the plan, whether it's your own or an instructed one.
pub fn cancel(shown: Life, chore: Chore) {
  if shown.plan.has(chore) { drop_chore(shown, chore) } else { skip_line_for(shown, chore) }
}

// The list isn't for any one year, so these name no date.
pub fn write_line(shown: Life, line: Line) { save(:for_tortoise(shown.seed, :write_line(line))) }

pub fn strike_line(shown: Life, line: Line) { save(:for_tortoise(shown.seed, :strike_line(line))) }

pub fn move_line(shown: Life, line: Line, above: Line?) {
  save(:for_tortoise(shown.seed, :move_line(line, above)))
}

pub fn set_fetching(shown: Life, is_on: Bool) {
  save(:for_tortoise(shown.seed, :set_fetching(is_on)))
}

// Lives one year in her keeper's own way, unless they'd fetch you instead. `shown` is the life as
// it was when she was left to them. Returns whether they still have her.
pub fn leave_year_to_keeper(shown: Life) -> Bool {
  save(:for_tortoise(shown.seed, :leave_year_to(shown.keeper(), shown.date())))
  @life is some(life) and life.seed == shown.seed and life.is_kept_by(shown.keeper())
}

// The seed is that of the tortoise who was named in the question.
pub fn part_with(seed: Int) { save(:for_tortoise(seed, :part)) }

// `present` is the seed of the tortoise that you've agreed to part with for her, if there was one.
pub fn take_back(shown: Life, present: Int?) {
  @set_aside = read_set_aside()
  returning = copy @offer else return
  if returning.life != shown { return }
  if present is some(seed) { part_with(seed) }
  save(:bring_back(returning))
}

pub fn part_with_offered(shown: Life) { save(:part_with_offered(shown)) }

// Every tortoise has the same dates and keepers, so a deed has to name her by her seed.
type Change =
  | nothing
  | hatch(name: Text, seed: Int)
  | bring_back(Saved)
  | part_with_offered(Life)
  | for_tortoise(seed: Int, deed: Deed)

type Deed =
  | greet(Keeper)
  | live_year(date: Int)
  | add_chore(date: Int, chore: Chore)
  | drop_chore(date: Int, chore: Chore)
  | skip_line_for(date: Int, chore: Chore)
  | write_line(Line)
  | strike_line(Line)
  | move_line(line: Line, above: Line?)
  | set_fetching(Bool)
  | leave_year_to(keeper: Keeper, left_in: Int)
  | part

// The claims in app.stet leave no other way to change what's saved.
fn save(change: Change) {
  if change is :part_with_offered(life) { return clear_copies_of(life) }
  if change is :for_tortoise(seed, :part) and @life is some(life) and life.seed == seed {
    clear_copies_of(life)
  }

  @old_save.read_again()
  earlier = @inherited

  // A goodbye clears her old save too, and first, which makes room in a browser that's full.
  if change is :for_tortoise(_, :part) { @old_save.change(it => it.apply(change)) }
  @new_save.change(it => {
    var next = latest(it, earlier)
    next.apply(change)
    it = next
  })

  // One who's been taken back stays set aside too, until she's safely saved.
  if not @is_unsaved and @life is some(life) { clear_copies_of(life) }
}

// Empties each set-aside save that has no ring but hers. Its key stays taken, so that the next one
// to be set aside still comes last.
fn clear_copies_of(life: Life) {
  for aside in read_set_aside() {
    if aside.saved.is_copy_of(life) { _ = Storage.set(:unsent, aside.key, json.encode(Saved {})) }
  }

  @set_aside = read_set_aside()
}

fn Saved.is_copy_of(self, life: Life) -> Bool {
  claim result == (@life is some(was) and carries_on(was, life))

  @life is some(was)
    and (was.name, was.seed) == (life.name, life.seed)
    and was.age() <= life.age()
    and life.years[..was.age()] == was.years
}

// The latest tortoise to be set aside, unless she's here already with every ring.
fn offer_among(set_aside: [SetAside], present: Life?) -> Saved? {
  claim if result is some(offer) {
    offer.life is not none and any aside in set_aside { aside.saved == offer }
  }

  // There's an offer for as long as any ring is set aside and nowhere else.
  claim if result is none {
    every aside in set_aside {
      if aside.saved.life is some(was) { present is some(now) and carries_on(was, now) }
    }
  }

  for aside in reverse set_aside {
    is_here = present is some(life) and aside.saved.is_copy_of(life)
    if aside.saved.life is not none and not is_here { return aside.saved }
  }

  none
}

// Which of her two saves the page goes by. A tab that has been open since an earlier version still
// writes the old one, so that counts again if it has gone on from every year in the new one. That
// version knows nothing of the list or the switch, so she keeps those from the new one.
fn latest(newer: Saved?, earlier: Saved) -> Saved {
  claim if newer is none { result == earlier }
  claim if newer is some(kept) {
    is_ahead = kept.life is some(was)
      and earlier.life is some(now)
      and carries_on(was, now)
      and now.age() > was.age()
    if is_ahead {
      result.greeted == earlier.greeted
        and result.life is some(chosen)
        and earlier.life is some(ahead)
        and (chosen.name, chosen.seed) == (ahead.name, ahead.seed)
        and chosen.years == ahead.years
        and chosen.plan == ahead.plan
    } else {
      result == kept
    }
  }

  // Whatever the old save holds, it takes no year or line from her, and doesn't bring her back.
  claim if newer is some(kept) {
    if kept.life is some(was) {
      result.life is some(now)
        and carries_on(was, now)
        and now.lines == was.lines
        and now.wants_fetching == was.wants_fetching
    } else {
      result.life is none
    }
  }

  kept = newer else return earlier
  (some(moved), some(other)) = (kept.life, earlier.life) else return kept
  is_same_tortoise = other.seed == moved.seed and other.name == moved.name
  has_gone_on = other.age() > moved.age() and other.years[..moved.age()] == moved.years
  if is_same_tortoise and has_gone_on {
    Saved { ..earlier, life: other.instructed_like(moved) }
  } else {
    kept
  }
}

fn Saved.apply(edit self, change: Change) {
  claim if old @life is some(was) {
    if change == :for_tortoise(was.seed, :part) {
      @life is none
    } else {
      @life is some(now) and carries_on(was, now)
    }
  }

  // She returns just as she was set aside.
  claim if old @life is none and change is :bring_back(returning) { self == returning }

  // A year passes just when it's asked for: for her, and by its own date or its own keeper,
  // unless that keeper would fetch you.
  claim if old @life is some(was) and @life is some(now) {
    is_asked = change == :for_tortoise(was.seed, :live_year(was.date()))
      or (change is :for_tortoise(seed, :leave_year_to(keeper, left_in))
        and seed == was.seed
        and keeper == was.keeper()
        and not would_fetch(was, left_in))
    now.age() == was.age() + if is_asked and was.age() < 100 { 1 } else { 0 }
  }

  // With the switch on, a keeper lives no hungry year but the one in which she was left to them.
  // One who stops leaves nothing behind, and none stops in that year, or with the switch off.
  claim if old @life is some(was)
      and @life is some(now)
      and change is :for_tortoise(seed, :leave_year_to(keeper, left_in)) {
    may_stop = was.wants_fetching and was.date() != left_in
    if now.age() > was.age() {
      not may_stop or every season: Season { now.years[was.age()].meals.during(season) is not none }
    } else {
      identical(self, old self) and (may_stop or seed != was.seed or not was.is_kept_by(keeper))
    }
  }

  // Whoever lives the year, she has a meal in every season whose card showed one.
  claim if old @life is some(was) and @life is some(now) and now.age() > was.age() {
    every season: Season {
      was.outlook().meals.during(season) is none
        or now.years[was.age()].meals.during(season) is not none
    }
  }

  // The switch stays as it was last set.
  claim if old @life is some(was) and @life is some(now) {
    now.wants_fetching
      == if change is :for_tortoise(seed, :set_fetching(is_on)) and seed == was.seed {
        is_on
      } else {
        was.wants_fetching
      }
  }

  // What was meant for another tortoise, or for another time in her life, changes nothing at all.
  claim if change is :for_tortoise(seed, deed) {
    identical(self, old self)
      or (old @life is some(was) and was.seed == seed and is_timely(deed, was))
  }

  // A chore for this very year is taken whenever there's time for it, and can always be cancelled.
  claim if old @life is some(was) and @life is some(now) and change is :for_tortoise(seed, deed) {
    if seed == was.seed and is_timely(deed, was) {
      match deed {
        :add_chore(_, chore) => if was.has_time_for(chore) { now.plan.has(chore) }
        :drop_chore(_, chore) => not now.plan.has(chore)
        :skip_line_for(_, chore) => not now.instructed().has(chore) and now.plan == was.plan
        else => true
      }
    }
  }

  // Only writing changes the list, so it passes to each new keeper. And writing changes nothing
  // else.
  claim if old @life is some(was) and @life is some(now) {
    if change is :for_tortoise(_, :write_line(_) | :strike_line(_) | :move_line(_, _)) {
      now.years == was.years and now.plan == was.plan
    } else {
      now.lines == was.lines
    }
  }

  // Whoever lives the year, its record has every chore that was planned for it.
  claim if old @life is some(was) and @life is some(now) and now.age() > was.age() {
    year = now.years[was.age()]
    year.instructed == was.instructed()
      and (every chore in was.plan { year.chores.has(chore) and not year.instructed.has(chore) })
      and every chore in was.instructed() { year.chores.has(chore) }
  }

  // No chore is added to a year, by you, a line or a habit, unless it has the afternoons for them
  // all. That goes for the plan as it now stands, and for a ring that has just grown.
  claim if old @life is some(was) and @life is some(now) {
    cost_of(now.chores(), now.keeper()) <= now.afternoons()
      or (now.age() == was.age() and every chore in now.chores() { was.plan.has(chore) })
  }

  claim if old @life is some(was) and @life is some(now) and now.age() > was.age() {
    year = now.years[was.age()]
    cost_of(year.chores, year.keeper) <= was.afternoons() or year.chores == was.plan
  }

  // Whatever has a line is touched only by that line, or by you.
  claim if old @life is some(was) and @life is some(now) and now.age() > was.age() {
    every chore in now.years[was.age()].chores {
      was.chores().has(chore) or not was.has_line_for(chore)
    }
  }

  match change {
    :nothing | :part_with_offered(_) => {}
    :bring_back(returning) => if @life is none { self = returning }
    :hatch(name, seed) => if @life is none { @life = Life(name, seed) }
    :for_tortoise(seed, deed) => if edit @life is some(life) and life.seed == seed {
      match deed {
        :greet(keeper) => if life.keeper() == keeper { @greeted = keeper }
        :live_year(date) => if life.date() == date { life.live_year() }
        :add_chore(date, chore) => if life.date() == date { _ = life.add_chore(chore) }
        :drop_chore(date, chore) => if life.date() == date { life.drop_chore(chore) }
        :skip_line_for(date, chore) => if life.date() == date { life.skip_line_for(chore) }
        :write_line(line) => life.write_line(line)
        :strike_line(line) => life.strike_line(line)
        :move_line(line, above) => life.move_line(line, above)
        :set_fetching(is_on) => life.set_fetching(is_on)
        :leave_year_to(keeper, left_in) => if life.is_kept_by(keeper)
            and not would_fetch(life, left_in) {
          live_by_habit(edit life)
        }
        :part => self = Saved {}
      }
    }
  }
}

spec fn is_timely(deed: Deed, life: Life) -> Bool {
  match deed {
    :live_year(date) | :add_chore(date, _) | :drop_chore(date, _) | :skip_line_for(date, _) =>
      date == life.date()
    :greet(keeper) | :leave_year_to(keeper, _) => keeper == life.keeper()
    :write_line(_) | :strike_line(_) | :move_line(_, _) | :set_fetching(_) | :part => true
  }
}

// She's the same tortoise, and has every year that she had.
spec fn carries_on(was: Life, now: Life) -> Bool {
  now.name == was.name
    and now.seed == was.seed
    and now.years.size >= was.years.size
    and now.years[..was.years.size] == was.years
}
