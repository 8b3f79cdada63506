// The tortoise that's being kept, and all that the page can do to her.
import ./rules/changes { Change }
import ./rules/copies { offer_among }
import ./rules/garden { Chore }
import ./rules/life { Life }
import ./rules/lines { Line }
import ./storing/set_aside
import ./storing/slots

const time_between_tries = 5s

pub live life = slots.saved.life
pub live has_new_keeper = @life is some(life) and slots.saved.greeted != life.keeper()
pub live is_save_unreadable = slots.is_unreadable
pub live is_unsaved = slots.is_unsaved

live offer = offer_among(set_aside.saves, @life)
pub live offered = @offer?.life

pub fn hatch(name: Str) { save(:hatch(name, Random.below(1_000_000))) }

// Each of these takes the life that was on the screen, which another tab may have changed since.
pub fn greet(shown: Life) { save(:for_tortoise(shown.seed, :greet(shown.keeper()))) }

pub fn live_year(shown: Life) { save(:for_tortoise(shown.seed, :live_year(shown.date()))) }

pub fn add_chore(shown: Life, chore: Chore) {
  save(:for_tortoise(shown.seed, :add_chore(shown.date(), chore)))
}

pub fn drop_chore(shown: Life, chore: Chore) {
  save(:for_tortoise(shown.seed, :drop_chore(shown.date(), chore)))
}

pub fn skip_line_for(shown: Life, chore: Chore) {
  save(:for_tortoise(shown.seed, :skip_line_for(shown.date(), chore)))
}

// Takes a chore off the plan, whether it's your own or an instructed one.
pub fn cancel(shown: Life, chore: Chore) {
  if shown.plan.has(chore) { drop_chore(shown, chore) } else { skip_line_for(shown, chore) }
}

// The list isn't for any one year, so these name no date.
pub fn write_line(shown: Life, line: Line) { save(:for_tortoise(shown.seed, :write_line(line))) }

pub fn strike_line(shown: Life, line: Line) { save(:for_tortoise(shown.seed, :strike_line(line))) }

pub fn move_line(shown: Life, line: Line, above: Line?) {
  save(:for_tortoise(shown.seed, :move_line(line, above)))
}

pub fn set_fetching(shown: Life, is_on: Bool) {
  save(:for_tortoise(shown.seed, :set_fetching(is_on)))
}

// Lives one year in her keeper's own way, unless they'd fetch you instead. `shown` is the life as
// it was when she was left to them. Returns whether they still have her.
pub fn leave_year_to_keeper(shown: Life) -> Bool {
  save(:for_tortoise(shown.seed, :leave_year_to(shown.keeper(), shown.date())))
  @life is some(life) and life.seed == shown.seed and life.is_kept_by(shown.keeper())
}

// A goodbye clears her from all three places where she may be. Her set-aside copies and her old
// save go before the new one is written, which makes room in a browser that's full. The seed is
// that of the tortoise who was named in the question.
pub fn part_with(seed: Int) {
  goodbye = Change.for_tortoise(seed, :part)
  if @life is some(life) and life.seed == seed { set_aside.clear_copies_of(life) }
  slots.change_old_save(goodbye)
  save(goodbye)
}

pub fn part_with_offered(shown: Life) { set_aside.clear_copies_of(shown) }

// `present` is the seed of the tortoise that you've agreed to part with for her, if there was one.
pub fn take_back(shown: Life, present: Int?) {
  set_aside.read_again()
  returning = copy @offer else return
  if returning.life != shown { return }
  if present is some(seed) { part_with(seed) }
  save(:bring_back(returning))
}

fn save(change: Change) {
  slots.save(change)
  clear_copies_once_saved()
}

fn save_again() {
  slots.save_again()
  clear_copies_once_saved()
}

// One who's been taken back stays set aside too, until she's safely saved.
fn clear_copies_once_saved() {
  if not @is_unsaved and @life is some(life) { set_aside.clear_copies_of(life) }
}

// Any change saves the whole of her, but at the ending there's none left to make.
task save_once_there_is_room {
  run while slots.has_failed

  loop {
    await sleep(time_between_tries)
    save_again()
  }
}
