// The page's state: the tortoise that's being kept, and the ways to change it.
import json
import storage
import ./rules/changes { Change, Saved }
import ./rules/copies { SetAside, latest, offer_among }
import ./rules/garden { Chore }
import ./rules/life { Life }
import ./rules/lines { Line }

const time_between_tries = 5s

// Only `:unsent` outlasts a killed browser. This is none until the first change, and never after,
// so a goodbye can't be mistaken for a tortoise who has yet to be moved here.
live new_save = storage.slot<Saved?>("tortoise", none, area: :unsent, shows_notice: false)

// Where earlier versions of the page kept her.
live old_save = storage.slot("tortoise", Saved {})

// A new save that can't be read may have later years, so the old one doesn't stand in for it.
live inherited = if @new_save.is_unreadable { Saved {} } else { @old_save.value }
live saved = latest(@new_save.value, @inherited)

pub live life = @saved.life

pub live is_save_unreadable =
  @new_save.is_unreadable or (@new_save.value is none and @old_save.is_unreadable)

// Whether a reload would lose what the page shows. A tab goes on with the tortoise that it has when
// her save stops being readable.
pub live is_unsaved = @new_save.has_failed or (@life is not none and @new_save.is_unreadable)

// Any change saves the whole of her, but at the ending there's none left to make.
task save_once_there_is_room {
  run while @new_save.has_failed

  loop {
    await sleep(time_between_tries)
    save(:nothing)
  }
}

// Before a version of the page saves over a text that it can't read, the slot copies that to the
// first free one of "tortoise.unread", "tortoise.unread.2" and so on.
const aside_prefix = "tortoise.unread"

var set_aside = read_set_aside()
live other_tabs = storage.watch(aside_prefix, on.outside_change: @set_aside = read_set_aside())
live offer = offer_among(@set_aside, @life)
pub live offered = @offer?.life

// Those that can be read now, from the earliest to the latest.
fn read_set_aside() -> List<SetAside> {
  var found = List<SetAside>()
  for key in Storage.keys(:unsent).sorted_by(it => (it.size, it[..])) {
    if key.starts_with(aside_prefix)
        and Storage.get(:unsent, key) is some(text)
        and json.try_decode<Saved>(text) is some(saved) {
      found.push(SetAside { key, saved })
    }
  }

  found
}

pub live has_new_keeper = @life is some(life) and @saved.greeted != life.keeper()

pub fn hatch(name: Str) { save(:hatch(name, Random.below(1_000_000))) }

// Each of these takes the life that was on the screen, which another tab may have changed since.
pub fn greet(shown: Life) { save(:for_tortoise(shown.seed, :greet(shown.keeper()))) }

pub fn live_year(shown: Life) { save(:for_tortoise(shown.seed, :live_year(shown.date()))) }

pub fn add_chore(shown: Life, chore: Chore) {
  save(:for_tortoise(shown.seed, :add_chore(shown.date(), chore)))
}

pub fn drop_chore(shown: Life, chore: Chore) {
  save(:for_tortoise(shown.seed, :drop_chore(shown.date(), chore)))
}

pub fn skip_line_for(shown: Life, chore: Chore) {
  save(:for_tortoise(shown.seed, :skip_line_for(shown.date(), chore)))
}

// Takes a chore off the plan, whether it's your own or an instructed one.
pub fn cancel(shown: Life, chore: Chore) {
  if shown.plan.has(chore) { drop_chore(shown, chore) } else { skip_line_for(shown, chore) }
}

// The list isn't for any one year, so these name no date.
pub fn write_line(shown: Life, line: Line) { save(:for_tortoise(shown.seed, :write_line(line))) }

pub fn strike_line(shown: Life, line: Line) { save(:for_tortoise(shown.seed, :strike_line(line))) }

pub fn move_line(shown: Life, line: Line, above: Line?) {
  save(:for_tortoise(shown.seed, :move_line(line, above)))
}

pub fn set_fetching(shown: Life, is_on: Bool) {
  save(:for_tortoise(shown.seed, :set_fetching(is_on)))
}

// Lives one year in her keeper's own way, unless they'd fetch you instead. `shown` is the life as
// it was when she was left to them. Returns whether they still have her.
pub fn leave_year_to_keeper(shown: Life) -> Bool {
  save(:for_tortoise(shown.seed, :leave_year_to(shown.keeper(), shown.date())))
  @life is some(life) and life.seed == shown.seed and life.is_kept_by(shown.keeper())
}

// The seed is that of the tortoise who was named in the question.
pub fn part_with(seed: Int) { save(:for_tortoise(seed, :part)) }

// `present` is the seed of the tortoise that you've agreed to part with for her, if there was one.
pub fn take_back(shown: Life, present: Int?) {
  @set_aside = read_set_aside()
  returning = copy @offer else return
  if returning.life != shown { return }
  if present is some(seed) { part_with(seed) }
  save(:bring_back(returning))
}

pub fn part_with_offered(shown: Life) { save(:part_with_offered(shown)) }

// The claims in app.stet leave no other way to change what's saved.
fn save(change: Change) {
  if change is :part_with_offered(life) { return clear_copies_of(life) }
  if change is :for_tortoise(seed, :part) and @life is some(life) and life.seed == seed {
    clear_copies_of(life)
  }

  @old_save.read_again()
  earlier = @inherited

  // A goodbye clears her old save too, and first, which makes room in a browser that's full.
  if change is :for_tortoise(_, :part) { @old_save.change(it => it.apply(change)) }
  @new_save.change(it => {
    var next = latest(it, earlier)
    next.apply(change)
    it = next
  })

  // One who's been taken back stays set aside too, until she's safely saved.
  if not @is_unsaved and @life is some(life) { clear_copies_of(life) }
}

// Empties each set-aside save that has no ring but hers. Its key stays taken, so that the next one
// to be set aside still comes last.
fn clear_copies_of(life: Life) {
  for aside in read_set_aside() {
    if aside.is_copy_of(life) { _ = Storage.set(:unsent, aside.key, json.encode(Saved {})) }
  }

  @set_aside = read_set_aside()
}
