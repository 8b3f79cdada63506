// The two slots in which the browser keeps the present tortoise.
import storage
import ../rules/changes { Change, Saved }
import ../rules/copies { latest }

// Only `:unsent` outlasts a killed browser. This is none until the first change, and never after,
// so a goodbye can't be mistaken for a tortoise who has yet to be moved here.
live new_save = storage.slot<Saved?>("tortoise", none, area: :unsent, shows_notice: false)

// Where earlier versions of the page kept her.
live old_save = storage.slot("tortoise", Saved {})

// A new save that can't be read may have later years, so the old one doesn't stand in for it.
live inherited = if @new_save.is_unreadable { Saved {} } else { @old_save.value }
pub live saved = latest(@new_save.value, @inherited)

pub live is_unreadable =
  @new_save.is_unreadable or (@new_save.value is none and @old_save.is_unreadable)

pub live has_failed = @new_save.has_failed

// Whether a reload would lose what the page shows. A tab goes on with the tortoise that it has when
// her save stops being readable.
pub live is_unsaved = @has_failed or (@saved.life is not none and @new_save.is_unreadable)

pub fn change_old_save(change: Change) { @old_save.change(it => it.apply(change)) }

pub fn save(change: Change) { write_new_save(it => it.apply(change)) }

pub fn save_again() {
  write_new_save(_ => {})
}

// This starts from whichever save counts, so the first write is the one that moves her.
fn write_new_save(update: pure fn(edit Saved)) {
  @old_save.read_again()
  earlier = @inherited
  @new_save.change(it => {
    var next = latest(it, earlier)
    update(edit next)
    it = next
  })
}
