// The saves that another version of the page couldn't read, and set aside.
import json
import storage
import ../rules/changes { Saved }
import ../rules/copies { SetAside }
import ../rules/life { Life }

// Before a version of the page saves over a text that it can't read, the slot copies that to the
// first free one of "tortoise.unread", "tortoise.unread.2" and so on.
const prefix = "tortoise.unread"

// Those that can be read now, from the earliest to the latest.
pub var saves = find_saves()
live other_tabs = storage.watch(prefix, on.outside_change: read_again())

pub fn read_again() { @saves = find_saves() }

fn find_saves() -> List<SetAside> {
  var found = List<SetAside>()
  for key in Storage.keys(:unsent).sorted_by(it => (it.size, it[..])) {
    if key.starts_with(prefix)
        and Storage.get(:unsent, key) is some(text)
        and json.try_decode<Saved>(text) is some(saved) {
      found.push(SetAside { key, saved })
    }
  }

  found
}

// Empties each one that has no ring but hers. Its key stays taken, so that the next one to be set
// aside still comes last.
pub fn clear_copies_of(life: Life) {
  for aside in find_saves() {
    if aside.is_copy_of(life) { _ = Storage.set(:unsent, aside.key, json.encode(Saved {})) }
  }

  read_again()
}
