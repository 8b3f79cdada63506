// Which save counts, when a browser holds more than one.
import ./changes { Saved, carries_on }
import ./life { Life }

// Which of her two saves the page goes by. A tab that has been open since an earlier version still
// writes the old one, so that counts again if it has gone on from every year in the new one. That
// version knows nothing of the list or the switch, so she keeps those from the new one.
pub fn latest(newer: Saved?, earlier: Saved) -> Saved {
  claim if newer is none { result == earlier }
  claim if newer is some(kept) {
    is_ahead = kept.life is some(was)
      and earlier.life is some(now)
      and carries_on(was, now)
      and now.age() > was.age()
    if is_ahead {
      result.greeted == earlier.greeted
        and result.life is some(chosen)
        and earlier.life is some(ahead)
        and (chosen.name, chosen.seed) == (ahead.name, ahead.seed)
        and chosen.years == ahead.years
        and chosen.plan == ahead.plan
    } else {
      result == kept
    }
  }

  // Whatever the old save holds, it takes no year or line from her, and doesn't bring her back.
  claim if newer is some(kept) {
    if kept.life is some(was) {
      result.life is some(now)
        and carries_on(was, now)
        and now.lines == was.lines
        and now.wants_fetching == was.wants_fetching
    } else {
      result.life is none
    }
  }

  kept = newer else return earlier
  (some(moved), some(other)) = (kept.life, earlier.life) else return kept
  if other.age() > moved.age() and has_every_ring_of(other, moved) {
    Saved { ..earlier, life: other.instructed_like(moved) }
  } else {
    kept
  }
}

pub data SetAside { key: Text, saved: Saved }

// The latest tortoise to be set aside, unless she's here already with every ring.
pub fn offer_among(set_aside: [SetAside], present: Life?) -> Saved? {
  claim if result is some(offer) {
    offer.life is not none and any aside in set_aside { aside.saved == offer }
  }

  // There's an offer for as long as any ring is set aside and nowhere else.
  claim if result is none {
    every aside in set_aside {
      if aside.saved.life is some(was) { present is some(now) and carries_on(was, now) }
    }
  }

  for aside in reverse set_aside {
    is_here = present is some(life) and aside.is_copy_of(life)
    if aside.saved.life is not none and not is_here { return aside.saved }
  }

  none
}

// Whether this save has no ring but hers.
pub fn SetAside.is_copy_of(self, life: Life) -> Bool {
  claim result == (@saved.life is some(was) and carries_on(was, life))

  @saved.life is some(was) and has_every_ring_of(life, was)
}

// She's the same tortoise, with every ring that she had then.
fn has_every_ring_of(now: Life, was: Life) -> Bool {
  (was.name, was.seed) == (now.name, now.seed)
    and was.age() <= now.age()
    and now.years[..was.age()] == was.years
}
