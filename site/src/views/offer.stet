// The offer of a tortoise whom another version of the page couldn't read, and set aside.
import ../keeping
import ../rules/life { Life }
import ./interruptions { agrees_to_part_with }

pub view Offer(offered: Life) {
  action take_back(named: Life, present: Life?) {
    skip if running

    if present is some(leaving) {
      detail = tell_loss(leaving, "{named.name} will take her place.")
      if await agrees_to_part_with(leaving.name, detail) { keeping.take_back(named, leaving.seed) }
    } else {
      keeping.take_back(named, none)
    }
  }

  action say_goodbye(named: Life) {
    skip if running

    detail = tell_loss(named, "she won't be offered again.")
    if await agrees_to_part_with(named.name, detail) { keeping.part_with_offered(named) }
  }

  <section class="offer" aria-label="A tortoise who was set aside">
    <p><b>"{offered.name}, with {rings_of(offered)},"</b>" was set aside."</p>
    <button class="small" on.click={take_back(offered, keeping.life)}>"Take her back"</button>
    <button class="small" on.click={say_goodbye(offered)}>"Say goodbye to her"</button>
  </section>
}

fn rings_of(life: Life) -> Text { life.age().with_noun("ring", "rings") }

// Both may have one name, so the question gives her rings too.
fn tell_loss(life: Life, outcome: Str) -> Text {
  "Her shell of {rings_of(life)} will be forgotten, and {outcome}"
}
