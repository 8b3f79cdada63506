// The offer of a tortoise whom another version of the page couldn't read, and set aside.
import widgets/dialog
import ../keeping
import ../passing
import ../rules/life { Life }

pub view Offer(offered: Life) {
  action take_back(named: Life, present: Life?) {
    skip if running

    if present is some(leaving) {
      if await agrees_to_part_with(leaving, "{named.name} will take her place.") {
        keeping.take_back(named, leaving.seed)
      }
    } else {
      keeping.take_back(named, none)
    }
  }

  action say_goodbye(named: Life) {
    skip if running

    if await agrees_to_part_with(named, "she won't be offered again.") {
      keeping.part_with_offered(named)
    }
  }

  <section class="offer" aria-label="A tortoise who was set aside">
    <p><b>"{offered.name}, with {rings_of(offered)},"</b>" was set aside."</p>
    <button class="small" on.click={take_back(offered, keeping.life)}>"Take her back"</button>
    <button class="small" on.click={say_goodbye(offered)}>"Say goodbye to her"</button>
  </section>
}

fn rings_of(life: Life) -> Text { life.age().with_noun("ring", "rings") }

// Both may have one name, so the question gives her rings too.
fn agrees_to_part_with(life: Life, outcome: Str) -> Bool {
  passing.take_over()
  await dialog.confirm(
    "Part with {life.name}?",
    detail: "Her shell of {rings_of(life)} will be forgotten, and {outcome}",
    accept: "Say goodbye",
    decline: "Keep her",
    is_destructive: true,
  )
}
