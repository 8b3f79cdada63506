import widgets/dialog
import ../keeping
import ../passing
import ./letters { Help }

pub view RunningHead(name: Str, seed: Int) {
  var shows_help = false

  // No year can be taken back, so none may pass while the garden is hidden.
  tested claim if @shows_help { not passing.is_busy }

  fn open_help() {
    if passing.is_busy { passing.take_over() }
    @shows_help = true
  }

  action start_over(her_seed: Int) {
    skip if running

    passing.take_over()
    detail = "Her shell will be forgotten, and you'll begin again with a new egg."
    if await dialog.confirm(
      "Part with {name}?",
      detail: detail,
      accept: "Say goodbye",
      decline: "Keep her",
      is_destructive: true,
    ) {
      keeping.part_with(her_seed)
    }
  }

  <header class="running-head">
    <h1>"Written on the Shell"</h1>
    <button class="ghost small" on.click={open_help()}>"Help"</button>
    <button class="ghost small" on.click={start_over(seed)}>"Start over"</button>
  </header>
  if @shows_help { <Help on.close={@shows_help = false}/> }
}
