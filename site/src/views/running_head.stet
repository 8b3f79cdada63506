import ../keeping
import ./interruptions { Opener, agrees_to_part_with }
import ./letters { Help }

pub view RunningHead(name: Str, seed: Int) {
  var shows_help = false

  action start_over(her_seed: Int) {
    skip if running

    detail = "Her shell will be forgotten, and you'll begin again with a new egg."
    if await agrees_to_part_with(name, detail) { keeping.part_with(her_seed) }
  }

  <header class="running-head">
    <h1>"Written on the Shell"</h1>
    <Opener class="ghost small" is_open={edit @shows_help}>"Help"</Opener>
    <button class="ghost small" on.click={start_over(seed)}>"Start over"</button>
  </header>
  if @shows_help { <Help on.close={@shows_help = false}/> }
}
