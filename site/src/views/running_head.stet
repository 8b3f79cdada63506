import ./letters { Help }

pub view RunningHead() {
  var shows_help = false

  <header class="running-head">
    <h1>"Written on the Shell"</h1>
    <button class="ghost small" on.click={@shows_help = true}>"Help"</button>
  </header>
  if @shows_help { <Help on.close={@shows_help = false}/> }
}
