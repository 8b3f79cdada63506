import unicode
import ../art/portraits { Cameo }
import ../keeping
import ../rules/keepers { Keeper }
import ./offer { Offer }
import ./unsaved { UnsavedSign }

pub view Cover(elder_name: Str) {
  var typed = "Tansy"
  live name = Text(unicode.trim(@typed))

  <section class="cover">
    <svg class="egg" viewBox="-50 -56 100 112" aria-hidden="true">
      <ellipse cy="48" rx="44" ry="6" fill="#0002"/>
      <g>
        <path
          d="M0 -48C44 -48 58 48 0 48S-44 -48 0 -48Z"
          fill="#fffdf6"
          stroke="#b7a47c"
          stroke-width="1.5"
        />
        <path
          d="M-34 -12l14 7l9 -11l11 13l9 -9l7 5"
          fill="none"
          stroke="#7c6a46"
          stroke-width="1.5"
        />
      </g>
    </svg>
    <h1>"Written on the Shell"</h1>
    <p class="motto">"One tortoise, one garden, a hundred years."</p>
    <p>
      "Plant her meals, build her crossings and choose where she winters. "
      "Each year leaves one band on every plate of her shell, and nothing you do later will change it."
    </p>
    if keeping.is_save_unreadable {
      <p class="alert warning">"The tortoise that was saved in this browser can't be read."</p>
    }
    <UnsavedSign/>
    if keeping.offered is some(offered) { <Offer offered={offered}/> }
    <form on.submit={if not @name.is_empty() { keeping.hatch(@name) }}>
      <label>"Her name" <input maxlength="20" autocomplete="off" value={edit @typed}/></label>
      <button class="primary" disabled={@name.is_empty()}>"Hatch the egg"</button>
    </form>
    <div class="keepers">
      for keeper in Keeper.all { <Cameo keeper={keeper}/> }
    </div>
    <p class="aside">
      "Eight keepers will have her in turn. {elder_name} shows what they'd do without you. "
      "Touch any of her rings."
    </p>
  </section>
}
