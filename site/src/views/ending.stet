// The left-hand page, once the century is over.
import ../art/from_side { Figurine }
import ../art/portraits { Cameo }
import ../art/sprigs { Sprig }
import ../rules/keepers { Keeper }
import ../rules/life { Life }
import ../rules/plants { Plant }
import ../story/legacy { favorite_food, tell_legacy, tell_lifetime }
import ./unsaved { UnsavedSign }

pub view Ending(life: Life) {
  <section class="ending">
    <UnsavedSign/>
    <svg class="finale" viewBox="-130 -68 260 84" aria-hidden="true">
      <ellipse cy="2" rx="126" ry="12" fill="#bfd394"/>
      for x in [-108, -88, -68, 76, 96, 112] {
        <g transform="translate({x} {x % 5}) scale(0.8)">
          <Sprig plant={favorite_food(life.years) else Plant.clover} is_in_flower={true}/>
        </g>
      }
      <Figurine years={life.years} most_rings={50}/>
    </svg>
    <h2>"{life.name} is a hundred"</h2>
    <p>
      "{tell_lifetime(life.years)} She has no plans to stop, and she carries eight people wherever she goes."
    </p>
    <ul>
      for keeper in Keeper.all {
        <li>
          <Cameo keeper={keeper}/>
          <div>
            <b>"{keeper.full_name()} "</b><small>"{keeper.from}–{keeper.until}"</small>
            <span class="legacy">{tell_legacy(keeper, life.years)}</span>
          </div>
        </li>
      }
    </ul>
  </section>
}
