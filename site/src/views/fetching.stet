// Asking to be fetched before a hungry year, and being told of one.
import ../art/portraits { Cameo }
import ../keeping
import ../rules/habits { hungry_seasons }
import ../rules/life { Life }
import ../story/telling { tell_seasons }

pub view FetchSwitch(life: Life) {
  <label>
    <input
      type="checkbox"
      role="switch"
      checked={life.wants_fetching}
      on.change={keeping.set_fetching(life, checked)}
    />
    "Fetch me if she'd go hungry"
  </label>
}

// This follows the plan, so that it never names a season that has been seen to.
pub view FetchNotice(life: Life) {
  live seasons = hungry_seasons(life)

  if not @seasons.is_empty() {
    <p class="fetched" role="alert">
      <Cameo keeper={life.keeper()}/>
      <span>
        <b>"{life.keeper().first_name} has fetched you, "</b>
        "because {life.name} would have only lawn grass in {tell_seasons(@seasons)}."
      </span>
    </p>
  }
}
