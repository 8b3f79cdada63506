// This year's chores, or until there are any, what needs seeing to.
import icons { Icon }
import ../keeping
import ../rules/life { Life }
import ../story/news { tell_losses }
import ../story/telling { name_chore }

pub view Plan(life: Life) {
  <div class="plan" tabindex="-1">
    for chore in life.plan key name_chore(chore) {
      <button
        class="small"
        aria-label="Cancel {name_chore(chore)}"
        on.click={keeping.drop_chore(life, chore)}
      >
        {name_chore(chore)}
        <Icon name={icons.x}/>
      </button>
    }
    if life.plan.is_empty() {
      <p>{tell_losses(life.years) else "Touch a bed to plant it, or a crossing to build it."}</p>
    }
  </div>
}
