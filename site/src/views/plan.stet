// This year's chores, or until there are any, what needs seeing to.
import icons { Icon }
import ../keeping
import ../passing
import ../rules/life { Life }
import ../story/news { tell_losses }
import ../story/telling { name_chore }

pub view Plan(life: Life) {
  live chores = life.chores()

  <div class="plan" class.hurried={passing.leave_to_keeper.running} tabindex="-1">
    for chore in @chores key name_chore(chore) {
      is_instructed = not life.plan.has(chore)
      <button
        class="small"
        class.instructed={is_instructed}
        aria-label="Cancel {name_chore(chore)}{if is_instructed { ", instructed" } else { "" }}"
        on.click={keeping.cancel(life, chore)}
      >
        <span>
          {name_chore(chore)}
          if is_instructed { <small>" instructed"</small> }
        </span>
        <Icon name={icons.x}/>
      </button>
    }
    if @chores.is_empty() {
      <p>{tell_losses(life.years) else "Touch a bed to plant it, or a crossing to build it."}</p>
    }
  </div>
}
