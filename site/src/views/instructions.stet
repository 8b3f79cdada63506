// The list that's left for the keepers, and the button that opens it.
import icons { Icon }
import extra/sortable { Sortable }
import widgets/dialog
import ../keeping
import ../rules/life { Life }
import ../rules/lines { Line }
import ../rules/orders { orders_for }
import ../rules/paths { Crossing }
import ../rules/plants { Bed, Plant }
import ../story/telling { name_line, tell_verdict }
import ./interruptions { Opener }

pub view Instructions(life: Life) {
  var is_open = false

  <Opener class="opener small" is_open={edit @is_open}>
    <Icon name={icons.list_ordered}/>"Instructions"
  </Opener>
  if @is_open {
    <dialog.Dialog
      class="instructions"
      aria-label="Instructions for the keepers"
      on.close={@is_open = false}
    >
      <h2 tabindex="-1" autofocus>"Instructions for the keepers"</h2>
      <p>
        "Each year your own chores come first. Then the keeper goes once down this list. Drag a line to move it."
      </p>
      <Lines life={life}/>
      <NewLine life={life}/>
      <button class="close" on.click={@is_open = false}>"Close"</button>
    </dialog.Dialog>
  }
}

view Lines(life: Life) {
  live verdicts = orders_for(life).verdicts

  if life.lines.is_empty() {
    <p class="blank">"Nothing is written yet."</p>
  } else {
    <Sortable
      class="lines"
      items={life.lines}
      id={line => line}
      name={line => name_line(line)}
      label="Your lines"
      on.move={keeping.move_line(life, value.id, value.before)}
    >
      view row(line) {
        <div class="line">
          <b>{name_line(line)}</b>
          if life.lines.find(line) is some(place) {
            <small class="verdict {@verdicts[place].name}">
              {tell_verdict(@verdicts[place], line)}
            </small>
          }
        </div>
        <button
          class="ghost icon"
          aria-label="Strike out: {name_line(line)}"
          on.click={keeping.strike_line(life, line)}
        >
          <Icon name={icons.x}/>
        </button>
      }
    </Sortable>
  }
}

table Kind | label: Str {
  planting | "Keep a plant in a bed"
  crossing | "Keep a crossing standing"
  sleep    | "See that she sleeps soundly"
}

view NewLine(life: Life) {
  var kind = Kind.planting
  var plant = Plant.violets
  var bed = Bed.doorstep
  var crossing = Crossing.ramp

  live line = match @kind {
    :planting => Line.keep_planted(@bed, @plant)
    :crossing => Line.keep_standing(@crossing)
    :sleep => Line.sleep_soundly
  }

  <form on.submit={keeping.write_line(life, @line)}>
    <label class="kind">
      "New line"
      <select value={edit @kind}>
        for choice in Kind.all { <option value={choice.name}>{choice.label}</option> }
      </select>
    </label>
    match @kind {
      :planting => {
        <select aria-label="Plant" value={edit @plant}>
          for choice in Plant.all { <option value={choice.name}>{choice.label}</option> }
        </select>
        <select aria-label="Bed" value={edit @bed}>
          for choice in Bed.all { <option value={choice.name}>{choice.spot}</option> }
        </select>
      }
      :crossing => <select aria-label="Crossing" value={edit @crossing}>
        for choice in Crossing.all { <option value={choice.name}>"The {choice.label}"</option> }
      </select>
      :sleep => {}
    }
    <button class="primary">"Write it down"</button>
    if life.lines.first_where(other => other.subject() == @line.subject()) is some(other)
        and other != @line {
      <small>"This will take the place of “{name_line(other)}”."</small>
    }
  </form>
}
