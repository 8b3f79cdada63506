import icons { Icon }
import ../art/horn { HornSpan }
import ../rules/keepers { Keeper }
import ../rules/year { Year }
import ../shapes/strip { heart_width, horn_from, ring_at, ring_widths, start_of, strip_width }
import ../shapes/tints { Coloring, hue_of, lean_rings, ring_tints }

// A browser lets a finger stray by up to 15 pixels before it decides whether to scroll.
const slack = 16.0

pub view RingStrip(years: List<Year>, coloring: Coloring, ring: Int, on.touch: Int) {
  var is_dragging = false

  // Where a finger or a pen came down, for as long as it may yet turn out to be scrolling.
  var undecided: PointerEvent? = none

  fn step(change: Int) { on.touch((ring + change).clamp(0, years.size)) }

  fn choose(pointer: PointerEvent) { on.touch(ring_at(years, pointer.x / pointer.width)) }

  fn press(pointer: PointerEvent) {
    if pointer.touch or pointer.pen {
      @undecided = pointer
    } else {
      @is_dragging = pointer.button == 0
      choose(pointer)
    }
  }

  fn follow(pointer: PointerEvent) {
    if @undecided is some(start) and start.id == pointer.id {
      across = (pointer.client_x - start.client_x).abs()
      down = (pointer.client_y - start.client_y).abs()
      if max(across, down) >= slack { (@is_dragging, @undecided) = (across > down, none) }
    }

    if @is_dragging { choose(pointer) }
  }

  fn let_go() { (@is_dragging, @undecided) = (false, none) }

  <div class="ring-strip">
    <button class="ghost icon" aria-label="Earlier ring" on.click={step(-1)}>
      <Icon name={icons.chevron_left}/>
    </button>
    <div
      class="slice"
      role="slider"
      tabindex="0"
      aria-label="Ring"
      aria-valuemin="0"
      aria-valuemax={years.size}
      aria-valuenow={ring}
      aria-valuetext={
        if years.get(ring - 1) is some(it) {
          "{it.date}, {it.keeper.full_name()}"
        } else {
          "The egg"
        }
      }
      on.keydown.left.prevent={step(-1)}
      on.keydown.right.prevent={step(1)}
      on.pointerdown={press(event)}
      on.pointermove={follow(event)}
      on.pointerup={
        if @undecided?.id == event.id { choose(event) }
        let_go()
      }
      on.pointercancel={let_go()}
    >
      <Slice years={years} coloring={coloring} ring={ring}/>
    </div>
    <button class="ghost icon" aria-label="Later ring" on.click={step(1)}>
      <Icon name={icons.chevron_right}/>
    </button>
  </div>
}

view Slice(years: List<Year>, coloring: Coloring, ring: Int) {
  live tints = ring_tints(years, coloring)
  live lean = lean_rings(years)
  live percent_each = 100.0 / F64(strip_width(years))

  <div class="bands">
    for i, width in ring_widths(years) key i {
      <HornSpan
        tint={@tints[i]}
        class.lean={@lean[i]}
        class.current={i == ring}
        style.width="{F64(width) * @percent_each}%"
      />
    }
  </div>
  <div class="reigns">
    <div style.width="{F64(heart_width) * @percent_each}%"></div>
    for keeper in Keeper.all {
      percent = F64(horn_from(keeper, years)) * @percent_each
      if percent == 0.0 { continue }
      <span style.width="{percent}%" style.color="hsl({hue_of(keeper)} 65% 78%)"></span>
    }
  </div>
  for row in 0..2 {
    <Names
      years={years}
      keepers={Keeper.all.filter(it => Int(it) % 2 == row and horn_from(it, years) > 0)}
    />
  }
}

// Keepers take turns between two rows, so each name has room until the next but one. Where even
// that's too little, it stays whole and nudges the others.
view Names(years: List<Year>, keepers: List<Keeper>) {
  live starts = keepers.map(it => 100.0 * F64(start_of(it, years)) / F64(strip_width(years)))

  <div class="names">
    <div style.width="{@starts.first() else 0.0}%"></div>
    for i, keeper in keepers key keeper {
      <span
        style.width="{(@starts.get(i + 1) else @starts[i]) - @starts[i]}%"
        style.color="hsl({hue_of(keeper)} 65% 78%)"
      >
        {keeper.first_name}
      </span>
    }
  </div>
}
