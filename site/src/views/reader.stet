// The right-hand page, where a shell can be read.
import extra/gestures
import extra/zoomable { Zoomable }
import widgets/tabs
import ../art/from_above { FromAbove }
import ../art/from_side { FromSide }
import ../rules/year { Year }
import ../shapes/tints { Coloring }
import ../story/telling { tell_shell }
import ./daybook { Daybook }
import ./memory { Memory }
import ./ring_strip { RingStrip }

table Aspect | label: Str {
  above      | "From above"
  side       | "From the side"
  daybook    | "Daybook"
}

pub view Reader(name: Str, years: List<Year>) {
  var aspect = Aspect.above
  var shows_keepers = false

  // A ring that's pointed at shows only for the moment, and one that's touched stays.
  var pointed: Int? = none
  var touched: Int? = none

  // A ring reports a press just before the stage hears of it. The ring is then held, and is touched
  // only if the press turns out to be a click or a tap, and not a drag or a pinch.
  var pressed: Int? = none
  var held: Int? = none
  var pointers = gestures.Pointers.new()

  live marked = (if @pointed is none { @touched } else { @pointed }).map(it => min(it, years.size))
  live ring = @marked else years.size
  live coloring = if @shows_keepers { Coloring.keepers } else { Coloring.horn }
  live age = years.size

  fn touch(chosen: Int?) { (@touched, @pointed) = (chosen, none) }

  fn press(pointer: PointerEvent) {
    @held = @pressed.take()
    @pointers.press(in_window(pointer))
  }

  task turn_to_each_new_ring {
    restart on @age

    touch(none)
  }

  // One element that heard both presses and moves would take the pointer from the magnifying glass.
  <section
    class="reader dark"
    aria-label="The shell"
    on.pointermove={_ = @pointers.move(in_window(event))}
    on.pointerup={if @pointers.lift(in_window(event)) and @held is some(chosen) { touch(chosen) }}
    on.pointercancel={@pointers.cancel(event)}
    on.pointerleave={@pointers.cancel(event)}
  >
    <header>
      <tabs.Tabs
        id="aspect"
        aria-label="Ways to look"
        items={Aspect.all}
        selected={@aspect}
        on.select={(@aspect, @pointed) = (value, none)}
      >
        view label(tab) { {tab.label} }
      </tabs.Tabs>
      <label>
        <input type="checkbox" role="switch" checked={edit @shows_keepers}/>"Colour by keeper"
      </label>
    </header>
    <tabs.Panel id="aspect" class="stage" on.pointerdown={press(event)}>
      match @aspect {
        :above => <Zoomable label="Magnifying glass" fills={true} most={16.0}>
          <FromAbove
            years={years}
            coloring={@coloring}
            marked={@marked}
            on.point={@pointed = value}
            on.press={@pressed = value}
          />
        </Zoomable>
        :side => <Zoomable label="Magnifying glass" fills={true} most={16.0}>
          <FromSide
            years={years}
            coloring={@coloring}
            marked={@marked}
            on.point={@pointed = value}
            on.press={@pressed = value}
          />
        </Zoomable>
        :daybook => <Daybook years={years} ring={@ring} on.touch={touch(value)}/>
      }
    </tabs.Panel>
    <p class="caption">"{name}, with {@age.with_noun("ring", "rings")}: {tell_shell(years)}"</p>
    <RingStrip years={years} coloring={@coloring} ring={@ring} on.touch={touch(value)}/>
    <Memory name={name} years={years[..@ring]}/>
  </section>
}

// Each element measures from its own corner, and this makes their events agree.
fn in_window(event: PointerEvent) -> PointerEvent {
  PointerEvent { ..event, x: event.client_x, y: event.client_y }
}
