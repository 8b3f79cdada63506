// The right-hand page, where a shell can be read.
import extra/zoomable { Zoomable }
import widgets/tabs
import ../art/from_above { FromAbove }
import ../art/from_side { FromSide }
import ../rules/year { Year }
import ../shapes/tints { Coloring }
import ../story/telling { tell_shell }
import ./daybook { Daybook }
import ./memory { Memory }
import ./ring_strip { RingStrip }

table Aspect | label: Str {
  above      | "From above"
  side       | "From the side"
  daybook    | "Daybook"
}

pub view Reader(name: Str, years: List<Year>) {
  var aspect = Aspect.above
  var shows_keepers = false

  // A ring that's pointed at shows only for the moment, and one that's touched stays.
  var pointed: Int? = none
  var touched: Int? = none

  live marked = (if @pointed is none { @touched } else { @pointed }).map(it => min(it, years.size))
  live ring = @marked else years.size
  live coloring = if @shows_keepers { Coloring.keepers } else { Coloring.horn }
  live age = years.size

  fn touch(chosen: Int?) { (@touched, @pointed) = (chosen, none) }

  task turn_to_each_new_ring {
    restart on @age

    touch(none)
  }

  <section class="reader dark" aria-label="The shell">
    <header>
      <tabs.Tabs
        id="aspect"
        aria-label="Ways to look"
        items={Aspect.all}
        selected={@aspect}
        on.select={(@aspect, @pointed) = (value, none)}
      >
        view label(tab) { {tab.label} }
      </tabs.Tabs>
      <label>
        <input type="checkbox" role="switch" checked={edit @shows_keepers}/>"Colour by keeper"
      </label>
    </header>
    <tabs.Panel id="aspect" class="stage">
      match @aspect {
        :above => <Zoomable label="Magnifying glass" fills={true} most={16.0}>
          <FromAbove
            years={years}
            coloring={@coloring}
            marked={@marked}
            on.point={@pointed = value}
            on.touch={touch(value)}
          />
        </Zoomable>
        :side => <Zoomable label="Magnifying glass" fills={true} most={16.0}>
          <FromSide
            years={years}
            coloring={@coloring}
            marked={@marked}
            on.point={@pointed = value}
            on.touch={touch(value)}
          />
        </Zoomable>
        :daybook => <Daybook years={years} ring={@ring} on.touch={touch(value)}/>
      }
    </tabs.Panel>
    <p class="caption">"{name}, with {@age.with_noun("ring", "rings")}: {tell_shell(years)}"</p>
    <RingStrip years={years} coloring={@coloring} ring={@ring} on.touch={touch(value)}/>
    <Memory name={name} years={years[..@ring]}/>
  </section>
}
