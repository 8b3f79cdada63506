// The left-hand page, where one year is planned and lived.
import ../art/horn { HornSpan }
import ../art/portraits { Cameo }
import ../keeping
import ../passing
import ../rules/keepers { upheaval_in }
import ../rules/life { Life, century }
import ../rules/plants { Bed }
import ../rules/weather { Season }
import ../rules/year { Year }
import ../shapes/tints { tint_of }
import ../story/cast { calling, tell_upheaval }
import ../story/telling { tell_band }
import ./almanac { Almanac }
import ./fetching { FetchNotice, FetchSwitch }
import ./garden_map { GardenMap }
import ./instructions { Instructions }
import ./pickers { SeedPicker, ShelterPicker }
import ./plan { Plan }
import ./unsaved { UnsavedSign }

type Picking = nothing | crop(Bed) | shelter

pub view Visit(life: Life) {
  var picking = Picking.nothing

  live outlook = life.outlook()

  fn show(season: Season?) {
    passing.show(season)
    if season is none { @picking = :shelter }
  }

  <section class="visit" aria-label="This year">
    <Heading life={life}/>
    <div class="planning" inert={passing.is_busy}>
      <GardenMap
        life={life}
        season={passing.season}
        walked={passing.walked}
        on.bed={@picking = :crop(value)}
        on.shelter={show(none)}
      />
      <Plan life={life}/>
      <Almanac life={life} outlook={@outlook} shown={passing.season} on.show={show(value)}/>
    </div>
    if passing.is_fetched { <FetchNotice life={life}/> }
    <UnsavedSign/>
    <footer>
      <ComingBand outlook={@outlook}/>
      <TimeButtons life={life}/>
    </footer>
    <div class="standing-orders">
      <Instructions life={life}/>
      <FetchSwitch life={life}/>
    </div>
  </section>
  match @picking {
    :nothing => {}
    :crop(bed) => <SeedPicker life={life} bed={bed} on.close={@picking = :nothing}/>
    :shelter => <ShelterPicker life={life} on.close={@picking = :nothing}/>
  }
}

view ComingBand(outlook: Year) {
  <p class="promise" role="status">
    <HornSpan
      tint={tint_of(outlook, :horn)}
      class="swatch"
      style.width="{outlook.band.total() / 3}px"
    />
    {tell_band(outlook)}
  </p>
}

// These change their words while time passes, and aren't replaced, so that they keep the focus.
view TimeButtons(life: Life) {
  live is_watching = passing.watch_year.running
  live is_hurrying = passing.leave_to_keeper.running

  <button
    aria-disabled={passing.is_settling}
    on.click={if passing.is_busy { passing.take_over() } else { passing.leave_to_keeper(life) }}
  >
    if @is_watching {
      "Wait, not yet"
    } else if @is_hurrying {
      "Take over again"
    } else {
      "Leave it to {life.keeper().first_name} till {life.keeper().until}"
    }
  </button>
  <button
    class="primary"
    disabled={@is_hurrying}
    aria-disabled={passing.is_settling}
    on.click={if @is_watching { keeping.live_year(life) } else { passing.watch_year(life) }}
  >
    if @is_watching { "Skip ahead" } else { "Live {life.date()}" }
  </button>
}

view Heading(life: Life) {
  live keeper = life.keeper()

  <header>
    <hgroup>
      <h2>"{life.date()}"</h2>
      <p>"Year {life.age() + 1} of {century}"</p>
    </hgroup>
    <div class="keeper">
      <p><b>{@keeper.full_name()}</b>", {calling(@keeper)}"</p>
      <p class="afternoons">
        for i in 0..life.afternoons() { <span class.spent={i >= life.afternoons_left()}></span> }
        "{life.afternoons_left().with_noun("afternoon", "afternoons")} to spare"
      </p>
      if upheaval_in(life.date()) is some(upheaval) {
        <p class="upheaval">{tell_upheaval(upheaval)}</p>
      }
    </div>
    <Cameo keeper={@keeper}/>
  </header>
}
