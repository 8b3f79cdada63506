// The left-hand page, where one year is planned and lived.
import ../art/portraits { Cameo }
import ../keeping
import ../rules/life { Life, century }
import ../rules/plants { Bed }
import ../rules/weather { Season }
import ../shapes/tints { tint_of }
import ../story/cast { calling }
import ../story/telling { tell_band }
import ./almanac { Almanac }
import ./garden_map { GardenMap }
import ./pickers { SeedPicker, ShelterPicker }
import ./plan { Plan }

type Picking = nothing | crop(Bed) | shelter

pub view Visit(life: Life) {
  var season: Season? = :spring
  var picking = Picking.nothing

  live outlook = life.outlook()
  live tint = tint_of(@outlook, :horn)

  fn show(season: Season?) {
    @season = season
    if season is none { @picking = :shelter }
  }

  match @picking {
    :nothing => {}
    :crop(bed) => <SeedPicker life={life} bed={bed} on.close={@picking = :nothing}/>
    :shelter => <ShelterPicker life={life} on.close={@picking = :nothing}/>
  }
  <section class="visit" aria-label="This year">
    <Heading life={life}/>
    <GardenMap life={life} season={@season} walked={1.0} on.choose={@picking = :crop(value)}/>
    <Plan life={life}/>
    <Almanac life={life} outlook={@outlook} shown={@season} on.show={show(value)}/>
    <footer>
      <p class="promise" role="status">
        <span
          class="swatch"
          style.width="{@outlook.band.total() / 3}px"
          style.background-color="hsl({@tint.hue} {@tint.saturation}% {@tint.lightness}%)"
        ></span>
        {tell_band(@outlook)}
      </p>
      <button class="primary" on.click={keeping.live_year(life.date())}>
        "Live {life.date()}"
      </button>
    </footer>
  </section>
}

view Heading(life: Life) {
  live keeper = life.keeper()

  <header>
    <hgroup>
      <h2>"{life.date()}"</h2>
      <p>"Year {life.age() + 1} of {century}"</p>
    </hgroup>
    <div class="keeper">
      <p><b>{@keeper.full_name()}</b>", {calling(@keeper)}"</p>
      <p class="afternoons">
        for i in 0..@keeper.afternoons { <span class.spent={i >= life.afternoons_left()}></span> }
        "{life.afternoons_left().with_noun("afternoon", "afternoons")} to spare"
      </p>
    </div>
    <Cameo keeper={@keeper}/>
  </header>
}
