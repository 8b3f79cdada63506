// The dialogs in which a crop or a winter shelter is chosen.
import widgets/dialog
import ../art/scenery { ShelterPicture }
import ../art/sprigs { Sprig }
import ../keeping
import ../rules/garden { Garden }
import ../rules/life { Life }
import ../rules/plants { Bed, Plant, goodness }
import ../rules/shelters { Shelter, sleep_in }
import ../rules/weather { Season, Winter }

table character_of(bed: Bed) -> Str {
  :doorstep or :sundial => "Thin soil, which scorches in dry weather."
  :rockery              => "Decent, stony soil. It thrives in the wet, and scorches in dry weather."
  :pondside             => "Decent, damp soil. It thrives in dry weather, and drowns in the wet."
  :orchard              => "Rich soil, which scorches in dry weather."
  :meadow               => "The richest soil of all, though it scorches in dry weather."
}

// Planting a bed may take the afternoon in which an instructed crossing would have been built.
fn garden_if_planted(take life: Life, bed: Bed) -> Garden {
  _ = life.add_chore(:plant(bed, :clover))
  life.garden()
}

pub view SeedPicker(life: Life, bed: Bed, on.close) {
  live yards = garden_if_planted(life, bed).route_to(bed)?.yards
  live in_reach = Season.all.filter(season => @yards is some(it) and it <= life.day(season).range())

  <dialog.Dialog class="picker" aria-label="Plant {bed.spot}" on.close={on.close()}>
    <h2>"Plant {bed.spot}"</h2>
    <p class="about">
      "{character_of(bed)} "
      if @yards is some(yards) {
        "It's a walk of {yards} yards."
      } else {
        <b>"{life.name} can't get here without a crossing."</b>
      }
    </p>
    <div class="choices">
      for plant in Plant.all {
        <Packet
          life={life}
          bed={bed}
          plant={plant}
          in_reach={@in_reach}
          on.choose={
            keeping.add_chore(life, :plant(bed, plant))
            on.close()
          }
        />
      }
    </div>
    <Footing life={life} has_time={life.has_time_for(:plant(bed, :clover))} on.close={on.close()}>
      "Planting takes an afternoon. Each meal is marked out of 10 in this year's weather, and struck out if she can't reach it."
    </Footing>
  </dialog.Dialog>
}

view Packet(life: Life, bed: Bed, plant: Plant, in_reach: List<Season>, on.choose) {
  <button
    class="plain choice {plant.name}"
    aria-label={plant.label}
    aria-describedby="yield-{plant.name}"
    disabled={not life.has_time_for(:plant(bed, plant))}
    on.click={on.choose()}
  >
    <svg viewBox="-22 -40 44 42" aria-hidden="true"><Sprig plant={plant} is_in_flower={true}/></svg>
    <strong>{plant.label}</strong>
    <small>"for {plant.lasts} years"</small>
    <span class="figures" id="yield-{plant.name}">
      for season in Season.all {
        worth = goodness(plant, bed, season, life.day(season).sky)
        <span>
          <small>{season.name}</small>
          if in_reach.has(season) { <b>"{worth}"</b> } else { <s>" {worth} "</s> }
        </span>
      }
    </span>
  </button>
}

pub view ShelterPicker(life: Life, on.close) {
  live winter = life.weather().winter
  live usual = life.inherited_garden().shelter

  fn choose(shelter: Shelter) {
    if shelter == @usual {
      // She stays where she is only if neither you nor the list moves her.
      keeping.drop_chore(life, :move_to(shelter))
      if life.has_line_for(:move_to(shelter)) { keeping.skip_line_for(life, :move_to(shelter)) }
    } else {
      keeping.add_chore(life, :move_to(shelter))
    }

    on.close()
  }

  <dialog.Dialog class="picker" aria-label="Winter shelter" on.close={on.close()}>
    <h2>"A {@winter.name} winter is coming"</h2>
    <p class="about">"A fitful sleep burns up a quarter of the year's food, and a bad one half."</p>
    <div class="choices">
      for shelter in Shelter.all {
        <Lodging
          shelter={shelter}
          winter={@winter}
          aria-pressed={shelter == life.garden().shelter}
          disabled={shelter != @usual and not life.has_time_for(:move_to(shelter))}
          on.click={choose(shelter)}
        />
      }
    </div>
    <Footing life={life} has_time={life.has_time_for(:move_to(@usual))} on.close={on.close()}>
      "Moving her from the {@usual.label} takes an afternoon."
    </Footing>
  </dialog.Dialog>
}

view Lodging(shelter: Shelter, winter: Winter, ...button) {
  <button
    class="plain choice"
    aria-label="The {shelter.label}"
    aria-describedby="sleep-{shelter.name}"
    ...
  >
    <svg viewBox="-42 -68 84 70" aria-hidden="true"><ShelterPicture shelter={shelter}/></svg>
    <strong>"The {shelter.label}"</strong>
    <span id="sleep-{shelter.name}">"She'd sleep {sleep_in(shelter, winter).name}"</span>
  </button>
}

view Footing(life: Life, has_time: Bool, children: view(), on.close) {
  <div class="footing">
    <p>
      if has_time {
        children()
      } else {
        <b>"{life.keeper().first_name} has no afternoons left this year."</b>
      }
    </p>
    <button on.click={on.close()}>"Leave it"</button>
  </div>
}
