// The garden in one season, with the tortoise on her way to her meal.
import ../art/from_side { Figurine }
import ../art/scenery { Ground, Landmarks, ShelterPicture }
import ../art/works { BedPicture, CrossingPicture }
import ../rules/garden { Day, Garden }
import ../rules/life { Life }
import ../rules/paths { Crossing, Leg, footpaths }
import ../rules/plants { Bed }
import ../rules/shelters { Shelter }
import ../rules/weather { Season }
import ../rules/year { Year }
import ../shapes/map { along_route, door_of, path_between }
import ./markers { BedMarker, CrossingMarker, ShelterMarker }

// With no season, it's winter. `walked` is the share of her walk that's behind her.
pub view GardenMap(life: Life, season: Season?, walked: F64, on.bed: Bed, on.shelter) {
  live garden = life.garden()
  live weather = life.weather()
  live day = season.map(it => life.day(it))
  live legs = @day.map(it => @garden.walk_on(it))

  <div
    class="garden in-{season?.name else "winter"} under-{@day?.sky.name else @weather.winter.name}"
    class.flooded={season is none and @weather.floods()}
  >
    <svg viewBox="0 0 {map.width} {map.height}" role="img" aria-label="The garden">
      <Grounds garden={@garden} day={@day}/>
      if @legs is some(legs) {
        <path class="trail" d={legs.map(leg => path_between(leg.from, leg.to)).join("")}/>
      } else {
        <text
          class="snore"
          transform="translate({door_of(@garden.shelter).text()}) rotate(-24)"
          x="36"
          y="-16"
        >
          "z z Z"
        </text>
      }
    </svg>
    <div class="weather"></div>
    for bed in Bed.all {
      <BedMarker bed={bed} garden={@garden} day={@day} on.choose={on.bed(bed)}/>
    }
    <ShelterMarker shelter={@garden.shelter} on.choose={on.shelter()}/>
    for crossing in Crossing.all {
      <CrossingMarker crossing={crossing} life={life} years_left={@garden.crossings.get(crossing)}/>
    }
    // Her paths run under the tags, so she's drawn after them.
    if @legs is some(legs) {
      <svg class="foreground" viewBox="0 0 {map.width} {map.height}" aria-hidden="true">
        <Walk years={life.years} legs={legs} walked={walked}/>
      </svg>
    }
  </div>
}

view Grounds(garden: Garden, day: Day?) {
  <Ground>
    for i, path in footpaths key i { <path class="footpath" d={path_between(path.a, path.b)}/> }
  </Ground>
  <Landmarks/>
  for shelter in Shelter.all {
    <g transform="translate({door_of(shelter).text()})"><ShelterPicture shelter={shelter}/></g>
  }
  for crossing in garden.crossings.keys() { <CrossingPicture crossing={crossing}/> }
  for bed in Bed.all {
    <BedPicture
      bed={bed}
      plant={garden.crops.get(bed)?.plant}
      is_in_flower={day is some(it) and garden.goodness_of(bed, it) > 0}
    />
  }
}

view Walk(years: List<Year>, legs: List<Leg>, walked: F64) {
  live here = along_route(legs, walked)
  live facing = if along_route(legs, max(walked - 0.02, 0.0)).x > @here.x { -1 } else { 1 }

  <g
    class="walker"
    class.walking={walked < 1.0}
    transform="translate({@here.text()}) scale({F64(@facing) * 0.9} 0.9)"
  >
    <Figurine years={years}/>
  </g>
}
