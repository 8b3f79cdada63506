// The labels on the garden, which are also its buttons.
import widgets/toasts
import ../keeping
import ../rules/garden { Chore, Day, Garden }
import ../rules/life { Life }
import ../rules/paths { Crossing }
import ../rules/plants { Bed }
import ../rules/shelters { Shelter }
import ../shapes/map { door_of, middle_of, site_of }

pub view BedMarker(bed: Bed, garden: Garden, day: Day?, on.choose) {
  <button
    class="plain marker bed {bed.name}"
    aria-label="{bed.label} bed"
    aria-describedby="about-{bed.name}"
    style.left="{middle_of(bed).x / map.width * 100.0}%"
    style.top="{middle_of(bed).y / map.height * 100.0}%"
    on.click={on.choose()}
  >
    <span class="tag" id="about-{bed.name}">
      if garden.crops.get(bed) is some(crop) {
        <span>{crop.plant.label}<YearsLeft years={crop.years_left}/></span>
        if day is some(today) { <Worth bed={bed} garden={garden} day={today}/> }
      } else {
        "+ {bed.label}"
      }
    </span>
  </button>
}

view Worth(bed: Bed, garden: Garden, day: Day) {
  match garden.route_to(bed) {
    none => <b class="barred">"cut off"</b>
    some(route) if route.yards > day.range() => <b class="barred">"too far"</b>
    else => <b>"{garden.goodness_of(bed, day)}"</b>
  }
}

view YearsLeft(years: Int) {
  <small>
    if years == 1 { " final year" } else { " {years} yrs" }
  </small>
}

pub view CrossingMarker(crossing: Crossing, life: Life, years_left: Int?) {
  live chore = Chore.build(crossing)
  live is_planned = life.chores().has(@chore)

  fn toggle() {
    if @is_planned { return keeping.cancel(life, @chore) }
    if life.has_time_for(@chore) { return keeping.add_chore(life, @chore) }
    needed = life.keeper().cost(@chore).with_noun("afternoon", "afternoons")
    toasts.show(
      "A {crossing.label} takes {needed}, and {life.keeper().first_name} has {life.afternoons_left()} to spare."
    )
  }

  <button
    class="plain marker works {crossing.name}"
    aria-label="Build a {crossing.label}"
    aria-describedby="about-{crossing.name}"
    aria-pressed={@is_planned}
    style.left="{site_of(crossing).x / map.width * 100.0}%"
    style.top="{site_of(crossing).y / map.height * 100.0}%"
    on.click={toggle()}
  >
    <span class="tag" class.missing={years_left is none} id="about-{crossing.name}">
      if years_left is some(years) {
        <span>{crossing.label}<YearsLeft years={years}/></span>
      } else {
        "+ {crossing.label}"
      }
    </span>
  </button>
}

pub view ShelterMarker(shelter: Shelter, on.choose) {
  <button
    class="plain marker shelter {shelter.name}"
    style.left="{door_of(shelter).x / map.width * 100.0}%"
    style.top="{door_of(shelter).y / map.height * 100.0}%"
    on.click={on.choose()}
  >
    <span class="tag">"Shelter"</span>
  </button>
}
