// Years and shells, put into words.
import ../rules/garden { Chore, Meal }
import ../rules/growth { Growth }
import ../rules/life { ring_sizes }
import ../rules/lines { Line }
import ../rules/orders { Verdict }
import ../rules/weather { Season }
import ../rules/year { Year }
import ../shapes/shell { band_width, extent }

table width_word(horn: Int) -> Str {
  0..=23   => "A hairline"
  24..=59  => "A narrow band"
  60..=89  => "A fair band"
  90..=113 => "A wide band"
  else     => "A glorious band"
}

pub table slant_words(steepness: Int) -> Str {
  0     => "lying flat"
  1..=3 => "a little raised"
  else  => "steeply raised"
}

pub fn tell_width(band: Growth) -> Text { "{band_width(band).to_fixed(2)} mm" }

pub fn tell_band(year: Year) -> Text {
  "{width_word(year.band.total())} of {tell_width(year.band)}, {slant_words(year.steepness)}"
}

pub fn tell_meal(meal: Meal?) -> Text {
  if meal is some(it) { "{it.plant.label} {it.bed.spot}" } else { "Only lawn grass" }
}

pub fn tell_sleep(year: Year) -> Text { "Slept {year.sleep().name} in the {year.shelter.label}" }

pub fn name_chore(chore: Chore) -> Text {
  match chore {
    :plant(bed, plant) => "{plant.label} {bed.spot}"
    :build(crossing) => "New {crossing.label}"
    :move_to(shelter) => "Winter in the {shelter.label}"
  }
}

pub fn name_line(line: Line) -> Text {
  match line {
    :keep_planted(bed, plant) => "Keep {plant.name} {bed.spot}"
    :keep_standing(crossing) => "Keep the {crossing.label} standing"
    :sleep_soundly => "See that she sleeps soundly"
  }
}

pub table tell_verdict(verdict: Verdict, line: Line) -> Text {
  :planned | _                   => "Planned for this year"
  :yours   | _                   => "You have a chore of your own for this"
  :not_due | :keep_planted(_, _) => "Not due: the bed isn't bare"
  :not_due | :keep_standing(_)   => "Not due: it's still standing"
  :not_due | :sleep_soundly      => "Not due: her shelter suits this winter"
  :skipped | _                   => "Skipped for this year"
  :cut_off | _                   => "The bed is cut off"
  :no_time | _                   => "No time for it this year"
}

fn tell_chore(chore: Chore) -> Text {
  match chore {
    :plant(bed, plant) => "planted {plant.name} {bed.spot}"
    :build(crossing) => "built a {crossing.label} {crossing.over}"
    :move_to(shelter) => "made up a bed in the {shelter.label}"
  }
}

pub fn tell_deeds(year: Year) -> Text {
  deeds = year.chores.map(chore => {
    if year.instructed.has(chore) {
      "{tell_chore(chore)} (as instructed)"
    } else {
      tell_chore(chore)
    }
  })

  "{year.keeper.first_name} {if deeds.is_empty() { "left the garden to itself" } else { in_a_row(deeds) }}."
}

pub fn tell_seasons(seasons: [Season]) -> Text { in_a_row(seasons.map(season => season.name)) }

fn in_a_row(take items: List<Text>) -> Text {
  last = items.pop() else ""
  if items.is_empty() { last } else { "{items.join(", ")} and {last}" }
}

pub fn tell_shell(years: [Year]) -> Text {
  size = ring_sizes(years)[years.size]
  centimeters = extent(size).length() / 10.0
  "{centimeters.to_fixed(1)} cm long, {build_words(size)} and {surface_words(years)}"
}

// A part stands out once it has two fifths of the horn.
fn build_words(size: Growth) -> Str {
  most = max(size.front, max(size.flank, size.back))
  if most * 5 < size.total() * 2 { return "well balanced" }
  if most == size.front { return "broad in the shoulder" }
  if most == size.back { "heavy behind" } else { "round as a bun" }
}

fn surface_words(years: [Year]) -> Str {
  match years.sum(year => year.steepness) / max(years.size, 1) {
    0 => "smooth"
    1 => "gently rippled"
    2 | 3 => "knobbly"
    else => "all peaks"
  }
}
