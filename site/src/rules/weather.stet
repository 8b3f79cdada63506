import json { Json }
import random

pub const first_year = 1927

// The tortoise is awake for these, and sleeps through the winter.
pub type Season = spring | summer | autumn

pub type Sky = fair | dry | wet | cold
pub type Winter = mild | wet | hard

pub data Weather is Json { spring: Sky, summer: Sky, autumn: Sky, winter: Winter }

pub fn Weather.sky(self, season: Season) -> Sky {
  match season {
    :spring => @spring
    :summer => @summer
    :autumn => @autumn
  }
}

pub fn Weather.floods(self) -> Bool { @autumn == :wet and @winter == :wet }

// How long a day stays warm enough for a tortoise to walk.
pub table warm_hours(season: Season, sky: Sky) -> Int {
  :summer | :dry  => 9
  :summer | :fair => 8
  :summer | :wet  => 6
  :summer | :cold => 5
  _       | :dry  => 8
  _       | :fair => 7
  _       | :wet  => 5
  _       | :cold => 3
}

// Worse weather always cuts a day short, but never to nothing, and summer's days are the longest.
claim every season: Season {
  0
    < warm_hours(season, :cold)
    < warm_hours(season, :wet)
    < warm_hours(season, :fair)
    < warm_hours(season, :dry)
}

claim every sky: Sky {
  warm_hours(:summer, sky) > max(warm_hours(:spring, sky), warm_hours(:autumn, sky))
}

// Each life has its own weather, but for a few years that England still remembers.
pub fn weather_in(year: Int, seed: Int) -> Weather {
  drawn = draw_weather(year, seed)
  match year {
    1927 => Weather { spring: :fair, summer: :fair, autumn: :fair, winter: :mild }
    1940 | 1947 | 1962 | 2010 => Weather { ..drawn, winter: :hard }
    1976 | 2003 | 2022 => Weather { ..drawn, spring: :dry, summer: :dry }
    1960 | 2000 => Weather { ..drawn, autumn: :wet, winter: :wet }
    else => drawn
  }
}

const skies: List<Sky> = [:fair, :fair, :fair, :fair, :dry, :dry, :wet, :wet, :cold]
const winters: List<Winter> = [:mild, :mild, :wet, :wet, :hard]

// Winters come in spells, so that a shelter is worth moving to.
const winters_in_a_spell = 3

fn draw_weather(year: Int, seed: Int) -> Weather {
  var rng = random.stream(seed, year), spell = random.stream(seed, year / winters_in_a_spell)
  Weather {
    spring: skies[rng.below(skies.size)],
    summer: skies[rng.below(skies.size)],
    autumn: skies[rng.below(skies.size)],
    winter: winters[spell.below(winters.size)],
  }
}

expect weather_in(1976, each(0..20)).summer == :dry
expect Set.of(List.filled_by(20, seed => weather_in(1930, seed))).size > 10

test "every life has the winters, droughts and floods that the diary remembers" (seed: Int) {
  for year in [1940, 1947, 1962, 2010] { expect weather_in(year, seed).winter == :hard }
  for year in [1976, 2003, 2022] {
    expect weather_in(year, seed) is Weather { spring: :dry, summer: :dry, .. }
  }

  for year in [1960, 2000] { expect weather_in(year, seed).floods() }
}
