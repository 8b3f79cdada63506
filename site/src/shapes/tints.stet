// The color of each ring.
import ../rules/keepers { Keeper }
import ../rules/weather { Season, Sky }
import ../rules/year { Year }

pub data Tint { hue: Int, saturation: Int, lightness: Int }

pub type Coloring = horn | keepers

const hatchling_tint = Tint { hue: 36, saturation: 58, lightness: 66 }

pub table hue_of(keeper: Keeper) -> Int {
  :edith   => 275
  :wilf    => 8
  :arthur  => 208
  :dolly   => 335
  :nirmala => 36
  :gareth  => 228
  :ife     => 168
  :wren    => 82
}

table hue_shift(sky: Sky) -> Int {
  :fair => 0
  :dry  => -4
  :wet  => 4
  :cold => 2
}

// Fat years are golden and lean ones dark. Drought reddens the horn, and rain turns it olive.
pub fn tint_of(year: Year, coloring: Coloring) -> Tint {
  match coloring {
    :horn => Tint {
      hue: 24 + year.band.total() / 7 + Season.all.sum(it => hue_shift(year.weather.sky(it))),
      saturation: 70 - 14 * Season.all.count(it => year.weather.sky(it) == :cold),
      lightness: 18 + year.band.total() * (year.band.total() + 90) / 540,
    }
    :keepers => Tint {
      hue: hue_of(year.keeper),
      saturation: 42,
      lightness: 34 + year.band.total() / 4,
    }
  }
}

// The first is for the plate that the tortoise hatched with, and the rest are one for each year.
pub fn ring_tints(years: [Year], coloring: Coloring) -> List<Tint> {
  [hatchling_tint] + years.map(year => tint_of(year, coloring))
}

// Whether each of those rings is a lean year's. Dark lines would be lost on such horn, so it's
// drawn with pale ones.
pub fn lean_rings(years: [Year]) -> List<Bool> {
  [false] + years.map(year => year.band.total() < 48)
}
