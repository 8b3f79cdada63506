// What grows where, and how good it is to eat.
import ./forage { Goodness }
import ./paths { Place }
import ./weather { Season, Sky }

pub table Plant | label: Str     | spring: Int | summer: Int | autumn: Int | lasts: Int {
  violets       | "Violets"      | 7           | 1           | 0           | 4
  dandelions    | "Dandelions"   | 5           | 2           | 3           | 7
  strawberries  | "Strawberries" | 0           | 7           | 0           | 4
  mallow        | "Mallow"       | 0           | 5           | 4           | 7
  sedum         | "Sedum"        | 0           | 1           | 7           | 4
  clover        | "Clover"       | 3           | 3           | 3           | 12
}

pub type Ground = loam | stony | damp

pub table Bed | label: Str | spot: Str         | place: Place | soil: Int | ground: Ground {
  doorstep    | "Doorstep" | "by the doorstep" | :doorstep    | 0         | :loam
  sundial     | "Sundial"  | "by the sundial"  | :sundial     | 0         | :loam
  rockery     | "Rockery"  | "in the rockery"  | :rockery     | 1         | :stony
  pondside    | "Pondside" | "by the pond"     | :pondside    | 1         | :damp
  orchard     | "Orchard"  | "in the orchard"  | :orchard     | 2         | :loam
  meadow      | "Meadow"   | "in the meadow"   | :meadow      | 3         | :loam
}

table weathering(ground: Ground, sky: Sky) -> Int {
  :damp  | :dry => 2
  :damp  | :wet => -2
  :stony | :wet => 2
  _      | :dry => -2
  _      | _    => 0
}

pub fn goodness(plant: Plant, bed: Bed, season: Season, sky: Sky) -> Goodness {
  in_season = match season {
    :spring => plant.spring
    :summer => plant.summer
    :autumn => plant.autumn
  }

  if in_season == 0 { return 0 }
  (in_season + bed.soil + weathering(bed.ground, sky)).clamp(0, 10)
}

expect goodness(:violets, :meadow, :spring, :fair) == 10
expect goodness(:violets, :meadow, :autumn, :fair) == 0
expect Bed.all.map(bed => goodness(:mallow, bed, :summer, :dry)) == [3, 3, 4, 8, 5, 6]
expect Bed.all.map(bed => goodness(:mallow, bed, :summer, :wet)) == [5, 5, 8, 4, 7, 8]
