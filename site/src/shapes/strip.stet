// A slice through one plate, from its heart to its edge, enlarged so that any ring can be touched.
import ../rules/keepers { Keeper }
import ../rules/year { Year }

pub const heart_width = 120

// A young shell leaves the end of the strip empty, so that there's room to see it grow.
const least_width = 1200

pub fn ring_widths(years: [Year]) -> List<Int> {
  [heart_width] + years.map(year => year.band.total())
}

pub fn strip_width(years: [Year]) -> Int { max(ring_widths(years).sum(), least_width) }

pub fn horn_from(keeper: Keeper, years: [Year]) -> Int {
  years.sum(year => if year.keeper == keeper { year.band.total() } else { 0 })
}

pub fn start_of(keeper: Keeper, years: [Year]) -> Int {
  heart_width + Keeper.all[..Int(keeper)].sum(earlier => horn_from(earlier, years))
}

// The ring that's this share of the way along, or else the nearest.
pub fn ring_at(years: [Year], share: F64) -> Int {
  var left = share * F64(strip_width(years))
  for ring, width in ring_widths(years) {
    left -= F64(width)
    if left < 0.0 { return ring }
  }

  years.size
}
