import ../rules/life { Life }
import ./measuring { encloses, points_in, rounding, seams_of }

// These cover more than a year can leave.
type Yearly = Int where 1 <= it <= 50
type Slant = Int where 0 <= it <= 25

type Age = Int where 0 <= it <= 100

fn years_with(steepnesses: [Int]) -> List<Year> {
  year = Life("Tansy", 1).outlook()
  steepnesses.map(steepness => Year { ..year, steepness })
}

test "a steep band lifts the rings inside it, and not those outside" {
  expect lifts(years_with([0, 10, 0, 2])).map(mm => mm.to_fixed(2))
    == ["1.02", "1.02", "0.17", "0.17", "0.00"]
  expect lifts(years_with([0, 0])) == [0.0, 0.0, 0.0]
}

test "a small picture still has each plate's edge and its heart" {
  for plate in terraces(years_with([1; 10]), 4) { expect plate.map(it => it.ring) == [10, 6, 2, 0] }
  for plate in terraces([], 4) { expect plate.map(it => it.ring) == [0] }
}

fn expect_joined(years: [Year]) {
  edges = terraces(years, 100).map(plate => points_in(plate[0].path))

  // All but the far side of the rim is drawn, with every seam that those plates have from above.
  size = ring_sizes(years)[years.size]
  in_sight = plate_sites.filter(plate => plate.y >= -10 or not is_on_rim(plate))
  from_above = in_sight.map(plate => shell.placed_outline(size, plate))
  expect edges.size == 26 and seams_of(edges, rounding).size == seams_of(from_above, rounding).size

  // The fifteen plates of the near flank come last. The others go over the top and behind them.
  near = edges[11..]
  for plate in near {
    for other in near {
      unshared = plate.filter(point => other.all(it => it.distance(point) > rounding))
      expect not unshared.any(point => encloses(other, point))
    }
  }
}

test "from the side, plates are joined and don't overlap" (
  age: Age,
  horn: (Yearly, Yearly, Yearly),
  steepness: Slant,
) {
  band = Growth { front: horn.0, flank: horn.1, back: horn.2 }
  expect_joined(List.filled(age, Year { ..Life("Tansy", 1).outlook(), band, steepness }))
}

test "that holds for the most lopsided shells too" {
  band = Growth { front: each(1, 50), flank: each(1, 50), back: each(1, 50) }
  expect_joined(List.filled(100, Year { ..Life("Tansy", 1).outlook(), band, steepness: 25 }))
}

test "the four peaks on her near flank are painted last, so the plates behind can't hide them" {
  plates = terraces(years_with([9; 30]), 30)
  heights = plates.map(plate => summit([plate], 30))

  // They're halfway up the dome, between the rim and the spine.
  (rim, flank) = (heights[11..22], heights[22..])
  for height in flank {
    expect rim.all(it => it < height) and heights[..11].any(it => it > height)
  }
}

test "a steep year raises the older rings, and moves no later ring" {
  (even, uneven) = (terraces(years_with([0, 0, 0]), 1), terraces(years_with([0, 9, 0]), 1))
  for i, plate in even { expect uneven[i][..2] == plate[..2] }
  for ring in [0, 1] { expect summit(uneven, ring) > summit(even, ring) + 0.5 }
}

// How high this ring gets on any plate, in millimeters.
fn summit(plates: [List<Terrace>], ring: Int) -> F64 {
  var highest = 0.0
  for terrace in plates.flat_map(plate => plate.filter(it => it.ring == ring)) {
    for point in points_in(terrace.path) { highest = max(highest, -point.y) }
  }

  highest
}
