import ../rules/growth { hatchling }
import ./measuring { hair, inset, seams_of }

// These cover more than a century of feasts can add, and more than one year can.
type Lifetime = Int where 1 <= it <= 5000
type Yearly = Int where 1 <= it <= 50

fn seams(size: Growth) -> List<(Int, Int)> {
  seams_of(plate_sites.map(plate => placed_outline(size, plate)), hair)
}

test "the shell has 35 plates, and as many seams as a shell with no holes has" {
  // By Euler's formula, that's three to a plate, less three, less one for each plate on the rim.
  expect plate_sites.size == 35 and Set.of(all_sites).size == 57
  expect seams(hatchling).size == 3 * 35 - 3 - 22
}

test "every plate keeps the neighbors that it hatched with, however lopsided the shell" {
  size = Growth { front: each(1, 5000), flank: each(1, 5000), back: each(1, 5000) }
  expect seams(hatchling.plus(size)) == seams(hatchling)
}

test "drawn plates are joined and don't overlap" (
  front: Lifetime,
  flank: Lifetime,
  back: Lifetime,
) {
  size = hatchling.plus(Growth { front, flank, back })
  expect seams(size) == seams(hatchling)
  shapes = plate_sites.map(plate => placed_outline(size, plate))
  for a, plate in plate_sites {
    for b, other in shapes {
      expect (inset(heart_of(size, plate), other) > 0.0) == (a == b)
      expect shapes[a].all(corner => inset(corner, other) < hair)
    }
  }
}

test "each ring lies wholly inside the next" (
  before: (Lifetime, Lifetime, Lifetime),
  band: (Yearly, Yearly, Yearly),
) {
  size = hatchling.plus(Growth { front: before.0, flank: before.1, back: before.2 })
  grown = size.plus(Growth { front: band.0, flank: band.1, back: band.2 })
  for plate in plate_sites {
    outer = outline(grown, plate)
    expect outline(size, plate).all(corner => inset(corner, outer) > hair)
  }
}
