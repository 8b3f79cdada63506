import ../rules/life { Life }

fn years_with(steepnesses: [Int]) -> List<Year> {
  year = Life("Tansy", 1).outlook()
  steepnesses.map(steepness => Year { ..year, steepness })
}

test "a steep band lifts the rings inside it, and not those outside" {
  expect lifts(years_with([0, 10, 0, 2])).map(mm => mm.to_fixed(2))
    == ["1.02", "1.02", "0.17", "0.17", "0.00"]
  expect lifts(years_with([0, 0])) == [0.0, 0.0, 0.0]
}

test "a small picture still has each plate's edge and its heart" {
  for plate in terraces(years_with([1; 10]), 4) { expect plate.map(it => it.ring) == [10, 6, 2, 0] }
  for plate in terraces([], 4) { expect plate.map(it => it.ring) == [0] }
}
