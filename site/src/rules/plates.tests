const middle = Site { x: 0, y: 0 }
const ahead = Site { x: 10, y: 0 }
const behind = Site { x: -10, y: 0 }
const beside = Site { x: 0, y: 10 }

fn reaches(band: Growth) -> List<Int> {
  [ahead, beside, behind].map(other => reach(band, middle, other))
}

test "a band is widest toward the part of the shell that it favors" {
  expect reaches(Growth { front: 8, flank: 1, back: 1 }) == [3600, 3100, 2200]
  expect reaches(Growth { front: 1, flank: 8, back: 1 }) == [2200, 3800, 2200]
  expect reaches(Growth { front: 1, flank: 1, back: 8 }) == [2200, 3100, 3600]
}

test "two hearts are as far apart as their plates reach toward each other" {
  size = Growth { front: 8, flank: 1, back: 1 }
  expect heart(size, middle) == Spot { x: 0, y: 0 }
  expect heart(size, ahead) == Spot { x: 720, y: 0 }
  expect reach(size, middle, ahead) + reach(size, ahead, middle) == 720 * 10
}
