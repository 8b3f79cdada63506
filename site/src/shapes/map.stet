// Where things are in the picture of the garden.
import ../rules/paths { Crossing, Leg, Place, footpaths }
import ../rules/plants { Bed }
import ../rules/shelters { Shelter }
import ./points { Point }

pub const width = 800.0
pub const height = 500.0

// Where the tortoise stands.
pub table spot_of(place: Place) -> Point {
  :home     => Point(105.0, 222.0)
  :doorstep => Point(168.0, 128.0)
  :sundial  => Point(238.0, 262.0)
  :rockery  => Point(412.0, 92.0)
  :pondside => Point(528.0, 272.0)
  :orchard  => Point(392.0, 436.0)
  :meadow   => Point(660.0, 112.0)
}

pub fn middle_of(bed: Bed) -> Point { spot_of(bed.place).plus(Point(56.0, -2.0)) }

pub table site_of(crossing: Crossing) -> Point {
  :ramp       => Point(345.0, 98.0)
  :footbridge => Point(436.0, 240.0)
  :tunnel     => Point(238.0, 368.0)
  :plank      => Point(590.0, 68.0)
}

pub table door_of(shelter: Shelter) -> Point {
  :leaves => Point(150.0, 322.0)
  :shed   => Point(56.0, 330.0)
  :cellar => Point(48.0, 150.0)
}

// A path curves between two places, through its crossing if it has one.
fn along_path(a: Place, b: Place, share: F64) -> Point {
  (start, end) = (spot_of(a), spot_of(b))
  halfway = start.toward(end, 0.5)
  crossing = footpaths.first_where(it => (it.a, it.b) == (a, b) or (it.b, it.a) == (a, b))?.needs
  through = crossing.map(site_of) else halfway.plus(Point(14.0, 12.0))
  pull = halfway.toward(through, 2.0)
  start.toward(pull, share).toward(pull.toward(end, share), share)
}

pub fn path_between(a: Place, b: Place) -> Text {
  "M{List.filled_by(21, step => along_path(a, b, F64(step) / 20.0).text()).join(" ")}"
}

// Where the tortoise is when it has walked this share of a route's yards.
pub fn along_route(legs: [Leg], share: F64) -> Point {
  var yards = share * F64(legs.sum(leg => leg.yards))
  for leg in legs {
    if yards < F64(leg.yards) { return along_path(leg.from, leg.to, yards / F64(leg.yards)) }
    yards -= F64(leg.yards)
  }

  spot_of(legs.last()?.to else :home)
}

test "a walk to the orchard starts at home, and goes through the tunnel" {
  legs = [
    Leg { from: :home, to: :sundial, yards: 14 },
    Leg { from: :sundial, to: :orchard, yards: 18 },
  ]
  expect along_route(legs, 0.0) == spot_of(:home)
  expect along_route(legs, 23.0 / 32.0) == site_of(:tunnel)
  expect along_route(legs, 1.0) == spot_of(:orchard)
  expect along_route([], 0.5) == spot_of(:home)
}

test "a path goes through its crossing, whichever way it's walked" {
  for path in footpaths {
    crossing = path.needs else continue
    expect along_path(path.a, path.b, 0.5) == site_of(crossing)
    expect along_path(path.b, path.a, 0.5) == site_of(crossing)
  }
}
