// A line in the list of instructions that's left for the keepers.
import json { Json }
import ./garden { Chore, Garden }
import ./paths { Crossing }
import ./plants { Bed, Plant }
import ./shelters { shelter_for }
import ./weather { Winter }

pub type Line = keep_planted(Bed, Plant) | keep_standing(Crossing) | sleep_soundly
pub Line is Json

pub fn Line.chore(self, winter: Winter) -> Chore {
  match self {
    :keep_planted(bed, plant) => :plant(bed, plant)
    :keep_standing(crossing) => :build(crossing)
    :sleep_soundly => :move_to(shelter_for(winter))
  }
}

// A bed also has to be within her reach, which depends on the lines above this one.
pub fn Line.is_due(self, garden: Garden, winter: Winter) -> Bool {
  match self {
    :keep_planted(bed, _) => not garden.crops.has(bed)
    :keep_standing(crossing) => not garden.crossings.has(crossing)
    :sleep_soundly => garden.shelter != shelter_for(winter)
  }
}

pub fn Line.is_about(self, chore: Chore) -> Bool {
  match (self, chore) {
    (:keep_planted(bed, _), :plant(other, _)) => bed == other
    (:keep_standing(crossing), :build(other)) => crossing == other
    (:sleep_soundly, :move_to(_)) => true
    else => false
  }
}

// Whether both are for the same bed or crossing, or for her sleep.
pub fn Line.rivals(self, other: Line) -> Bool {
  match (self, other) {
    (:keep_planted(bed, _), :keep_planted(other_bed, _)) => bed == other_bed
    else => self == other
  }
}

// Each bed and crossing, and her sleep, has one line at most.
pub fn has_no_rivals(lines: [Line]) -> Bool {
  every later in 0..lines.size {
    every earlier in 0..later { not lines[earlier].rivals(lines[later]) }
  }
}
