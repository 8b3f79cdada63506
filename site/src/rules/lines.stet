// A line in the list of instructions that's left for the keepers.
import json { Json }
import ./paths { Crossing }
import ./plants { Bed, Plant }

pub type Line = keep_planted(Bed, Plant) | keep_standing(Crossing) | sleep_soundly
pub Line is Json

// Whether both are for the same bed or crossing, or for her sleep.
pub fn Line.rivals(self, other: Line) -> Bool {
  match (self, other) {
    (:keep_planted(bed, _), :keep_planted(other_bed, _)) => bed == other_bed
    else => self == other
  }
}

// Each bed and crossing, and her sleep, has one line at most.
pub fn has_no_rivals(lines: [Line]) -> Bool {
  every later in 0..lines.size {
    every earlier in 0..later { not lines[earlier].rivals(lines[later]) }
  }
}
