// A line in the list of instructions that's left for the keepers.
import json { Json }
import ./garden { Chore, Garden, Subject }
import ./paths { Crossing }
import ./plants { Bed, Plant }
import ./shelters { shelter_for }
import ./weather { Winter }

pub type Line = keep_planted(Bed, Plant) | keep_standing(Crossing) | sleep_soundly
pub Line is Json

pub fn Line.subject(self) -> Subject {
  match self {
    :keep_planted(bed, _) => :bed(bed)
    :keep_standing(crossing) => :crossing(crossing)
    :sleep_soundly => :shelter
  }
}

pub fn Line.chore(self, winter: Winter) -> Chore {
  match self {
    :keep_planted(bed, plant) => :plant(bed, plant)
    :keep_standing(crossing) => :build(crossing)
    :sleep_soundly => :move_to(shelter_for(winter))
  }
}

// A bed also has to be within her reach, which depends on the lines above this one.
pub fn Line.is_due(self, garden: Garden, winter: Winter) -> Bool {
  match self {
    :keep_planted(bed, _) => not garden.crops.has(bed)
    :keep_standing(crossing) => not garden.crossings.has(crossing)
    :sleep_soundly => garden.shelter != shelter_for(winter)
  }
}

pub fn has_one_line_per_subject(lines: [Line]) -> Bool {
  every later in 0..lines.size {
    every earlier in 0..later { lines[earlier].subject() != lines[later].subject() }
  }
}
