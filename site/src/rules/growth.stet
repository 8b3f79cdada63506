// An amount of horn, by the part of the shell that it favors. It measures both one year's band and
// a whole shell, which is just the hatchling plus all of its bands.
pub data Growth { front: Horn, flank: Horn, back: Horn }

pub type Horn = Int where it >= 1

pub const hatchling = Growth { front: 120, flank: 120, back: 120 }

pub fn Growth.total(self) -> Int { @front + @flank + @back }

pub fn Growth.plus(self, band: Growth) -> Growth {
  Growth { front: @front + band.front, flank: @flank + band.flank, back: @back + band.back }
}
