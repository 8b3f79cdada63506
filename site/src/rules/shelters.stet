import ./weather { Winter }

pub table Shelter | label: Str {
  leaves          | "leaf pile"
  shed            | "potting shed"
  cellar          | "apple cellar"
}

// A tortoise that sleeps badly burns up the year's food, and keeps fewer quarters of it as horn.
pub table Sleep | quarters_kept: Int {
  soundly       | 4
  fitfully      | 3
  badly         | 2
}

pub table sleep_in(shelter: Shelter, winter: Winter) -> Sleep {
  :leaves | :mild => :soundly
  :leaves | _     => :badly
  :shed   | :wet  => :soundly
  :shed   | _     => :fitfully
  :cellar | :hard => :soundly
  :cellar | :wet  => :fitfully
  :cellar | :mild => :badly
}

pub table shelter_for(winter: Winter) -> Shelter {
  :mild => :leaves
  :wet  => :shed
  :hard => :cellar
}

claim every winter: Winter {
  every shelter: Shelter {
    (sleep_in(shelter, winter) == :soundly) == (shelter == shelter_for(winter))
  }
}
