// The people who keep the tortoise, and how many afternoons a year each can spare for it.
import ./garden { Chore }

pub table Keeper | first_name: Str | surname: Str | from: Int | until: Int | usual_afternoons: Int {
  edith          | "Edith"         | "Marlowe"    | 1927      | 1939       | 3
  wilf           | "Wilf"          | "Harker"     | 1940      | 1945       | 1
  arthur         | "Arthur"        | "Pell"       | 1946      | 1962       | 2
  dolly          | "Dolly"         | "Quinn"      | 1963      | 1974       | 2
  nirmala        | "Nirmala"       | "Shah"       | 1975      | 1993       | 3
  gareth         | "Gareth"        | "Lloyd"      | 1994      | 2002       | 1
  ife            | "Ife"           | "Okafor"     | 2003      | 2016       | 2
  wren           | "Wren"          | "Harker"     | 2017      | 2026       | 3
}

pub fn Keeper.full_name(self) -> Text { "{@first_name} {@surname}" }

pub fn keeper_in(year: Int) -> Keeper { Keeper.all.first_where(it => year <= it.until) else :wren }

// What the diary tells of that leaves a keeper with more time than usual, or less.
pub table Upheaval | date: Int | afternoons: Int {
  tour             | 1968      | 1
  redundancy       | 2001      | 3
  baby             | 2023      | 1
}

pub fn upheaval_in(date: Int) -> Upheaval? { Upheaval.all.first_where(it => it.date == date) }

pub fn afternoons_in(date: Int) -> Int {
  claim if date == 1968 or date == 2023 { result == 1 }
  claim if date == 2001 { result == 3 }
  claim if date is not 1968 | 2001 | 2023 { result == keeper_in(date).usual_afternoons }

  upheaval_in(date)?.afternoons else keeper_in(date).usual_afternoons
}

// In afternoons. Arthur built bridges for the railway.
pub fn Keeper.cost(self, chore: Chore) -> Int {
  if chore is :build(_) and self != :arthur { 2 } else { 1 }
}

test "each year of the century has exactly one keeper" {
  year = each(1927..2027)
  expect Keeper.all.filter(it => it.from <= year <= it.until) == [keeper_in(year)]
}
