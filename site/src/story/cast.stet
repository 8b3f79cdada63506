// What the keepers have to say for themselves.
import ../rules/keepers { Keeper }

// It has a line for each year, which begins with the date.
const diary: Str = embed "diary.txt"

pub fn diary_entry(date: Int, name: Str) -> Text {
  entries = diary.lines().filter_map(line => line.strip_prefix("{date} "))
  entries.join(" ").replace("NAME", name)
}

expect diary_entry(2008, "Tansy") == "The banks are falling over. Tansy owns her home outright."
expect not diary_entry(each(1927..=2026), "Tansy").is_empty()

pub table calling(keeper: Keeper) -> Str {
  :edith   => "schoolmistress"
  :wilf    => "evacuee"
  :arthur  => "railway engineer"
  :dolly   => "singer"
  :nirmala => "botanist"
  :gareth  => "commuter"
  :ife     => "midwife"
  :wren    => "Wilf's granddaughter"
}
