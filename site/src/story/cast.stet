// What the keepers have to say for themselves.
import ../rules/keepers { Keeper, Upheaval, keeper_in }

// It has a line for each year, which begins with the date.
const diary: Str = embed "diary.txt"

pub fn diary_entry(date: Int, name: Str) -> Text {
  entries = diary.lines().filter_map(line => line.strip_prefix("{date} "))
  entries.join(" ").replace("NAME", name)
}

expect diary_entry(2008, "Tansy") == "The banks are falling over. Tansy owns her home outright."
expect not diary_entry(each(1927..=2026), "Tansy").is_empty()

pub table calling(keeper: Keeper) -> Str {
  :edith   => "schoolmistress"
  :wilf    => "evacuee"
  :arthur  => "railway engineer"
  :dolly   => "singer"
  :nirmala => "botanist"
  :gareth  => "commuter"
  :ife     => "midwife"
  :wren    => "Wilf's granddaughter"
}

pub table tell_upheaval(upheaval: Upheaval) -> Str {
  :tour       => "Dolly is on tour."
  :redundancy => "Gareth has been made redundant."
  :baby       => "Wren has a new baby."
}

// The note that each keeper finds with the tortoise.
pub fn note_for(keeper: Keeper, name: Str) -> Text {
  match keeper {
    :edith => "Keep it warm, miss, and mind how you feed it. They write everything down, tortoises. Thanks for the umbrella."
    :wilf => "To the child who is billeted in my house. {name} is not a toy, a step or a weapon. She is a long way from home too. You will find her a good listener."
    :arthur => "Dear whoever. This is {name}. She likes dandylions. I never had no wood for bridges. Please do better than me, and tell her I never wanted to go."
    :dolly => "One tortoise, {name}, in sound structural condition. Crossings to be inspected each spring. She is better company than you would think."
    :nirmala => "Darling, she's yours! {name} has heard every song I ever wrote, and only walked out of four. Do tell her that she's beautiful."
    :gareth => "Please find enclosed {name}, and a summary of my notebooks. In brief: something to eat in every season, and not all at once."
    :ife => "Boiler's on a timer. Bins are Tuesday. {name} is the best thing about the place, and it took me eight years to notice. Be quicker."
    :wren => "I've handed over a great many babies, but never one of ninety. {name} knew your grandfather. Look near the middle of any plate, and there he is."
  }
}

pub fn signature_for(keeper: Keeper) -> Text {
  Keeper.all.get(Int(keeper) - 1)?.full_name() else "A sailor"
}

pub fn tell_afternoons(keeper: Keeper) -> Text {
  var told = "{keeper.usual_afternoons.with_noun("afternoon", "afternoons")} a year"
  if Upheaval.all.first_where(it => keeper_in(it.date) == keeper) is some(upheaval) {
    but = if upheaval.afternoons < keeper.usual_afternoons { "but only" } else { "but" }
    told.add(", {but} {upheaval.afternoons} in {upheaval.date}")
  }

  told
}

pub fn character_of(keeper: Keeper) -> Str {
  match keeper {
    :edith => "Left to herself, she does everything properly."
    :wilf =>
      "That's too little for a crossing. He's nine, and left to himself he plants only dandelions."
    :arthur =>
      "He can build a crossing in just one, and has no patience with violets or strawberries."
    :dolly => "Left to herself, she plants strawberries and nothing else."
    :nirmala => "Left to herself, she misses very little."
    :gareth => "Left to himself, he remembers the garden about one year in four."
    :ife => "She's always on call, and makes the most of them."
    :wren => "She's been hearing about this tortoise all her life."
  }
}
