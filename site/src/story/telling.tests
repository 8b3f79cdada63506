import ../rules/life { Life }
import ../rules/plants { Plant }

fn first_year(chores: [Chore]) -> Year {
  var life = Life("Tansy", 1)
  for chore in chores { expect life.add_chore(chore) }
  life.outlook()
}

test "a keeper's deeds make one sentence" {
  expect tell_deeds(first_year([])) == "Edith left the garden to itself."
  expect tell_deeds(first_year([:build(:ramp)])) == "Edith built a ramp up the terrace wall."
  busy = first_year([:plant(:sundial, :sedum), :plant(:meadow, :clover), :move_to(:shed)])
  expect tell_deeds(busy)
    == "Edith planted sedum by the sundial, planted clover in the meadow "
      + "and made up a bed in the potting shed."
}

test "a band's words follow its width and its slant" {
  expect tell_band(first_year([])) == "A narrow band of 0.22 mm, lying flat"
  spoiled = first_year([:plant(:doorstep, :strawberries), :move_to(:cellar)])
  expect tell_band(spoiled) == "A hairline of 0.10 mm, steeply raised"
}

test "a shell's words follow the care that it's had" {
  (plant, words) = each(
    (Plant.violets, "broad in the shoulder and all peaks"),
    (Plant.strawberries, "round as a bun and all peaks"),
    (Plant.sedum, "heavy behind and all peaks"),
    (Plant.clover, "well balanced and smooth"),
  )
  expect tell_shell(List.filled(30, first_year([:plant(:doorstep, plant)]))).ends_with(words)
}
