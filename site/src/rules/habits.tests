fn mean_band(life: Life, keeper: Keeper) -> Int {
  years = life.years.filter(year => year.keeper == keeper)
  years.sum(year => year.band.total()) / years.size
}

test "the keepers' characters show on the shell, and none spends time that they haven't got" {
  life = century_by_habit("Tansy", each(1, 2, 3))
  expect mean_band(life, :nirmala) > mean_band(life, :gareth) * 3 / 2
  expect mean_band(life, :edith) > mean_band(life, :wilf)
  for year in life.years {
    expect year.chores.sum(chore => year.keeper.cost(chore)) <= year.keeper.afternoons
    if year.keeper == :dolly {
      expect year.chores.all(chore => chore is :plant(_, :strawberries))
    }
  }
}

test "a keeper keeps to what you'd planned, however unwise" {
  var life = Life("Tansy", 1)
  expect life.add_chore(:move_to(:cellar))
  plan_by_habit(edit life)
  expect life.plan == [:move_to(:cellar), :plant(:sundial, :strawberries)]
}
