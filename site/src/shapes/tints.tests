import ../rules/growth { Growth }
import ../rules/life { Life }
import ../rules/weather { Weather }

fn horn_of(amount: Int, summer: Sky) -> Tint {
  year = Life("Tansy", 1).outlook()
  band = Growth { front: amount, flank: amount, back: amount }
  tint_of(Year { ..year, band, weather: Weather { ..year.weather, summer } }, :horn)
}

test "fat years are golden and lean ones dark, drought reddens the horn, and cold dulls it" {
  (lean, usual, fat) = (horn_of(2, :fair), horn_of(20, :fair), horn_of(42, :fair))
  expect lean.lightness < 25 < usual.lightness < 55 < fat.lightness
  expect horn_of(20, :dry).hue < usual.hue < horn_of(20, :wet).hue
  expect horn_of(20, :cold).saturation < usual.saturation
}
