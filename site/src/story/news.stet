import ../rules/life { garden_after }
import ../rules/year { Year }

// What the garden lost over the latest winter, if anything.
pub fn tell_losses(years: [Year]) -> Text? {
  last = try years.last()
  (was, now) = (garden_after(years[..years.size - 1]).after(last.chores), garden_after(years))
  var losses = List<Text>()
  for crossing, years_left in was.crossings {
    if now.crossings.has(crossing) { continue }
    losses.push(
      if years_left > 1 {
        "The flood took the {crossing.label}."
      } else {
        "The {crossing.label} has worn out."
      }
    )
  }

  for bed, _ in was.crops {
    if not now.crops.has(bed) { losses.push("The bed {bed.spot} has died back.") }
  }

  if losses.is_empty() { none } else { losses.join(" ") }
}
