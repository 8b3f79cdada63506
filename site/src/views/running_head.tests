import test_tabs { wait }
import ../helpers { open_with, untended_until }

with test_tabs

test "starting over asks first, and the next tortoise is left in your hands" {
  tab = open_with(untended_until(1927))
  tab.click("Start over")
  tab.click("Keep her")
  tab.click("Leave it to Edith till 1939")
  tab.click("Start over")
  tab.click("Say goodbye")
  tab.click("Hatch the egg")
  tab.click("Go into the garden")
  wait(10s)
  expect tab.is_visible("Year 1 of 100")
}
