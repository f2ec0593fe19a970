import test_tabs
import ./diner { sit_down }

test "sound stays off once it has been turned off" with test_tabs {
  tab = sit_down()
  expect tab.attribute("Sound", "aria-pressed") == "true"
  tab.click("Sound")
  tab.reload()
  expect tab.attribute("Sound", "aria-pressed") == "false"
}
