import test_tabs { css, wait }
import ../helpers { choose_level, hue, launch_first, open_level, tray_color }

with test_tabs

test "the boats leave in the order that was chosen" {
  set_time_limit(120s)
  tab = open_level(1)
  launch_first(tab, "iris")
  expect tab.texts(css(".entrant")) == ["Iris", "Coral", "Sunny"]

  tab.click("Launch!")
  wait(1.25s)
  expect hue(tray_color(tab, 45.0, 64.0)) == "coral"
  expect hue(tray_color(tab, 45.0, 304.0)) == "water"
  wait(1.5s)
  expect hue(tray_color(tab, 45.0, 184.0)) == "sunny"
  expect hue(tray_color(tab, 45.0, 64.0)) == "water"
}

test "choosing another level in the middle of a race goes back to the workbench" {
  set_time_limit(120s)
  tab = open_level(1)
  tab.click("Launch!")
  wait(1s)
  choose_level(tab, 2)
  expect tab.is_visible("Launch!") and hue(tray_color(tab, 188.0, 51.0)) == "coral"
}
