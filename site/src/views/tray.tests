import test_tabs { BrowserTab, css }
import ../helpers { forecast, hue, open_level, race_to_the_end, tray_color }

with test_tabs

fn touch_tray(tab: BrowserTab, x: F64, y: F64) {
  scale = tab.bounding_box(css("#tray")).width / 540.0
  tab.point_at(css("#tray"), x * scale, y * scale)
  tab.pointer_down()
  tab.pointer_up()
}

fn selected(tab: BrowserTab) -> Text { tab.texts(css(".boats [aria-selected=true]"))[0] }

test "a boat is chosen by its berth or its harbor, and not by open water" {
  tab = open_level(1)
  touch_tray(tab, 55.0, 300.0)
  expect selected(tab) == "Iris"
  touch_tray(tab, 470.0, 180.0)
  touch_tray(tab, 200.0, 240.0)
  expect selected(tab) == "Sunny"
}

test "a boat is drawn pointing the way that it will sail" {
  // Coral heads south from (190, 45). Its bow is 28 mm ahead of there, and its stern 15 behind.
  tab = open_level(3)
  expect [24.0, 66.0].map(y => hue(tray_color(tab, 188.0, y))) == ["water", "coral"]
}

test "a boat's ghost appears in its harbor once it would dock, and the race ends there too" {
  set_time_limit(120s)
  tab = open_level(1)
  touch_tray(tab, 55.0, 180.0)

  // The harbor's rim is at x = 414, and a skiff that's just inside reaches to about 459.
  expect tray_color(tab, 425.0, 188.0).r < 40
  for _ in 0..2 { tab.click("Add a dab to notch A") }
  expect tray_color(tab, 425.0, 188.0).r > 90
  race_to_the_end(tab)
  tab.click("Tint")
  expect [410.0, 425.0, 465.0].map(x => hue(tray_color(tab, x, 190.0)) == "sunny")
    == [false, true, false]
}

test "the tightest harbor can be reached with the buttons alone" {
  set_time_limit(120s)
  tab = open_level(4)
  touch_tray(tab, 260.0, 310.0)
  for _ in 0..3 { tab.click("Move notch A right") }
  tab.click("Scissors")
  tab.click("Pip")
  expect forecast(tab) != "Alone in the tray, Iris would dock."
  for _ in 0..4 { tab.click("Smaller") }
  expect forecast(tab) == "Alone in the tray, Iris would dock."
}
