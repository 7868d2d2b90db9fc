import test_tabs { css }
import ./helpers { choose_level, hue, open_level, tray_color }

with test_tabs

test "each level shows its own boats, ducks and spills" {
  tab = open_level(1)
  expect tab.texts(css(".briefing h2")) == ["Three Lanes"]
  expect [64.0, 184.0, 304.0].map(y => hue(tray_color(tab, 55.0, y))) == ["coral", "sunny", "iris"]
  expect hue(tray_color(tab, 220.0, 120.0)) == "water"

  choose_level(tab, 5)
  expect hue(tray_color(tab, 205.0, 110.0)) == "white"

  choose_level(tab, 6)
  expect tab.texts(css(".briefing h2")) == ["Spilled Suds"]
  expect hue(tray_color(tab, 220.0, 120.0)) == "white"
}
