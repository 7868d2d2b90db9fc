import test_tabs { css }
import ../helpers { add_dabs, choose_level, forecast, open_level, race_to_the_end }

with test_tabs

test "a boat that docks in fresh water goes nowhere in dishwater" {
  set_time_limit(120s)
  tab = open_level(8)
  add_dabs(tab, "Coral", 2)
  expect forecast(tab) == "Alone in the tray, Coral would dock."
  tab.click("Dishwater")
  expect forecast(tab) == "Alone in the tray, Coral would stall in the suds."
  race_to_the_end(tab)
  expect tab.texts(css(".log.boat-coral .what"))
    == ["Launched", "Met the suds", "Stalled in the suds"]
  expect tab.has_text(css(".advice"), "Water that's soapy all over gives no push.")

  choose_level(tab, 1)
  expect not tab.is_visible("Dishwater") and forecast(tab) == "Alone in the tray, Coral would dock."
}
