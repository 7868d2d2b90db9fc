import test_tabs { css }
import ../helpers { add_dabs, choose_level, forecast, open_level, race_to_the_end }

with test_tabs

test "a boat that docks in fresh water goes nowhere in dishwater" {
  set_time_limit(120s)
  tab = open_level(8)
  add_dabs(tab, "Coral", 2)
  expect forecast(tab) == "Alone in the tray, Coral would dock."
  tab.click("Dishwater")
  expect forecast(tab) == "Alone in the tray, Coral would stall in the suds."
  race_to_the_end(tab)
  expect tab.texts(css(".log.boat-coral .what"))
    == ["Launched", "Met the suds", "Stalled in the suds"]
  expect tab.has_text(css(".advice"), "Water that's soapy all over gives no push.")

  choose_level(tab, 1)
  expect not tab.is_visible("Dishwater") and forecast(tab) == "Alone in the tray, Coral would dock."
}

test "cloudy water stalls the starting fleet, and is fresh again after a reload" {
  set_time_limit(120s)
  tab = open_level(8)
  tab.click("Cloudy")
  race_to_the_end(tab)
  expect tab.texts(css(".log button:last-of-type"))
    == ["Stalled in the suds 4.1 s", "Stalled in the suds 6.1 s", "Stalled in the suds 8.1 s"]
  expect tab.texts(css(".advice")) == ["Cloudy water gives only a weak push. Try fresh water."]
  tab.reload()
  expect tab.texts(css(".briefing [aria-pressed=true]")) == ["Fresh water"]
  expect forecast(tab) == "Alone in the tray, Coral wouldn't dock."
}
