import test_tabs { css, role }
import ../helpers {
  add_dabs, dish, drag_on_mat, forecast, mat_color, on_mat, open_level, point_on_mat,
}

with test_tabs

test "dabs move between the dish and the boats until the dish is empty" {
  set_time_limit(120s)
  tab = open_level(1)
  expect dish(tab) == "Soap: 5 left, 3 placed"

  add_dabs(tab, "Sunny", 4)
  expect tab.texts(css(".dabs")) == ["5 dabs"] and tab.is_disabled("Add a dab to notch A")
  expect (tab.count(css(".dish .dab")), tab.count(css(".dish .taken"))) == (8, 7)

  add_dabs(tab, "Iris", 1)
  tab.click("Add a notch")
  expect tab.texts(css(".dabs")) == ["2 dabs", "0 dabs"]
  expect dish(tab) == "Soap: 0 left, 8 placed"
  expect tab.is_disabled("Add a dab to notch B") and tab.has_text(css(".hint"), "The dish is empty")

  tab.click("Take a dab off notch A")
  expect dish(tab) == "Soap: 1 left, 7 placed"
  tab.click("Remove notch A")
  expect dish(tab) == "Soap: 2 left, 6 placed"
  expect tab.texts(css(".position")) == ["15° left"]
}

test "the forecast follows the boat that's on the mat" {
  tab = open_level(1)
  expect forecast(tab) == "Alone in the tray, Coral would dock."
  tab.click(role(:tab, "Iris"))
  expect forecast(tab) == "Alone in the tray, Iris wouldn't dock."
  tab.click("Add a dab to notch A")
  expect forecast(tab) == "Alone in the tray, Iris would dock."
  tab.click("Remove notch A")
  expect forecast(tab) == "Alone in the tray, Iris has no soap to sail on."
}

test "the nearest notch is dragged, and can then be nudged by whole degrees" {
  tab = open_level(1)
  tab.click("Add a notch")
  drag_on_mat(tab, [(0.0, 38.0), (7.04, 38.0)])
  expect tab.texts(css(".position")) == ["10.5° right", "15° left"]
  tab.click("Move notch A left")
  tab.click("Move notch B right")
  expect tab.texts(css(".position")) == ["10° right", "14° left"]
}

test "a press on a boat with no notch cuts one there" {
  tab = open_level(1)
  tab.click("Remove notch A")
  drag_on_mat(tab, [(-20.0, 20.0)])
  expect tab.texts(css(".position")) == ["45° left"] and dish(tab) == "Soap: 5 left, 3 placed"

  // Its bright green handle is on that side of the mat.
  expect mat_color(tab, -23.8, 27.0).g > 200 and mat_color(tab, 23.8, 27.0).g < 150
}

test "a drag that's interrupted puts the notch back" {
  tab = open_level(1)
  (x, y) = on_mat(tab, 0.0, 38.0)
  tab.finger_down(css("#mat"), x, y)
  tab.finger_move(css("#mat"), x + 60.0, y)
  expect tab.texts(css(".position")) != ["center"]
  tab.cancel_touch()
  expect tab.texts(css(".position")) == ["center"]
}

test "a notch that's removed in the middle of a drag stays removed" {
  tab = open_level(1)
  point_on_mat(tab, 0.0, 38.0)
  tab.pointer_down()
  tab.press_in("Remove notch A", "enter")
  point_on_mat(tab, 20.0, 30.0)
  tab.pointer_up()
  expect tab.is_visible("A boat needs a notch to hold its soap.")
}

test "the keys reach the half degrees that a drag can" {
  set_time_limit(120s)
  tab = open_level(1)
  for _ in 0..3 { tab.press_in("Move notch A left", "shift+enter") }
  expect tab.texts(css(".position")) == ["1.5° left"]
  for _ in 0..4 { tab.press_in("Move notch A right", "shift+enter") }
  expect tab.texts(css(".position")) == ["0.5° right"]
}
