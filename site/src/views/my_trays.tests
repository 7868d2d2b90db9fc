import test_tabs { css, wait }
import ../helpers {
  accented, add_dabs, arrivals, choose_level, delete_tray, dish, forecast, make_tray, my_trays,
  open_beside, open_drafting, open_level, open_own_lanes, race_to_the_end, rename_tray, stars_shown,
  title,
}

with test_tabs

test "a new tray plays as its level does, with a fleet and stars of its own" {
  set_time_limit(120s)
  tab = open_level(1)
  add_dabs(tab, "Coral", 1)
  make_tray(tab)
  expect title(tab) == "My tray 1" and stars_shown(tab) == 0
  expect dish(tab) == "Soap: 5 left, 3 placed" and tab.is_disabled("Undo")
  tab.click("Play")
  add_dabs(tab, "Sunny", 2)
  add_dabs(tab, "Iris", 1)
  race_to_the_end(tab)
  expect arrivals(tab) == ["Coral 3.6 s", "Sunny 7.9 s", "Iris 8.7 s"]
  expect tab.is_visible("You used 6 dabs. Your best is 6.") and not tab.is_visible("Next level")

  rename_tray(tab, "My tray 1", "  Easy ")
  tab.reload()
  expect title(tab) == "Easy" and stars_shown(tab) == 3 and dish(tab) == "Soap: 2 left, 6 placed"
  choose_level(tab, 1)
  expect dish(tab) == "Soap: 4 left, 4 placed" and tab.count(css(".levels .earned")) == 0
  expect my_trays(tab) == [("Easy", 3)]
  tab.click("My trays")
  tab.click(css(".shelf .open"))
  expect title(tab) == "Easy"
}

test "a tray can be made from each level, in fresh water, and there's room for twelve" {
  set_time_limit(120s)
  tab = open_level(1)
  for i, left in [5, 5, 4, 4, 6, 6, 7, 27] {
    choose_level(tab, i + 1)
    if i == 7 { tab.click("Dishwater") }
    make_tray(tab)
    expect title(tab) == "My tray {i + 1}" and dish(tab) == "Soap: {left} left, 3 placed"
  }

  expect not tab.is_visible("Dishwater")
  expect forecast(tab) == "Alone in the tray, Coral wouldn't dock."
  for _ in 0..5 { make_tray(tab) }
  expect tab.texts(css(".shelf [role=alert]"))
    == ["You have 12 trays already. Delete one to make room for another."]
  expect tab.count(css(".shelf li")) == 12
}

test "a name that's blank or too long is refused, and a tray is only deleted after a yes" {
  set_time_limit(120s)
  tab = open_drafting(2)
  tab.click("My trays")
  tab.click("Rename My tray 1")
  for name in ["   ", "x".repeat(25)] {
    tab.type("Name", name)
    tab.press("enter")
    expect tab.is_visible("A name needs 1 to 24 characters.")
  }

  tab.press("escape")
  expect tab.is_focused("Rename My tray 1")
  tab.click("Delete My tray 1")
  wait(600ms)
  tab.click("Keep it")
  tab.press("escape")
  expect my_trays(tab) == [("My tray 1", 0)]

  delete_tray(tab, "My tray 1")
  expect title(tab) == "Three Lanes"
  tab.reload()
  tab.click("My trays")
  expect title(tab) == "Three Lanes" and tab.has_text(css(".shelf"), "You have no trays yet.")
}

test "a typed name is refused if one of its characters has over 16 parts" {
  set_time_limit(120s)
  tab = open_own_lanes()
  rename_tray(tab, "My tray 1", accented(15))
  for button in ["My trays", "Rename {accented(15)}"] { tab.click(button) }
  tab.type("Name", accented(16))
  tab.press("enter")
  expect tab.is_visible(
    "A character in a name can have at most 16 parts, such as a letter and its accents."
  )
  expect title(tab) == accented(15)
}

test "pressing the open level's tab keeps Undo, but picking the open tray starts it afresh" {
  set_time_limit(120s)
  tab = open_level(1)
  add_dabs(tab, "Coral", 1)
  choose_level(tab, 1)
  expect tab.is_enabled("Undo")

  make_tray(tab)
  tab.click("Add a duck")
  expect tab.is_enabled("Undo")
  tab.click("My trays")
  tab.click(css(".shelf .open"))
  expect tab.is_disabled("Undo") and tab.attribute("Play", "aria-pressed") == "true"
}

test "the keyboard can get back to the levels from a tray" {
  set_time_limit(120s)
  tab = open_drafting(3)
  tab.press_in("My trays", "shift+tab")
  tab.press("enter")
  expect title(tab) == "Three Lanes"
}

test "a tray that's deleted in another tab stays deleted, and its race counts for nothing" {
  set_time_limit(120s)
  first = open_own_lanes()
  second = open_beside(first)
  expect title(second) == "My tray 1" and dish(second) == "Soap: 2 left, 6 placed"
  rename_tray(second, "My tray 1", "Doomed")
  expect title(first) == "Doomed"

  first.click("Launch!")
  delete_tray(second, "Doomed")
  make_tray(second)
  wait(10s)
  expect title(first) == "Three Lanes" and first.is_visible("That tray was deleted in another tab.")
  expect my_trays(first) == [("My tray 1", 0)] and first.count(css(".levels .earned")) == 0
  race_to_the_end(first)
  expect arrivals(first) == ["Coral 3.6 s"]
}
