import test_tabs { BrowserTab, css, wait }
import ../helpers {
  add_dabs, choose_level, dish, drag_on_mat, launch_first, level_stars, open_level, race_to_the_end,
  saved_logbook,
}

with test_tabs

fn stars_in_log(tab: BrowserTab) -> Int { tab.count(css(".side-card .earned")) }

test "each level keeps its own fleet, even after a reload" {
  set_time_limit(120s)
  tab = open_level(2)
  add_dabs(tab, "Coral", 2)
  launch_first(tab, "sunny")
  drag_on_mat(tab, [(-20.0, 20.0)])
  tab.reload()
  expect tab.is_visible("Fan Out") and dish(tab) == "Soap: 3 left, 5 placed"
  expect tab.texts(css(".position")) == ["45° left"]
  expect tab.texts(css(".entrant")) == ["Sunny", "Coral", "Iris"]

  choose_level(tab, 1)
  add_dabs(tab, "Coral", 1)
  tab.click("Undo")
  choose_level(tab, 2)
  choose_level(tab, 1)
  expect dish(tab) == "Soap: 5 left, 3 placed"
}

test "stars are won by finishing a race, and a worse race doesn't take them away" {
  set_time_limit(120s)
  tab = open_level(1)
  add_dabs(tab, "Sunny", 2)
  add_dabs(tab, "Iris", 1)
  tab.click("Launch!")
  expect level_stars(tab, 1) == 0
  tab.click("Skip to the end")
  expect tab.is_visible("You used 6 dabs. Your best is 6.")

  tab.click("Change boats")
  tab.click("Remove notch A")
  race_to_the_end(tab)
  tab.reload()
  expect (level_stars(tab, 1), level_stars(tab, 2)) == (3, 0)
}

test "a player who leaves as soon as the third star shows keeps all three" {
  set_time_limit(120s)
  tab = open_level(1)
  add_dabs(tab, "Sunny", 2)
  add_dabs(tab, "Iris", 1)
  tab.click("Launch!")
  wait(9.25s)
  expect stars_in_log(tab) == 3 and tab.is_visible("And they're off!")
  tab.click("Change boats")
  expect level_stars(tab, 1) == 3
}

// So it doesn't matter when or how the player leaves.
test "at every frame of a race, the browser has saved just the stars that the log shows" {
  set_time_limit(120s)
  tab = open_level(1)
  add_dabs(tab, "Iris", 1)
  tab.click("Launch!")
  while tab.is_visible("And they're off!") {
    wait(250ms)
    expect (saved_logbook(tab).best(:lanes)?.docked else 0) == stars_in_log(tab)
  }

  expect stars_in_log(tab) == 2
}

test "two tabs share one dish, and neither can undo the other's work" {
  set_time_limit(120s)
  (first, second) = (open_level(1), open_level(1))
  add_dabs(first, "Coral", 1)
  add_dabs(second, "Iris", 2)
  expect dish(first) == "Soap: 2 left, 6 placed" and dish(second) == dish(first)
  expect first.is_disabled("Undo")
}
