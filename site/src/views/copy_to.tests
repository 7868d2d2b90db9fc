import test_tabs { BrowserTab, css, role, wait }
import ../helpers {
  add_dabs, arrivals, boat_on_mat, choose_level, copy_to, dish, drag_on_mat, forecast, launch_first,
  open_beside, open_level, open_on_phone, open_own_lanes, point_on_mat, race_to_the_end,
  saved_logbook,
}
import ../rules/patterns { Pattern }

with test_tabs

fn said(tab: BrowserTab) -> Text { tab.texts(css(".copy-to [role=status]")).join("") }

fn cut_as(tab: BrowserTab, boat: Str, pattern: Str) {
  tab.click(role(:tab, boat))
  for button in ["Scissors", pattern] { tab.click(button) }
}

// A boat as the workbench shows it: its pattern, if it's one, and then each of its notches.
fn shown(tab: BrowserTab, boat: Str) -> List<Text> {
  tab.click(role(:tab, boat))
  tab.click("Scissors")
  pattern = tab.texts(css(".patterns [aria-pressed=true]"))
  tab.click("Soap")
  pattern + tab.texts(css(`[aria-label="Notches"] li`))
}

test "a twin gets the original's soap, and its forecast and its race follow" {
  set_time_limit(120s)
  tab = open_level(1)
  tab.click(role(:tab, "Iris"))
  expect forecast(tab) == "Alone in the tray, Iris wouldn't dock."
  add_dabs(tab, "Coral", 1)
  copy_to(tab, "Iris")
  expect said(tab) == "Iris is now a twin of Coral." and boat_on_mat(tab) == "Coral"
  expect dish(tab) == "Soap: 3 left, 5 placed" and tab.is_visible("Add a notch")
  expect shown(tab, "Iris") == ["Skiff", "A center 2 dabs"]
  expect forecast(tab) == "Alone in the tray, Iris would dock."

  add_dabs(tab, "Sunny", 2)
  race_to_the_end(tab)
  expect arrivals(tab) == ["Coral 3.0 s", "Sunny 7.9 s", "Iris 8.7 s"]
}

test "three twins dock in their own harbors, and each copy is one step to undo" {
  set_time_limit(120s)
  tab = open_level(8)
  add_dabs(tab, "Coral", 2)
  cut_as(tab, "Coral", "Dart")
  for twin in ["Sunny", "Iris"] { copy_to(tab, twin) }
  race_to_the_end(tab)
  expect arrivals(tab) == ["Coral 5.3 s", "Sunny 7.3 s", "Iris 9.3 s"]

  dart: List<Text> = ["Dart", "A center 3 dabs"]
  for button in ["Change boats", "Undo"] { tab.click(button) }
  expect shown(tab, "Iris") == ["Skiff", "A center 1 dab"] and shown(tab, "Sunny") == dart
  expect dish(tab) == "Soap: 23 left, 7 placed"
  tab.click("Redo")
  tab.reload()
  for boat in ["Coral", "Sunny", "Iris"] { expect shown(tab, boat) == dart }
  expect saved_logbook(tab).best(:sink)?.docked == 3
}

test "a twin's hull and notches are replaced whole, and are its own from then on" {
  set_time_limit(120s)
  tab = open_level(8)
  add_dabs(tab, "Sunny", 1)
  for button in ["Add a notch", "Add a notch", "Take a dab off notch C", "Scissors", "Fold"] {
    tab.click(button)
  }

  drag_on_mat(tab, [(25.0, -10.0), (25.0, 12.0)])
  lopsided = saved_logbook(tab).plan_for(:sink).design(:sunny).hull
  notches: List<Text> = ["A center 2 dabs", "B 15° left 1 dab", "C 15° right 0 dabs"]
  copy_to(tab, "Coral")
  expect shown(tab, "Coral") == notches
  expect saved_logbook(tab).plan_for(:sink).design(:coral).hull == lopsided
  tab.click("Remove notch B")
  expect shown(tab, "Sunny") == notches

  tab.click(role(:tab, "Iris"))
  copy_to(tab, "Sunny")
  tab.click("Remove notch A")
  copy_to(tab, "Coral")
  expect shown(tab, "Sunny") == ["Skiff", "A center 1 dab"] and shown(tab, "Coral") == ["Skiff"]
  expect dish(tab) == "Soap: 29 left, 1 placed"
}

test "the twin of a large Fish shrinks back to a Fish, and the original stays large" {
  set_time_limit(120s)
  tab = open_level(2)
  cut_as(tab, "Iris", "Fish")
  for _ in 0..5 { tab.click("Bigger") }
  copy_to(tab, "Coral")
  tab.click(role(:tab, "Coral"))
  for _ in 0..5 { tab.click("Smaller") }
  expect saved_logbook(tab).plan_for(:fan).designs.map(it => it.hull)
    == [Pattern.fish.hull(), Pattern.skiff.hull(), Pattern.fish.hull().scaled(5)]
}

test "copying like to like adds no step, and a twin keeps its place, in another tab too" {
  set_time_limit(120s)
  tab = open_level(3)
  launch_first(tab, "iris")
  tab.reload()
  (saved, other) = (tab.stored(:local, "logbook"), open_beside(tab))
  copy_to(tab, "Iris")
  expect said(tab) == "Iris is already a twin of Coral." and tab.is_disabled("Undo")
  expect tab.stored(:local, "logbook") == saved

  cut_as(tab, "Coral", "Pip")
  copy_to(tab, "Iris")
  for either in [tab, other] {
    expect shown(either, "Iris") == ["Pip", "A center 1 dab"]
    expect either.texts(css(".entrant")) == ["Iris", "Coral", "Sunny"]
  }
}

test "a copy that needs more soap than there is says how much, and leaves Undo and Redo alone" {
  set_time_limit(120s)
  tab = open_level(1)
  add_dabs(tab, "Coral", 4)
  cut_as(tab, "Coral", "Dart")
  copy_to(tab, "Iris")
  expect said(tab) == "Not copied: the dish is 3 dabs short. Try less soap on Coral."

  for _ in 0..2 { tab.click("Undo") }
  saved = tab.stored(:local, "logbook")
  copy_to(tab, "Iris")
  expect said(tab) == "Not copied: the dish is 1 dab short. Try less soap on Coral."
  expect tab.stored(:local, "logbook") == saved and tab.is_enabled("Redo")

  tab.click("Undo")
  copy_to(tab, "Iris")
  expect dish(tab) == "Soap: 1 left, 7 placed"
}

test "the other two boats are offered, and the sentence goes when anything moves on" {
  set_time_limit(120s)
  tab = open_level(1)
  tab.click(role(:tab, "Sunny"))
  tab.click("Copy to")
  expect tab.texts(role(:menuitem)) == ["Coral", "Iris"]
  tab.press("escape")

  copy_to(tab, "Iris")
  expect said(tab) == "Iris is already a twin of Sunny."
  match each(0..4) {
    0 => for button in ["Add a notch", "Undo"] { tab.click(button) }
    1 => for boat in ["Iris", "Sunny"] { tab.click(role(:tab, boat)) }
    2 => for level in [2, 1] { choose_level(tab, level) }
    else => open_beside(tab).click("Add a notch")
  }

  expect said(tab) == ""
}

test "the sentence goes at Undo, and stays away at Redo" {
  set_time_limit(120s)
  tab = open_level(1)
  add_dabs(tab, "Coral", 1)
  copy_to(tab, "Iris")
  expect said(tab) == "Iris is now a twin of Coral."
  tab.click("Undo")
  expect said(tab) == ""
  tab.click("Redo")
  expect said(tab) == "" and dish(tab) == "Soap: 3 left, 5 placed"
}

test "a copy ends a stroke that's under way, and one Undo puts back just what it changed" {
  set_time_limit(120s)
  tab = open_level(1)
  add_dabs(tab, "Sunny", 2)
  for button in ["Add a notch", "Scissors", "Fish", "Bigger"] { tab.click(button) }
  tab.click(role(:tab, "Coral"))
  before = saved_logbook(tab).plan_for(:lanes)

  point_on_mat(tab, 8.0, -10.0)
  tab.pointer_down()
  point_on_mat(tab, 8.0, 1.0)
  tab.press_in("Copy to", "enter")
  tab.press("enter")
  point_on_mat(tab, 8.0, 12.0)
  tab.pointer_up()
  after = saved_logbook(tab).plan_for(:lanes)
  expect after.designs[1] == after.designs[0] and after.designs[0] != before.designs[0]

  tab.click("Undo")
  expect saved_logbook(tab).plan_for(:lanes).designs == [after.designs[0]] + before.designs[1..]
  tab.click("Undo")
  expect saved_logbook(tab).plan_for(:lanes) == before
}

test "two tabs copy in one tray, and a menu that's open copies the boat as it is by then" {
  set_time_limit(120s)
  tab = open_own_lanes()
  other = open_beside(tab)
  tab.click("Copy to")
  copy_to(other, "Iris")
  tab.click(role(:menuitem, "Sunny"))
  expect said(tab) == "Sunny is now a twin of Iris." and other.is_disabled("Undo")
  for either in [tab, other] { expect dish(either) == "Soap: 5 left, 3 placed" }
}

test "a finger copies a boat on the narrowest phone, and the scissors stay in hand" {
  set_time_limit(120s)
  tab = open_on_phone()
  for button in ["Scissors", "Dart"] { tab.tap(button) }

  // Scrolling brings Copy to under the same spot, where an instant tap would be a double press.
  wait(1s)
  tab.tap("Copy to")
  expect tab.count(role(:menuitem)) == 2
  for box in tab.bounding_boxes(role(:menuitem)) + [tab.bounding_box("Copy to")] {
    expect box.height >= 44.0 and 0.0 <= box.x and box.x + box.width <= 320.0
  }

  tab.tap(role(:menuitem, "Sunny"))
  expect said(tab) == "Sunny is now a twin of Coral." and boat_on_mat(tab) == "Coral"
  expect tab.attribute("Scissors", "aria-pressed") == "true"
  expect not tab.overflows_horizontally(css("html"))
  expect shown(tab, "Sunny") == ["Dart", "A center 1 dab"]
}

test "the keys alone copy a boat, and the focus comes back to Copy to" {
  set_time_limit(120s)
  tab = open_level(1)
  tab.resize(320, 640)
  for button in ["Scissors", "Dart"] { tab.press_in(button, "enter") }
  tab.press_in("Bigger", "tab")

  // In the menu, L looks for a name, and doesn't launch.
  for key in ["enter", "l", "enter"] { tab.press(key) }
  expect said(tab) == "Sunny is now a twin of Coral." and tab.is_focused("Copy to")
  for key in ["space", "down", "enter"] { tab.press(key) }
  expect said(tab) == "Iris is now a twin of Coral." and tab.is_focused("Copy to")
  tab.press("ctrl+z")
  expect tab.is_focused("Copy to")
  expect [shown(tab, "Sunny")[0], shown(tab, "Iris")[0]] == ["Dart", "Skiff"]
}
