import test_tabs { BrowserTab, becomes_true, css, role, wait }
import ../helpers {
  add_dabs, copy_to, enter, launch_first, lay_out_take_turns, my_trays, open_drafting,
  open_own_lanes, race_to_the_end, remark, stars_shown,
}

with test_tabs

fn listed(tab: BrowserTab) -> List<Text> {
  tab.texts(css(`[aria-label="Who docks in each order"] li`))
}

fn try_every_order(tab: BrowserTab) {
  tab.click("Try every order")
  expect becomes_true(10s, () => listed(tab).size == 6)
}

test "only one order wins Take Turns, and trying them all changes nothing" {
  set_time_limit(120s)
  tab = lay_out_take_turns()
  tab.click("Play")
  for boat in ["Coral", "Sunny", "Iris"] { add_dabs(tab, boat, 1) }
  tab.click("Lay out")
  expect becomes_true(10s, () => tab.count(css(".forecast.good")) == 3)

  saved = tab.stored(:local, "trays")
  try_every_order(tab)
  expect listed(tab) == [
    "Coral, Sunny, Iris Coral and Sunny dock",
    "Coral, Iris, Sunny Coral and Iris dock",
    "Sunny, Coral, Iris Only Sunny docks",
    "Sunny, Iris, Coral Sunny and Iris dock",
    "Iris, Coral, Sunny Iris and Coral dock",
    "Iris, Sunny, Coral All three dock!",
  ]
  expect tab.stored(:local, "trays") == saved and my_trays(tab) == [("Take Turns", 0)]
  expect tab.texts(css(".entrant")) == ["Coral", "Sunny", "Iris"]
}

test "every order is listed even if nobody docks" {
  set_time_limit(120s)
  tab = open_drafting(8)
  try_every_order(tab)
  expect tab.texts(css(`[aria-label="Who docks in each order"] span`))
    == List.filled(6, Text("Nobody docks"))
}

test "a number that's being typed counts before the orders are tried, and keeps its sentence" {
  set_time_limit(120s)
  tab = open_own_lanes()
  tab.click("Lay out")
  tab.type("Allowance", "3")
  try_every_order(tab)
  expect remark(tab) == "Took 2 dabs from Iris's notch A and 1 dab from Sunny's notch A."
  expect listed(tab).all(row => row.ends_with(" Only Coral docks"))
}

test "the list outlasts a new order or a refusal, but not a new layout, hull or notch" {
  set_time_limit(120s)
  tab = open_own_lanes()
  tab.click("Lay out")
  try_every_order(tab)
  launch_first(tab, "iris")
  enter(tab, "Across (x)", 44)
  expect listed(tab).size == 6
  enter(tab, "Across (x)", 45)
  expect listed(tab) == []
  tab.click("Undo")
  wait(1s)
  expect listed(tab) == []

  for presses in [["Move notch A left"], ["Add a dab to notch A"], ["Scissors", "Smaller"]] {
    try_every_order(tab)
    tab.click("Play")
    for button in presses { tab.click(button) }
    tab.click("Lay out")
    expect listed(tab) == []
  }
}

test "a copied boat takes the list away, but leaves the tray its stars" {
  set_time_limit(120s)
  tab = open_own_lanes()
  race_to_the_end(tab)
  tab.click("Lay out")
  try_every_order(tab)
  tab.click("Play")
  tab.click(role(:tab, "Coral"))
  copy_to(tab, "Sunny")
  tab.click(role(:tab, "Sunny"))
  expect tab.texts(css(".dabs")) == ["1 dab"] and stars_shown(tab) == 3
  tab.click("Lay out")
  expect listed(tab) == []

  for (button, dabs) in [("Undo", "3 dabs"), ("Redo", "1 dab")] {
    for pressed in ["Play", button] { tab.click(pressed) }
    tab.click(role(:tab, "Sunny"))
    expect tab.texts(css(".dabs")) == [dabs] and stars_shown(tab) == 3
  }

  tab.reload()
  tab.click(role(:tab, "Sunny"))
  expect tab.texts(css(".dabs")) == ["1 dab"] and stars_shown(tab) == 3
}
