import test_tabs { BrowserTab, css, role, wait }
import ../helpers {
  add_dabs, dish, enter, forecast, launch_first, make_tray, my_trays, numbers, open_beside,
  open_drafting, open_level, open_on_phone, open_own_lanes, open_won_lanes, race_to_the_end, remark,
  stars_shown,
}

with test_tabs

test "a change clears the stars, and Undo and Redo bring back the ones that went with each layout" {
  set_time_limit(120s)
  tab = open_won_lanes()
  expect stars_shown(tab) == 3
  tab.click("Add a spill")
  for (field, number) in [("Radius", 60), ("Across (x)", 250), ("Down (y)", 180)] {
    enter(tab, field, number)
  }

  expect numbers(tab) == ["250", "180", "60"] and stars_shown(tab) == 0
  while tab.is_enabled("Undo") {
    expect stars_shown(tab) == 0
    tab.click("Undo")
  }

  expect stars_shown(tab) == 3 and not tab.has_text("Piece", "Spill 1")
  while tab.is_enabled("Redo") { tab.click("Redo") }
  race_to_the_end(tab)
  expect tab.texts(css(".log.boat-sunny button"))[1..3]
    == ["Met the suds 4.2 s", "Stalled in the suds 6.1 s"]
  expect stars_shown(tab) == 2

  tab.click("Lay out")
  tab.click("Undo")
  expect stars_shown(tab) == 0
  tab.click("Redo")
  tab.reload()
  expect stars_shown(tab) == 2
}

test "undoing a dab keeps the stars that were won since" {
  set_time_limit(120s)
  tab = open_own_lanes()
  race_to_the_end(tab)
  for key in ["escape", "ctrl+z"] { tab.press(key) }
  expect dish(tab) == "Soap: 3 left, 5 placed" and stars_shown(tab) == 3
}

test "an illegal number is refused with a reason, keeps the stars, and adds no step to Undo" {
  set_time_limit(120s)
  tab = open_won_lanes()
  for (piece, field, legal, illegal, why) in [
    ("Sunny's harbor", "Across (x)", 484, 485, "Sunny's harbor has to be all inside the tray."),
    (
      "Sunny's berth",
      "Across (x)",
      45,
      44,
      "Sunny's berth has to be at least 45 mm from each side.",
    ),
    ("Sunny's berth", "Down (y)", 150, 149, "Coral's berth has to be at least 90 mm from Sunny's."),
    (
      "Coral's harbor",
      "Across (x)",
      153,
      152,
      "Coral's berth has to be at least 50 mm outside Coral's harbor.",
    ),
    ("Iris's harbor", "Radius", 14, 13, "Iris's harbor needs a radius of 14 to 60 mm."),
    ("Iris's harbor", "Allowance", 30, 31, "The allowance has to be 3 to 30 dabs."),
  ] {
    tab.type("Piece", piece)
    was = tab.value(field)
    enter(tab, field, illegal)
    expect remark(tab) == why and tab.value(field) == was
    expect stars_shown(tab) == 3 and tab.is_disabled("Undo")
    enter(tab, field, legal)
    expect tab.value(field) == "{legal}" and stars_shown(tab) == 0 and remark(tab) != why
    tab.click("Undo")
  }

  for typed in ["", "12.5", "duck"] {
    tab.type("Radius", typed)
    tab.press("enter")
    expect remark(tab) == "That has to be a whole number." and tab.value("Radius") == "52"
  }

  enter(tab, "Down (y)", Int.max_value())
  expect remark(tab) == "Iris's harbor has to be all inside the tray."
}

test "ducks and spills come and go, and the forecasts follow" {
  set_time_limit(120s)
  tab = open_own_lanes()
  tab.click("Lay out")
  tab.click("Add a duck")
  enter(tab, "Down (y)", 180)
  for x in [125, 124] { enter(tab, "Across (x)", x) }
  expect remark(tab) == "Sunny's berth has to be at least 50 mm outside Duck 1."
  expect numbers(tab) == ["125", "180", "20"]
  for x in [394, 395] { enter(tab, "Across (x)", x) }
  expect remark(tab) == "Duck 1 can't overlap Sunny's harbor." and numbers(tab)[0] == "394"
  wait(100ms)
  expect tab.count(css(".forecast.good")) == 2
  tab.click("Remove Duck 1")
  wait(100ms)
  expect tab.count(css(".forecast.good")) == 3

  button = tab.bounding_box("Add a duck")
  for _ in 0..7 { tab.click("Add a duck") }
  expect tab.bounding_box("Add a duck") == button
  expect remark(tab) == "There's no room for another duck."
  for _ in 0..5 { tab.click("Add a spill") }
  expect remark(tab) == "There's no room for another spill."
  expect tab.count(css("#piece option")) == 16
}

test "a berth turns by its buttons, or to any number of degrees" {
  set_time_limit(120s)
  tab = open_drafting(1)
  tab.click("Heading: less")
  tab.click("Across (x): more")
  expect numbers(tab) == ["60", "60", "345"]
  enter(tab, "Heading", 450)
  expect numbers(tab) == ["60", "60", "90"]
  expect forecast(tab) == "Alone in the tray, Coral wouldn't dock."

  // The focus is still in the field.
  for _ in 0..2 { tab.press("ctrl+z") }
  expect numbers(tab) == ["55", "60", "345"]
}

test "a field's + counts what's being typed there first, as a step of its own" {
  set_time_limit(120s)
  tab = open_drafting(1)
  tab.type("Across (x)", "10")
  tab.click("Across (x): more")
  expect tab.value("Across (x)") == "60" and tab.count(css(".refusal")) == 0
  tab.type("Across (x)", "70")
  tab.click("Across (x): more")
  expect tab.value("Across (x)") == "75"
  tab.click("Undo")
  expect tab.value("Across (x)") == "70"
}

fn dabs_on(tab: BrowserTab) -> List<List<Text>> {
  tab.click("Play")
  dabs = ["Coral", "Sunny", "Iris"].map(boat => {
    tab.click(role(:tab, boat))
    tab.texts(css(".dabs"))
  })

  tab.click("Lay out")
  dabs
}

test "a lower allowance takes dabs from the last boat, and Undo gives them back" {
  set_time_limit(120s)
  tab = open_own_lanes()
  add_dabs(tab, "Coral", 1)
  tab.click("Add a notch")
  for boat in ["sunny", "iris"] { launch_first(tab, boat) }
  tab.click("Lay out")
  enter(tab, "Allowance", 6)
  expect remark(tab) == "Took 1 dab from Coral's notch B and 1 dab from Coral's notch A."
  expect dabs_on(tab) == [["1 dab", "0 dabs"], ["3 dabs"], ["2 dabs"]]
  enter(tab, "Allowance", 4)
  expect remark(tab) == "Took 1 dab from Coral's notch A and 1 dab from Sunny's notch A."
  expect dabs_on(tab) == [["0 dabs", "0 dabs"], ["2 dabs"], ["2 dabs"]]
  enter(tab, "Allowance", 30)
  expect dish(tab) == "Soap: 26 left, 4 placed"

  for _ in 0..3 { tab.click("Undo") }
  expect tab.value("Allowance") == "8"
  expect dabs_on(tab) == [["2 dabs", "1 dab"], ["3 dabs"], ["2 dabs"]]
}

test "the sentence about the dabs that were taken goes at Undo, and comes back at Redo" {
  set_time_limit(120s)
  tab = open_own_lanes()
  tab.click("Lay out")
  hint = remark(tab)
  took = "Took 2 dabs from Iris's notch A and 1 dab from Sunny's notch A."
  enter(tab, "Allowance", 3)
  expect remark(tab) == took
  tab.click("Undo")
  expect remark(tab) == hint
  tab.click("Redo")
  expect remark(tab) == took
}

test "a tray that's changed in another tab gets no star from a race that had begun" {
  set_time_limit(120s)
  first = open_own_lanes()
  second = open_beside(first)
  second.click("Lay out")
  second.type("Piece", "Iris's harbor")
  first.click("Launch!")
  enter(second, "Across (x)", 371)
  wait(10s)
  expect first.is_visible("This tray was changed in another tab, so that race is over.")
  expect first.is_visible("Launch!") and first.is_disabled("Undo")
  expect my_trays(first) == [("My tray 1", 0)] and stars_shown(second) == 0
}

test "nor does it if the racing tab never hears of the change" {
  set_time_limit(120s)
  tab = open_own_lanes()
  tab.click("Launch!")
  saved = tab.stored(:local, "trays") else panic("nothing was saved")
  tab.store(:local, "trays", saved.replace(`"x":370`, `"x":371`), is_heard: false)
  tab.click("Skip to the end")
  tab.reload()
  tab.click("Lay out")
  tab.type("Piece", "Iris's harbor")
  expect numbers(tab) == ["371", "300", "52"] and stars_shown(tab) == 0
}

fn is_racing(tab: BrowserTab) -> Bool { tab.is_visible("And they're off!") }

test "a press of Launch that refuses a typed number, or takes dabs, says so and doesn't launch" {
  set_time_limit(120s)
  tab = open_won_lanes()
  tab.type("Across (x)", "10")
  tab.click("Launch!")
  expect not is_racing(tab) and stars_shown(tab) == 3 and tab.value("Across (x)") == "55"
  expect remark(tab) == "Coral's berth has to be at least 45 mm from each side."

  tab.type("Allowance", "3")
  tab.click("Launch!")
  expect not is_racing(tab)
  expect remark(tab) == "Took 2 dabs from Iris's notch A and 1 dab from Sunny's notch A."
  tab.click("Launch!")
  expect is_racing(tab)

  tab.click("Lay out")
  tab.type("Across (x)", "60")
  tab.click("Launch!")
  expect is_racing(tab)
  tab.click("Lay out")
  expect numbers(tab) == ["60", "60", "0"]
}

// What Lay out shows of the tray and its fleet.
fn drafted(tab: BrowserTab) -> List<Text> { numbers(tab) + [tab.value("Allowance"), dish(tab)] }

test "whatever is typed, a press that would close Lay out says and does just what Enter would" {
  set_time_limit(240s)
  (button, is_touched) =
    each(("Launch!", false), ("Launch!", true), ("Play", false), ("Play", true))
  tab = if is_touched { open_on_phone() } else { open_level(1) }
  make_tray(tab)
  tab.click("Play")
  add_dabs(tab, "Coral", 2)
  tab.click("Lay out")
  hint = remark(tab)
  for (field, typed) in [
    ("Across (x)", "44"), ("Down (y)", "70"), ("Heading", ""), ("Heading", "0"),
    ("Allowance", "31"), ("Allowance", "5"), ("Allowance", "4"),
  ] {
    before = drafted(tab)
    tab.type(field, typed)
    tab.press("enter")
    (said, entered) = ([remark(tab)].filter(it => it != hint), drafted(tab))
    if entered != before { tab.click("Undo") }

    tab.type(field, typed)
    if is_touched { tab.tap(button) } else { tab.click(button) }
    expect tab.texts(css(".remark, .notice")) == said
    expect is_racing(tab) == (button == "Launch!" and said.is_empty())
    if tab.is_visible("Dismiss") { tab.click("Dismiss") }
    tab.click("Lay out")
    expect drafted(tab) == entered
  }
}

test "a sentence that came before the press doesn't hold up a launch" {
  set_time_limit(120s)
  tab = open_drafting(1)
  for key in ["enter", "tab"] {
    tab.type("Across (x)", "10")
    tab.press(key)
    expect remark(tab) == "Coral's berth has to be at least 45 mm from each side."
    tab.click("Launch!")
    expect is_racing(tab)
    tab.click("Lay out")
  }
}

test "the sentence that holds up a launch is in view, whatever the window's shape" {
  set_time_limit(120s)
  tab = open_drafting(1)
  for (width, height) in [(1280, 800), (360, 640), (700, 400)] {
    tab.resize(width, height)
    tab.type("Allowance", "31")
    tab.click("Launch!")
    wait(1s)
    said = tab.bounding_box(css(".remark"))
    expect 0.0 <= said.y <= F64(height) - said.height + 1.0 and tab.is_focused("Launch!")
    if height > 400 { expect tab.bounding_box("Launch!").y < F64(height) }
  }
}
