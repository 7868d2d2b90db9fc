import test_tabs { BrowserTab, css }
import ../helpers {
  arrivals, boat_on_mat, choose_level, dish, enter, forecast, hue, numbers, open_beside,
  open_drafting, open_level, open_won_lanes, race_to_the_end, remark, stars_shown, tray_color,
  tray_pixel,
}

with test_tabs

fn point_in_tray(tab: BrowserTab, x: F64, y: F64) {
  (across, down) = tray_pixel(tab, x, y)
  tab.point_at(css("#tray"), across, down)
}

fn touch_tray(tab: BrowserTab, x: F64, y: F64) {
  point_in_tray(tab, x, y)
  tab.pointer_down()
  tab.pointer_up()
}

test "a boat is chosen by its berth or its harbor, and not by open water" {
  tab = open_level(1)
  touch_tray(tab, 55.0, 300.0)
  expect boat_on_mat(tab) == "Iris"
  touch_tray(tab, 470.0, 180.0)
  touch_tray(tab, 200.0, 240.0)
  expect boat_on_mat(tab) == "Sunny"
}

test "a boat is drawn pointing the way that it will sail" {
  // Coral heads south from (190, 45). Its bow is 28 mm ahead of there, and its stern 15 behind.
  tab = open_level(3)
  expect [24.0, 66.0].map(y => hue(tray_color(tab, 188.0, y))) == ["water", "coral"]
}

test "a boat's ghost appears in its harbor once it would dock, and the race ends there too" {
  set_time_limit(120s)
  tab = open_level(1)
  touch_tray(tab, 55.0, 180.0)

  // The harbor's rim is at x = 414, and a skiff that's just inside reaches to about 459.
  expect tray_color(tab, 425.0, 188.0).r < 40
  for _ in 0..2 { tab.click("Add a dab to notch A") }
  expect tray_color(tab, 425.0, 188.0).r > 90
  race_to_the_end(tab)
  tab.click("Tint")
  expect [410.0, 425.0, 465.0].map(x => hue(tray_color(tab, x, 190.0)) == "sunny")
    == [false, true, false]
}

test "the tightest harbor can be reached with the buttons alone" {
  set_time_limit(120s)
  tab = open_level(4)
  touch_tray(tab, 260.0, 310.0)
  for _ in 0..3 { tab.click("Move notch A right") }
  tab.click("Scissors")
  tab.click("Pip")
  expect forecast(tab) != "Alone in the tray, Iris would dock."
  for _ in 0..4 { tab.click("Smaller") }
  expect forecast(tab) == "Alone in the tray, Iris would dock."
}

// Presses at the first place, and moves through the others without letting go.
fn hold_along(tab: BrowserTab, path: [(F64, F64)]) {
  for i, (x, y) in path {
    point_in_tray(tab, x, y)
    if i == 0 { tab.pointer_down() }
  }
}

test "a piece can be dragged across an illegal spot, which shows, and the drag is one step" {
  set_time_limit(120s)
  tab = open_drafting(1)
  expect hue(tray_color(tab, 120.0, 90.0)) == "water"
  hold_along(tab, [(260.0, 70.0), (130.0, 70.0)])
  expect remark(tab) == "Coral's berth has to be at least 50 mm outside Coral's harbor."
  expect hue(tray_color(tab, 120.0, 90.0)) == "coral" and numbers(tab) == ["120", "60", "48"]
  point_in_tray(tab, 210.0, 200.0)
  expect forecast(tab) == "Alone in the tray, Coral wouldn't dock."
    and tab.count(css(".refusal")) == 0
  tab.pointer_up()
  expect numbers(tab) == ["200", "190", "48"]
  tab.click("Undo")
  expect numbers(tab) == ["250", "60", "48"] and tab.is_disabled("Undo")
}

test "a piece that's dropped on an illegal spot goes back, and that or a tap keeps the stars" {
  set_time_limit(120s)
  tab = open_won_lanes()
  hold_along(tab, [(470.0, 180.0), (471.0, 181.0)])
  tab.pointer_up()
  hold_along(tab, [(470.0, 180.0), (400.0, 180.0), (600.0, 180.0)])
  tab.pointer_up()
  expect remark(tab) == "Sunny's harbor has to be all inside the tray."
  expect numbers(tab) == ["470", "180", "56"] and stars_shown(tab) == 3 and tab.is_disabled("Undo")
}

test "the knob turns a berth and resizes a circle" {
  set_time_limit(120s)
  tab = open_drafting(1)
  hold_along(tab, [(99.0, 60.0), (55.0, 20.0)])
  tab.pointer_up()
  expect numbers(tab) == ["55", "60", "270"]
  touch_tray(tab, 250.0, 60.0)
  hold_along(tab, [(324.0, 60.0), (306.0, 60.0)])
  tab.pointer_up()
  expect numbers(tab) == ["250", "60", "30"]
}

test "a circle's knob stops at the largest and the smallest radius, with no refusal" {
  set_time_limit(120s)
  tab = open_drafting(1)
  tab.type("Piece", "Coral's harbor")
  for (knob, dropped_at, radius) in [(324.0, 450.0, "60"), (336.0, 255.0, "14")] {
    hold_along(tab, [(knob, 60.0), (dropped_at, 60.0)])
    tab.pointer_up()
    expect numbers(tab) == ["250", "60", radius] and tab.count(css(".refusal")) == 0
  }
}

test "the arrows move the picked piece, and one that's held down is one step" {
  set_time_limit(120s)
  tab = open_drafting(1)
  tab.type("Piece", "Sunny's berth")
  tab.press_in(css("#tray"), "shift+up")
  tab.key_down("right")
  for _ in 0..3 { tab.key_repeat("right") }
  tab.key_up("right")
  expect numbers(tab) == ["75", "179", "0"]
  tab.press("ctrl+z")
  for _ in 0..3 { tab.press("left") }
  expect numbers(tab) == ["45", "179", "0"]
  expect remark(tab) == "Sunny's berth has to be at least 45 mm from each side."
}

test "a drag is called off by a launch, by Undo or by another tab's change" {
  set_time_limit(120s)
  tab = open_drafting(1)
  other = open_beside(tab)
  other.click("Lay out")
  tab.click("Add a duck")
  duck = numbers(tab).map(it => it.to_float() else panic("not a number"))
  hold_along(tab, [(duck[0], duck[1]), (200.0, 250.0)])
  tab.press("ctrl+z")
  tab.pointer_up()
  expect tab.count(css("#piece option")) == 6

  hold_along(tab, [(250.0, 60.0), (300.0, 60.0)])
  enter(other, "Allowance", 9)
  tab.pointer_up()
  expect numbers(tab) == ["250", "60", "48"] and dish(tab) == "Soap: 6 left, 3 placed"

  hold_along(tab, [(250.0, 60.0), (400.0, 60.0)])
  tab.press("l")
  tab.pointer_up()
  tab.click("Skip to the end")
  expect arrivals(tab) == ["Coral 3.6 s"] and stars_shown(tab) == 1
}

test "a level's pieces can't be dragged" {
  set_time_limit(120s)
  tab = open_drafting(1)
  choose_level(tab, 1)
  hold_along(tab, [(250.0, 60.0), (400.0, 60.0)])
  tab.pointer_up()
  expect forecast(tab) == "Alone in the tray, Coral would dock." and tab.is_disabled("Undo")
  expect not tab.is_visible("Lay out")
}

test "a number that's being typed goes to its own piece when a finger picks another" {
  set_time_limit(120s)
  tab = open_drafting(1)
  tab.type("Across (x)", "70")
  (x, y) = tray_pixel(tab, 470.0, 180.0)
  tab.finger_down(css("#tray"), x, y)
  tab.finger_up()
  expect numbers(tab) == ["470", "180", "56"]
  tab.type("Piece", "Coral's berth")
  expect numbers(tab) == ["70", "60", "0"]
}
