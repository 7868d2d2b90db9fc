import random
import test_tabs { BrowserTab, css, role }
import ../helpers {
  choose_level, dish, drag_on_mat, hue, mat_color, open_level, race_to_the_end, saved_logbook,
}
import ../rules/crew { Crew }
import ../rules/hull { Hull }
import ../rules/vector { Vector }

with test_tabs

fn has_paper(tab: BrowserTab, right: F64, down: F64) -> Bool {
  hue(mat_color(tab, right, down)) == "coral"
}

test "one stroke cuts both sides of folded paper, and is one step to undo" {
  set_time_limit(120s)
  tab = open_level(1)
  tab.click("Scissors")
  drag_on_mat(tab, [(8.0, -10.0), (8.0, 1.0), (8.0, 12.0)])
  expect [-11.0, -5.0, 5.0, 11.0].map(x => has_paper(tab, x, 0.0)) == [false, true, true, false]

  tab.click("Undo")
  expect has_paper(tab, 11.0, 0.0) and tab.is_disabled("Undo")
  tab.click("Redo")
  expect not has_paper(tab, 11.0, 0.0)
}

test "unfolded paper is cut on one side, and a stroke further out gives paper back" {
  tab = open_level(1)
  tab.click("Scissors")
  tab.click("Fold")
  drag_on_mat(tab, [(25.0, -10.0), (25.0, 12.0)])
  expect has_paper(tab, 20.0, 0.0) and not has_paper(tab, -20.0, 0.0)
}

test "a pattern changes only the selected boat's hull, and leaves its soap" {
  tab = open_level(1)
  tab.click("Scissors")
  tab.click("Barge")
  expect tab.texts(css(".patterns [aria-pressed=true]")) == ["Barge"] and has_paper(tab, 18.5, 0.0)
  tab.click("Smaller")
  expect not has_paper(tab, 19.0, 0.0) and dish(tab) == "Soap: 5 left, 3 placed"

  tab.click(role(:tab, "Sunny"))
  expect tab.texts(css(".patterns [aria-pressed=true]")) == ["Skiff"]
}

test "undo skips what changed nothing, and doesn't reach into another level" {
  tab = open_level(1)
  tab.click("Scissors")
  tab.click("Skiff")
  drag_on_mat(tab, [(20.0, 20.0)])
  expect tab.is_disabled("Undo")
  tab.click("Pip")
  expect tab.is_enabled("Undo")
  choose_level(tab, 2)
  expect tab.is_disabled("Undo")
}

fn press_times(tab: BrowserTab, key: Str, count: Int) {
  for _ in 0..count { tab.press(key) }
}

test "the keys alone cut a stroke, which is one step to undo" {
  set_time_limit(120s)
  tab = open_level(1)
  tab.press_in("Scissors", "enter")
  press_times(tab, "shift+tab", 2)
  expect tab.is_focused(css("#mat")) and tab.has_text(css(".hint"), "hold Shift to cut")

  // The scissors start at the front of the sheet, 32 mm from its middle.
  press_times(tab, "right", 8)
  press_times(tab, "down", 27)
  expect tab.is_disabled("Undo")
  tab.key_down("shift")
  press_times(tab, "down", 10)
  tab.key_up("shift")
  expect [-11.0, -5.0, 5.0, 11.0].map(x => has_paper(tab, x, 0.0)) == [false, true, true, false]

  tab.press("ctrl+z")
  expect has_paper(tab, -11.0, 0.0) and tab.is_disabled("Undo")
}

test "any path of the keys saves the hull that the scissors would cut along it" {
  set_time_limit(240s)
  is_folded = each(true, false)
  tab = open_level(1)
  for button in ["Scissors", "Barge"] { tab.click(button) }
  if not is_folded { tab.click("Fold") }
  tab.focus(css("#mat"))
  press_times(tab, "down", 15)

  ways = [("up", 1, 0), ("down", -1, 0), ("left", 0, -1), ("right", 0, 1)]
  var chance = random.new(5), paper = Pattern.barge.hull(), place = Vector(17, 0)
  for _ in 0..12 {
    (key, x, y) = ways[chance.below(4)]
    is_cutting = chance.below(3) > 0
    if is_cutting { tab.key_down("shift") }
    for _ in 0..=chance.below(5) {
      tab.press(key)
      next = place + Vector(F64(x), F64(y))
      if is_cutting { paper.cut(place, next, is_folded) }
      place = next
    }

    if is_cutting { tab.key_up("shift") }
    expect saved_logbook(tab).plan_for(:lanes).design(:coral).hull == paper
  }

  expect paper != Pattern.barge.hull()
}

test "a stroke of the keys is saved when the focus leaves, and the soap ignores the arrows" {
  set_time_limit(120s)
  tab = open_level(1)
  tab.press_in(css("#mat"), "shift+right")
  expect tab.texts(css(".position")) == ["center"] and tab.is_disabled("Undo")

  tab.click("Scissors")
  tab.press_in(css("#mat"), "up")  // They're at the sheet's edge, and go no further.
  tab.press("down")
  tab.key_down("shift")
  for key in ["right", "tab"] { tab.press(key) }
  expect saved_logbook(tab).plan_for(:lanes).design(:coral).hull.reaches[0] == 310
}

fn click_times(tab: BrowserTab, button: Str, count: Int) {
  for _ in 0..count { tab.click(button) }
}

fn picked(tab: BrowserTab) -> List<Text> { tab.texts(css(".patterns [aria-pressed=true]")) }

fn saved_hull(tab: BrowserTab, boat: Crew = :coral) -> Hull {
  saved_logbook(tab).plan_for(:lanes).design(boat).hull
}

fn open_with(pattern: Str) -> BrowserTab {
  tab = open_level(1)
  for button in ["Scissors", pattern] { tab.click(button) }
  tab
}

test "a Dart that has grown against the sheet's edge shrinks back to a Dart" {
  set_time_limit(120s)
  tab = open_with("Dart")
  expect not has_paper(tab, 12.5, 0.0)
  click_times(tab, "Bigger", 3)
  expect saved_hull(tab).reaches[0] == 320 and has_paper(tab, 12.5, 0.0) and picked(tab) == []
  click_times(tab, "Smaller", 3)
  expect saved_hull(tab) == Pattern.dart.hull() and picked(tab) == ["Dart"]
}

test "a Skiff that fills the sheet is still a Skiff after another level and a reload" {
  set_time_limit(120s)
  tab = open_with("Skiff")
  click_times(tab, "Bigger", 7)
  expect tab.is_enabled("Bigger")
  tab.click("Bigger")
  expect saved_hull(tab) == Hull.uncut() and tab.is_disabled("Bigger")

  for level in [2, 1] { choose_level(tab, level) }
  tab.reload()
  tab.click("Scissors")
  click_times(tab, "Smaller", 8)
  expect saved_hull(tab) == Pattern.skiff.hull()
}

test "a Fish shrinks thirteen times and grows back, and the soap and the other boats stay" {
  set_time_limit(120s)
  tab = open_with("Fish")
  start = saved_logbook(tab).plan_for(:lanes)
  for button in ["Smaller", "Bigger"] {
    for _ in 0..13 {
      expect tab.is_enabled(button)
      tab.click(button)
      expect dish(tab) == "Soap: 5 left, 3 placed"
    }

    expect tab.is_disabled("Smaller") == (button == "Smaller")
  }

  expect saved_logbook(tab).plan_for(:lanes) == start
  expect start.designs.map(it => it.hull) == [Pattern.fish, :skiff, :skiff].map(it => it.hull())
}

test "a dent in a resized hull becomes part of its shape, and Undo brings back the old shape" {
  set_time_limit(120s)
  tab = open_with("Pip")
  tab.click("Bigger")
  plain = saved_hull(tab)
  expect plain.reaches[0] == 168

  drag_on_mat(tab, [(8.0, -3.0), (8.0, 3.0)])
  dented = saved_hull(tab)
  expect dented != plain
  for button in ["Smaller", "Bigger"] { click_times(tab, button, 5) }
  expect saved_hull(tab) == dented

  click_times(tab, "Undo", 11)
  expect saved_hull(tab) == plain
  tab.click("Smaller")
  expect saved_hull(tab) == Pattern.pip.hull()
}

test "at a limit, the keyboard keeps its place, and no presses pile up" {
  set_time_limit(120s)
  (button, count, to_other) = each(("Bigger", 8, "shift+tab"), ("Smaller", 12, "tab"))
  tab = open_with("Skiff")
  tab.focus(button)
  press_times(tab, "enter", count + 3)
  expect tab.is_disabled(button) and tab.is_focused(button)

  tab.press(to_other)
  press_times(tab, "enter", count)
  expect picked(tab) == ["Skiff"]
  press_times(tab, "ctrl+z", 2 * count - 1)
  expect tab.is_enabled("Undo") and picked(tab) == []
  tab.press("ctrl+z")
  expect tab.is_disabled("Undo") and picked(tab) == ["Skiff"]

  press_times(tab, "ctrl+shift+z", count)
  press_times(tab, "enter", count)
  expect picked(tab) == ["Skiff"]
}

test "a stroke that leaves a resized hull as it was leaves its shape too" {
  set_time_limit(120s)
  tab = open_with("Skiff")
  click_times(tab, "Bigger", 8)
  drag_on_mat(tab, [(10.0, 10.0)])

  // This one cuts into the sheet, and then gives it all back.
  drag_on_mat(tab, [(25.0, 0.5), (25.0, -4.0), (40.0, -6.4), (40.0, 0.8)])
  click_times(tab, "Smaller", 8)
  expect picked(tab) == ["Skiff"]
}

test "a resized hull sails as it's shown, and keeps its shape through the race and in another tab" {
  set_time_limit(120s)
  (first, second) = (open_with("Dart"), open_with("Dart"))
  click_times(first, "Bigger", 9)
  race_to_the_end(first)
  points = first.attribute(css(".log.boat-coral polygon"), "points") else panic("no outline")
  expect points.starts_with("0.0,-32.0 3.3,-31.8 ")

  click_times(second, "Smaller", 4)
  first.click("Change boats")
  click_times(first, "Smaller", 5)
  expect picked(first) == ["Dart"] and picked(second) == ["Dart"]
}

// What the player expects of one boat. `seen` has the hull that each size has given so far.
data Expected { shape: Hull, size: Int = 0, seen: Map<Int, Hull> = Map() }

// The sheet is marked in tenths of a millimeter, so each reach may be out by half of one.
fn Expected.check(edit self, shown: Hull) {
  for spoke, reach in @shape.reaches {
    exact = (F64(reach) * 1.12.pow(F64(@size))).clamp(70.0, 320.0)
    expect F64(shown.reaches[spoke]).is_near(exact, 0.500001)
  }

  expect shown == @seen.get_or_insert(@size, shown)
}

test "in any session, each hull is its own shape at the size that the presses add up to" {
  set_time_limit(480s)
  var chance = random.new(each(1, 2)), boat = Crew.coral
  var boats = List.filled(3, Expected { shape: Pattern.skiff.hull() })
  tab = open_with("Pip")
  boats[0] = Expected { shape: Pattern.pip.hull() }
  for _ in 0..24 {
    before = saved_logbook(tab).plan_for(:lanes)
    edit expected = boats[Int(boat)]
    match chance.below(8) {
      0 => {
        pattern = Pattern.all[chance.below(5)]
        tab.click(pattern.title)
        expected = Expected { shape: pattern.hull() }
      }
      1 | 2 => {
        // A stroke beyond the sheet changes nothing where the hull already fills it.
        right = [9.0, 40.0][chance.below(2)]
        drag_on_mat(tab, [(right, -4.0), (right, 4.0)])
        if saved_hull(tab, boat: boat) != before.design(boat).hull {
          expected = Expected { shape: saved_hull(tab, boat: boat) }
        }
      }
      3 => {
        boat = Crew.all[chance.below(3)]
        tab.reload()
        tab.click("Scissors")
        tab.click(role(:tab, boat.title))
      }
      else => {
        (button, step, limit) = [("Bigger", 1, 320), ("Smaller", -1, 70)][chance.below(2)]
        for _ in 0..=chance.below(10) {
          is_at_limit = saved_hull(tab, boat: boat).reaches.all(reach => reach == limit)
          expect tab.is_disabled(button) == is_at_limit
          if is_at_limit { break }
          tab.click(button)
          expected.size += step
          expected.check(saved_hull(tab, boat: boat))
        }
      }
    }

    for i, built in saved_logbook(tab).plan_for(:lanes).designs {
      boats[i].check(built.hull)
      expect built.notches == before.designs[i].notches
    }
  }
}
