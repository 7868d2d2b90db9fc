import test_tabs { BrowserTab, css, open_blank_tab, wait }
import ./helpers {
  add_dabs, arrivals, choose_level, dish, hue, load, mat_color, open_drafting, open_level,
  open_on_phone, race_to_the_end, rename_tray, title, tray_color,
}

with test_tabs

test "a first race is won as README.md says" {
  set_time_limit(120s)
  tab = load(open_blank_tab(), "/")
  add_dabs(tab, "Sunny", 2)
  add_dabs(tab, "Iris", 1)
  race_to_the_end(tab)
  expect title(tab) == "Three Lanes" and tab.is_visible("The whole fleet is home!")
  expect arrivals(tab) == ["Coral 3.6 s", "Sunny 7.9 s", "Iris 8.7 s"]
}

test "each level shows its own boats, ducks and spills" {
  set_time_limit(120s)
  tab = open_level(1)
  expect tab.texts(css(".briefing h2")) == ["Three Lanes"]
  expect [64.0, 184.0, 304.0].map(y => hue(tray_color(tab, 55.0, y))) == ["coral", "sunny", "iris"]
  expect hue(tray_color(tab, 220.0, 120.0)) == "water"

  choose_level(tab, 5)
  expect hue(tray_color(tab, 205.0, 110.0)) == "white"

  choose_level(tab, 6)
  expect tab.texts(css(".briefing h2")) == ["Spilled Suds"]
  expect hue(tray_color(tab, 220.0, 120.0)) == "white"
}

test "the keys undo and launch, but can't change a fleet that's racing" {
  set_time_limit(120s)
  tab = open_level(1)
  tab.click("Add a notch")
  for key in ["l", "ctrl+z"] { tab.press(key) }
  expect tab.is_visible("And they're off!")
  tab.press("escape")
  expect dish(tab) == "Soap: 4 left, 4 placed"
  tab.press("ctrl+z")
  expect dish(tab) == "Soap: 5 left, 3 placed"
}

test "the help opens and closes, and keeps the keys to itself" {
  set_time_limit(120s)
  tab = open_level(1)
  tab.click("How it works")
  tab.press("l")
  expect tab.is_visible("Why does a soap boat go?")
  expect tab.has_text(css(".help"), "Until its turn, a boat hangs above the water")
  expect tab.has_text(css(".help"), "Copy to turns another boat into a twin")
  expect tab.texts(css(".help ol:last-of-type strong"))
    == ["My trays", "Lay out", "The allowance", "Try every order", "Copy link"]
  tab.click("Let's sail")
  expect not tab.is_visible("Why does a soap boat go?") and tab.is_visible("Launch!")
}

// These are common phones, and the widths on each side of a change of layout.
fn widths_that_overflow(tab: BrowserTab) -> List<Int> {
  [900, 899, 600, 599, 412, 390, 375, 360, 340, 320].filter(width => {
    tab.resize(width, 740)
    tab.overflows_horizontally(css("html"))
  })
}

test "the workbench and the replay both fit any phone" {
  set_time_limit(120s)
  tab = open_level(8)
  tab.resize(360, 740)
  tab.click("Add a notch")
  expect tab.bounding_box(css("#tray")).y >= 0.0
  expect widths_that_overflow(tab) == []
  tab.click("Scissors")
  expect widths_that_overflow(tab) == []
  race_to_the_end(tab)
  expect widths_that_overflow(tab) == []
}

test "the workbench fits a touch screen too, with either tool" {
  set_time_limit(120s)
  tab = open_on_phone()
  for button in ["Add a notch", "Scissors"] {
    tab.tap(button)
    expect widths_that_overflow(tab) == []
    expect not ["main", ".side-card", ".order"].any(it => tab.overflows_horizontally(css(it)))
  }

  expect not tab.overflows_horizontally(css(".options label"))
}

test "laying out and My trays fit any phone, even with the widest name" {
  set_time_limit(120s)
  tab = open_drafting(8)
  rename_tray(tab, "My tray 1", "W".repeat(24))
  for button in ["Add a duck", "Try every order"] { tab.click(button) }
  wait(1s)
  expect widths_that_overflow(tab) == [] and not tab.overflows_horizontally(css(".side-card input"))
  for box in tab.bounding_boxes(css(".side-card :is(button, input, select)")) {
    expect box.width >= 44.0 and box.height >= 44.0
  }

  tab.click("My trays")
  expect not tab.overflows_horizontally(css(".shelf"))
  tab.click("Rename {"W".repeat(24)}")
  expect not tab.overflows_horizontally(css(".shelf"))
}

test "a mat that's 300 pixels wide shows the hull where the scissors will find it" {
  set_time_limit(120s)
  tab = open_level(1)
  tab.resize(350, 740)
  tab.reload()
  expect tab.bounding_box(css("#mat")).width == 300.0
  expect [-18.0, 25.0].map(down => hue(mat_color(tab, 4.0, down)) == "coral") == [true, false]
}

test "whatever width the page opens at, each canvas has a pixel for each of the screen's" {
  set_time_limit(120s)
  tab = open_level(1)
  for width in [320, 330, 340, 350, 360, 375, 390, 412, 576, 768, 1024, 1920] {
    tab.resize(width, 740)
    tab.reload()
    wait(300ms)
    for canvas in [css("#mat"), css("#tray")] {
      box = tab.bounding_box(canvas)
      across = tab.attribute(canvas, "width")?.to_float() else 300.0
      down = tab.attribute(canvas, "height")?.to_float() else 150.0
      expect across.is_near(box.width, 1.0) and down.is_near(box.height, 1.0)
    }
  }
}

test "Launch is in view on a small laptop" {
  tab = open_level(7)
  tab.resize(1366, 660)
  button = tab.bounding_box("Launch!")
  expect button.y + button.height <= 660.0
}

test "nothing that a child might press breaks the page" {
  set_time_limit(120s)
  open_level(1).run_random_steps(40)
}

test "nor does anything that they might press while laying out" {
  set_time_limit(120s)
  tab = open_drafting(7)
  tab.run_random_steps(40)
}

test "the sound stays off after a reload" {
  tab = open_level(1)
  tab.click("Mute")
  tab.reload()
  expect tab.is_visible("Unmute")
}
