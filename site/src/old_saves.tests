// Saves that an earlier version of the page wrote, and ones that have been damaged.
import json
import test_tabs { css, open_blank_tab, wait }
import ./helpers {
  accented, add_dabs, arrivals, dish, level_stars, load, make_tray, my_trays, numbers, open_level,
  race_of, race_to_the_end, saved_logbook, title, tray_pixel,
}
import ./rules/hull { Resize }
import ./rules/levels { Level }
import ./rules/logbook { Logbook }
import ./rules/patterns { Pattern }
import ./rules/plan { Plan }
import ./rules/vector { Vector }

with test_tabs

// The page wrote this before it kept a hull's size apart from its shape.
fn save_without_sizes() -> Text {
  reaches = "260,237,219,206,192,179,169,162,157,154,148,143,141,140,140,142,146,152,158,164,"
    + "173,185,201,222,204,191,181,173,169,166,165,166,169,173,181,191,204,222,201,185,"
    + "173,164,158,152,146,142,140,140,141,143,148,154,157,162,169,179,192,206,219,237"
  skiff = `{"hull":{"reaches":[` + reaches + `]},"notches":[{"bearing":360,"dabs":`
  `{"fleets":{"crossroads":{"designs":[`
    + ["2", "2", "3"].map(dabs => skiff + dabs + `}]}`).join(",")
    + `],"launch_order":["coral","sunny","iris"]}},`
    + `"best_scores":{"crossroads":{"docked":2,"dabs_used":7}}}`
}

test "a save without sizes keeps its stars, and its fleet races as it did" {
  set_time_limit(120s)
  tab = open_level(3)
  tab.store(:local, "logbook", save_without_sizes())
  tab.reload()
  expect level_stars(tab, 3) == 2 and dish(tab) == "Soap: 0 left, 7 placed"

  race_to_the_end(tab)
  expect tab.texts(css(".log button:has(.docked) .when")) == ["3.8 s", "5.8 s"]
  expect tab.texts(css(".log:has(.docked) h4")) == ["Coral", "Sunny"]

  finished = race_of(saved_logbook(tab).plan_for(:crossroads))
  expect finished.steps == 380
  expect finished.voyages[2].boat.pose.position.distance_to(Vector(286.375684, 188.113925)) < 1e-6
}

test "an older save is all there, and on a phone a finger lays out a copy of its level" {
  set_time_limit(120s)
  var book = json.decode<Logbook>(save_without_sizes()), resized = Plan(:level(:fan))
  resized.resize(:sunny, Resize.smaller)
  book.keep(resized)
  tab = open_blank_tab()
  tab.add_touch_screen()
  tab.store(:local, "logbook", json.encode(book))
  tab.store(:local, "level", `"crossroads"`)
  load(tab, "/")
  tab.resize(320, 640)
  expect level_stars(tab, 3) == 2 and dish(tab) == "Soap: 0 left, 7 placed"
  tab.tap("My trays")
  expect tab.has_text(css(".shelf"), "You have no trays yet. Press New tray")
  tab.tap("New tray")
  wait(600ms)

  box = tab.bounding_box(css("#tray"))
  (from, to) = (tray_pixel(tab, 475.0, 180.0), tray_pixel(tab, 455.0, 80.0))
  tab.finger_down(css("#tray"), from.0, from.1)
  tab.finger_move(css("#tray"), to.0, to.1)
  tab.finger_up()
  expect numbers(tab) == ["455", "80", "55"] and tab.bounding_box(css("#tray")) == box
  tab.tap("Undo")
  expect numbers(tab) == ["475", "180", "55"] and tab.is_disabled("Undo")

  tab.tap("Play")
  for (boat, count) in [("Coral", 1), ("Sunny", 1), ("Iris", 2)] { add_dabs(tab, boat, count) }
  race_to_the_end(tab)
  expect arrivals(tab) == ["Coral 3.8 s", "Sunny 5.8 s"]
  expect saved_logbook(tab) == book
}

// This is written out as the page wrote it while a character could have any number of parts.
fn saved_before_the_limit(name: Str, allowance: Int, dabs: Int) -> Text {
  hull = json.encode(Pattern.skiff.hull())
  design = `{"hull":` + hull + `,"notches":[{"bearing":360,"dabs":` + "{dabs}" + `}]}`
  plan = `{"designs":[`
    + [design, design, design].join(",")
    + `],"launch_order":["iris","coral","sunny"]}`
  set = `{"layout":` + json.encode(Level.lanes.layout()) + `,"allowance":` + "{allowance}\}"
  `{"name":"`
    + name
    + `","puzzle":`
    + set
    + `,"fleet":`
    + plan
    + `,"best":{"docked":`
    + "{dabs}"
    + `,"dabs_used":`
    + "{3 * dabs}\}\}"
}

test "a tray that was saved with over 16 parts to a character is kept, with that cut short" {
  set_time_limit(120s)
  tab = open_blank_tab()
  (won, sent) =
    (saved_before_the_limit("Won", 9, 3), saved_before_the_limit(accented(100_000), 8, 2))
  tab.store(:local, "trays", `{"trays":[[1,` + won + `],[2,` + sent + `]],"next_id":3}`)
  tab.store(:local, "level", `"2"`)
  load(tab, "/")
  expect title(tab) == accented(15) and dish(tab) == "Soap: 2 left, 6 placed"
  add_dabs(tab, "Coral", 1)
  tab.reload()
  expect my_trays(tab) == [("Won", 3), (accented(15), 2)] and dish(tab) == "Soap: 1 left, 7 placed"
  tab.click("My trays")
  tab.click(css(".shelf li:first-child .open"))
  expect dish(tab) == "Soap: 0 left, 9 placed"
}

test "a saved fleet with too much soap isn't used, and nor is a damaged one" {
  set_time_limit(120s)
  var book = Logbook()
  book.keep(Plan(:level(:lanes)))
  tab = open_level(1)
  for (dabs, expected) in [("2", "2 left, 6"), ("3", "5 left, 3"), ("oops", "5 left, 3")] {
    tab.store(:local, "logbook", json.encode(book).replace(`"dabs":1`, `"dabs":` + dabs))
    tab.reload()
    expect dish(tab) == "Soap: {expected} placed"
  }
}

test "a saved tray that's illegal isn't opened, and costs the levels nothing" {
  set_time_limit(120s)
  tab = open_level(1)
  add_dabs(tab, "Coral", 1)
  make_tray(tab)
  saved = tab.stored(:local, "trays") else panic("nothing was saved")
  tab.store(:local, "trays", saved.replace(`"x":470`, `"x":485`), is_heard: false)
  tab.reload()
  expect title(tab) == "Three Lanes" and dish(tab) == "Soap: 4 left, 4 placed"
  expect my_trays(tab) == []
}
