import json
import test_tabs { BrowserTab, css, open_blank_tab, wait }
import ../helpers {
  add_dabs, arrivals, choose_level, numbers, dish, drag_on_mat, launch_first, open_level,
  race_to_the_end, saved_logbook,
}
import ../rules/hull { Resize }
import ../rules/logbook { Logbook }
import ../rules/plan { Plan }
import ../rules/race
import ../rules/vector { Vector }

with test_tabs

fn stars(tab: BrowserTab, level: Int) -> Int {
  tab.count(css(".levels > :nth-child({level}) .earned"))
}

fn stars_in_log(tab: BrowserTab) -> Int { tab.count(css(".side-card .earned")) }

test "each level keeps its own fleet, even after a reload" {
  set_time_limit(120s)
  tab = open_level(2)
  add_dabs(tab, "Coral", 2)
  launch_first(tab, "sunny")
  drag_on_mat(tab, [(-20.0, 20.0)])
  tab.reload()
  expect tab.is_visible("Fan Out") and dish(tab) == "Soap: 3 left, 5 placed"
  expect tab.texts(css(".position")) == ["45° left"]
  expect tab.texts(css(".entrant")) == ["Sunny", "Coral", "Iris"]

  choose_level(tab, 1)
  add_dabs(tab, "Coral", 1)
  tab.click("Undo")
  choose_level(tab, 2)
  choose_level(tab, 1)
  expect dish(tab) == "Soap: 5 left, 3 placed"
}

test "stars are won by finishing a race, and a worse race doesn't take them away" {
  set_time_limit(120s)
  tab = open_level(1)
  add_dabs(tab, "Sunny", 2)
  add_dabs(tab, "Iris", 1)
  tab.click("Launch!")
  expect stars(tab, 1) == 0
  tab.click("Skip to the end")
  expect tab.is_visible("You used 6 dabs. Your best is 6.")

  tab.click("Change boats")
  tab.click("Remove notch A")
  race_to_the_end(tab)
  tab.reload()
  expect (stars(tab, 1), stars(tab, 2)) == (3, 0)
}

test "a player who leaves as soon as the third star shows keeps all three" {
  set_time_limit(120s)
  tab = open_level(1)
  add_dabs(tab, "Sunny", 2)
  add_dabs(tab, "Iris", 1)
  tab.click("Launch!")
  wait(9.25s)
  expect stars_in_log(tab) == 3 and tab.is_visible("And they're off!")
  tab.click("Change boats")
  expect stars(tab, 1) == 3
}

// So it doesn't matter when or how the player leaves.
test "at every frame of a race, the browser has saved just the stars that the log shows" {
  set_time_limit(120s)
  tab = open_level(1)
  add_dabs(tab, "Iris", 1)
  tab.click("Launch!")
  while tab.is_visible("And they're off!") {
    wait(250ms)
    expect (saved_logbook(tab).best(:lanes)?.docked else 0) == stars_in_log(tab)
  }

  expect stars_in_log(tab) == 2
}

test "two tabs share one dish, and neither can undo the other's work" {
  set_time_limit(120s)
  (first, second) = (open_level(1), open_level(1))
  add_dabs(first, "Coral", 1)
  add_dabs(second, "Iris", 2)
  expect dish(first) == "Soap: 2 left, 6 placed" and dish(second) == dish(first)
  expect first.is_disabled("Undo")
}

test "a saved fleet with too much soap isn't used, and nor is a damaged one" {
  set_time_limit(120s)
  var book = Logbook()
  book.keep(Plan(:level(:lanes)))
  tab = open_level(1)
  for (dabs, expected) in [("2", "2 left, 6"), ("3", "5 left, 3"), ("oops", "5 left, 3")] {
    tab.store(:local, "logbook", json.encode(book).replace(`"dabs":1`, `"dabs":` + dabs))
    tab.reload()
    expect dish(tab) == "Soap: {expected} placed"
  }
}

// The page wrote this before it kept a hull's size apart from its shape.
fn save_without_sizes() -> Text {
  reaches = "260,237,219,206,192,179,169,162,157,154,148,143,141,140,140,142,146,152,158,164,"
    + "173,185,201,222,204,191,181,173,169,166,165,166,169,173,181,191,204,222,201,185,"
    + "173,164,158,152,146,142,140,140,141,143,148,154,157,162,169,179,192,206,219,237"
  skiff = `{"hull":{"reaches":[` + reaches + `]},"notches":[{"bearing":360,"dabs":`
  `{"fleets":{"crossroads":{"designs":[`
    + ["2", "2", "3"].map(dabs => skiff + dabs + `}]}`).join(",")
    + `],"launch_order":["coral","sunny","iris"]}},`
    + `"best_scores":{"crossroads":{"docked":2,"dabs_used":7}}}`
}

test "a save without sizes keeps its stars, and its fleet races as it did" {
  set_time_limit(120s)
  tab = open_level(3)
  tab.store(:local, "logbook", save_without_sizes())
  tab.reload()
  expect stars(tab, 3) == 2 and dish(tab) == "Soap: 0 left, 7 placed"

  race_to_the_end(tab)
  expect tab.texts(css(".log button:has(.docked) .when")) == ["3.8 s", "5.8 s"]
  expect tab.texts(css(".log:has(.docked) h4")) == ["Coral", "Sunny"]

  fleet = saved_logbook(tab).plan_for(:crossroads)
  finished = race.run(fleet.venue.course(), fleet.entries(), (_, _) => {})
  expect finished.steps == 380
  expect finished.voyages[2].boat.pose.position.distance_to(Vector(286.375684, 188.113925)) < 1e-6
}

test "an older save is all there, and on a phone a finger lays out a copy of its level" {
  set_time_limit(120s)
  var book = json.decode<Logbook>(save_without_sizes()), resized = Plan(:level(:fan))
  resized.resize(:sunny, Resize.smaller)
  book.keep(resized)
  tab = open_blank_tab()
  tab.add_touch_screen()
  tab.store(:local, "logbook", json.encode(book))
  tab.store(:local, "level", `"crossroads"`)
  tab.visit("/")
  tab.set_frame_rate(4)
  tab.resize(320, 640)
  expect stars(tab, 3) == 2 and dish(tab) == "Soap: 0 left, 7 placed"
  tab.tap("My trays")
  expect tab.has_text(css(".shelf"), "You have no trays yet. Press New tray")
  tab.tap("New tray")
  wait(600ms)

  box = tab.bounding_box(css("#tray"))
  scale = box.width / 540.0
  tab.finger_down(css("#tray"), 475.0 * scale, 180.0 * scale)
  tab.finger_move(css("#tray"), 455.0 * scale, 80.0 * scale)
  tab.finger_up()
  expect numbers(tab) == ["455", "80", "55"] and tab.bounding_box(css("#tray")) == box
  tab.tap("Undo")
  expect numbers(tab) == ["475", "180", "55"] and tab.is_disabled("Undo")

  tab.tap("Play")
  for (boat, count) in [("Coral", 1), ("Sunny", 1), ("Iris", 2)] { add_dabs(tab, boat, count) }
  race_to_the_end(tab)
  expect arrivals(tab) == ["Coral 3.8 s", "Sunny 5.8 s"]
  expect saved_logbook(tab) == book
}
