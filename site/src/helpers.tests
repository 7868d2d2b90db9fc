// Steps that the page tests share. Places in the tray are in its own millimeters.
import json
import test_tabs { BrowserTab, TestColor, css, open_blank_tab, role, wait }
import ./rules/logbook { Logbook }
import ./rules/plan { Plan }
import ./rules/race { Race }
import ./rules/vector { Vector }

// The page paints every frame, even while a test only waits, so 60 a second would make tests slow.
// Four is the fewest at which a race keeps time, since a frame never counts for over 250 ms.
pub fn load(tab: BrowserTab, address: Str) -> ignorable BrowserTab {
  tab.visit(address)
  tab.set_frame_rate(4)
  tab
}

pub fn open_level(number: Int) -> BrowserTab {
  tab = load(open_blank_tab(), "/")
  choose_level(tab, number)
  tab
}

// The narrowest phone. Its touch screen gets larger buttons than a narrow window does.
pub fn open_on_phone() -> BrowserTab {
  tab = open_blank_tab()
  tab.add_touch_screen()
  tab.resize(320, 640)
  load(tab, "/")
}

pub fn open_beside(tab: BrowserTab) -> BrowserTab { load(open_blank_tab(), tab.address()) }

pub fn choose_level(tab: BrowserTab, number: Int) {
  tab.click(css(".levels [role=tab]:nth-child({number})"))
}

pub fn level_stars(tab: BrowserTab, number: Int) -> Int {
  tab.count(css(".levels > :nth-child({number}) .earned"))
}

// Converts a place in the tray to pixels.
pub fn tray_pixel(tab: BrowserTab, x: F64, y: F64) -> (F64, F64) {
  scale = tab.bounding_box(css("#tray")).width / 540.0
  (x * scale, y * scale)
}

pub fn tray_colors(tab: BrowserTab, places: [Vector]) -> List<TestColor> {
  wait(300ms)
  places.map(place => {
    (x, y) = tray_pixel(tab, place.x, place.y)
    tab.color_at(css("#tray"), x, y)
  })
}

pub fn tray_color(tab: BrowserTab, x: F64, y: F64) -> TestColor {
  tray_colors(tab, [Vector(x, y)])[0]
}

// Names a color roughly, as a person would.
pub fn hue(color: TestColor) -> Str {
  if min(color.r, min(color.g, color.b)) > 160 and color.g >= color.r { return "white" }
  if color.r < 110 { return "water" }
  if color.b > color.r { return "iris" }
  if color.g > color.b + 50 { "sunny" } else { "coral" }
}

// Converts a place on the mat, in millimeters right of its middle and below it, to pixels.
pub fn on_mat(tab: BrowserTab, right: F64, down: F64) -> (F64, F64) {
  scale = tab.bounding_box(css("#mat")).width / 100.0
  ((50.0 + right) * scale, (44.0 + down) * scale)
}

pub fn point_on_mat(tab: BrowserTab, right: F64, down: F64) {
  (x, y) = on_mat(tab, right, down)
  tab.point_at(css("#mat"), x, y)
}

pub fn drag_on_mat(tab: BrowserTab, path: [(F64, F64)]) {
  for i, (right, down) in path {
    point_on_mat(tab, right, down)
    if i == 0 { tab.pointer_down() }
  }

  tab.pointer_up()
}

pub fn boat_on_mat(tab: BrowserTab) -> Text { tab.texts(css(".boats [aria-selected=true]"))[0] }

pub fn add_dabs(tab: BrowserTab, boat: Str, count: Int) {
  tab.click(role(:tab, boat))
  for _ in 0..count { tab.click("Add a dab to notch A") }
}

pub fn copy_to(tab: BrowserTab, twin: Str) {
  tab.click("Copy to")
  tab.click(role(:menuitem, twin))
}

pub fn dish(tab: BrowserTab) -> Text { tab.texts(css(".soap-dish h3"))[0] }

pub fn mat_color(tab: BrowserTab, right: F64, down: F64) -> TestColor {
  wait(300ms)
  (x, y) = on_mat(tab, right, down)
  tab.color_at(css("#mat"), x, y)
}

pub fn forecast(tab: BrowserTab) -> Text {
  wait(100ms)
  tab.texts(css(".forecast"))[0]
}

// Moves a boat to the front of the launch order, by the keyboard.
pub fn launch_first(tab: BrowserTab, boat: Str) {
  tab.press_in(css(".order li:has(.boat-{boat}) button"), "space")
  for key in ["left", "left", "space"] { tab.press(key) }
}

pub fn race_to_the_end(tab: BrowserTab) {
  tab.click("Launch!")
  tab.click("Skip to the end")
}

// Gives each boat at the crossroads just enough soap to dock on its own.
pub fn open_crossroads() -> BrowserTab {
  tab = open_level(3)
  add_dabs(tab, "Coral", 1)
  add_dabs(tab, "Sunny", 1)
  add_dabs(tab, "Iris", 2)
  tab
}

// Opens a level with this plan saved for it.
pub fn open_planned(plan: Plan) -> BrowserTab {
  :level(level) = plan.venue else panic("that plan is for a tray")
  var book = Logbook()
  book.keep(plan)
  tab = open_level(Int(level) + 1)
  tab.store(:local, "logbook", json.encode(book))
  tab.reload()
  tab
}

// The race that the page will show for this plan.
pub fn race_of(plan: Plan) -> Race {
  race.run(plan.venue.course(), plan.entries(), (_, _) => {})
}

pub fn saved_logbook(tab: BrowserTab) -> Logbook {
  json.decode<Logbook>(tab.stored(:local, "logbook") else panic("nothing was saved"))
}

pub fn make_tray(tab: BrowserTab) {
  tab.click("My trays")
  tab.click("New tray")
}

// Makes a tray from this level, and leaves it in Lay out.
pub fn open_drafting(level: Int) -> BrowserTab {
  tab = open_level(level)
  make_tray(tab)
  tab
}

// Each row of My trays, as its name and how many stars it has.
pub fn my_trays(tab: BrowserTab) -> List<(Text, Int)> {
  tab.click("My trays")
  names = tab.texts(css(".shelf .name"))
  rows = List.filled_by(
    names.size,
    i => (names[i], tab.count(css(".shelf li:nth-child({i + 1}) .earned"))),
  )
  tab.press("escape")
  rows
}

pub fn rename_tray(tab: BrowserTab, from: Str, to: Str) {
  tab.click("My trays")
  tab.click("Rename {from}")
  tab.type("Name", to)
  for key in ["enter", "escape"] { tab.press(key) }
}

// One character, which is made of `count` + 1 code points.
pub fn accented(count: Int) -> Text { "e" + "\u{301}".repeat(count) }

pub fn delete_tray(tab: BrowserTab, name: Str) {
  tab.click("My trays")
  tab.click("Delete {name}")
  wait(600ms)
  tab.click("Delete")
  tab.press("escape")
}

pub fn title(tab: BrowserTab) -> Text { tab.texts(css(".briefing h2"))[0] }
pub fn stars_shown(tab: BrowserTab) -> Int { tab.count(css(".briefing .earned")) }

// Who docked and when, in launch order.
pub fn arrivals(tab: BrowserTab) -> List<Text> {
  times = tab.texts(css(".log button:has(.docked) .when"))
  names = tab.texts(css(".log:has(.docked) h4"))
  List.filled_by(names.size, i => "{names[i]} {times[i]}")
}

// Makes a tray from Three Lanes, with a fleet that wins it.
pub fn open_own_lanes() -> BrowserTab {
  tab = open_drafting(1)
  tab.click("Play")
  add_dabs(tab, "Sunny", 2)
  add_dabs(tab, "Iris", 1)
  tab
}

// The same tray in Lay out, with its three stars and nothing to undo.
pub fn open_won_lanes() -> BrowserTab {
  tab = open_own_lanes()
  race_to_the_end(tab)
  tab.reload()
  tab.click("Lay out")
  tab
}

pub fn enter(tab: BrowserTab, field: Str, number: Int) {
  tab.type(field, "{number}")
  tab.press("enter")
}

// The picked piece's x and y, and then its heading or its radius.
pub fn numbers(tab: BrowserTab) -> List<Text> {
  third = if tab.count(css(`input[aria-label="Radius"]`)) > 0 { "Radius" } else { "Heading" }
  [tab.value("Across (x)"), tab.value("Down (y)"), tab.value(third)]
}

pub fn remark(tab: BrowserTab) -> Text { tab.texts(css(".remark"))[0] }

// The pieces are moved in an order that's legal at each step.
pub fn lay_out_take_turns() -> BrowserTab {
  tab = open_drafting(8)
  rename_tray(tab, "My tray 1", "Take Turns")
  enter(tab, "Allowance", 6)
  for (piece, x, y, third) in [
    ("Coral's berth", 310, 130, 180),
    ("Coral's harbor", 50, 130, 50),
    ("Sunny's berth", 230, 300, 270),
    ("Sunny's harbor", 230, 60, 50),
    ("Iris's berth", 100, 240, 0),
    ("Iris's harbor", 350, 240, 50),
  ] {
    tab.type("Piece", piece)
    enter(tab, if piece.ends_with("berth") { "Heading" } else { "Radius" }, third)
    enter(tab, "Across (x)", x)
    enter(tab, "Down (y)", y)
    expect numbers(tab) == ["{x}", "{y}", "{third}"]
  }

  tab
}
