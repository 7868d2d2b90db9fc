import test_tabs { BrowserTab, TestColor, css, wait }
import ../draw/brush { color_of, white }
import ../helpers {
  add_dabs, dish, hue, launch_first, open_crossroads, open_level, open_planned, race_of,
  race_to_the_end, saved_logbook, tray_color, tray_colors,
}
import ../rules/boat { Boat }
import ../rules/body { Pose, edges_of }
import ../rules/crew { Crew }
import ../rules/helpers as rules
import ../rules/hull { astern }
import ../rules/levels { Level }
import ../rules/patterns { Pattern }
import ../rules/plan { Plan }
import ../rules/vector { Vector }
import ../rules/voyage { Voyage }

with test_tabs

fn log_of(tab: BrowserTab, boat: Str) -> List<Text> { tab.texts(css(".log.boat-{boat} .what")) }
fn clock(tab: BrowserTab) -> Text { tab.texts(css(".clock"))[0] }

test "the log says whose wake stalled a boat, and a better order gets it home" {
  set_time_limit(120s)
  tab = open_crossroads()
  race_to_the_end(tab)
  wait(100ms)
  expect tab.is_visible("Two boats home") and tab.count(css(".side-card .earned")) == 2
  expect log_of(tab, "coral") == ["Launched", "Docked!"]
  expect log_of(tab, "iris")[..3] == ["Launched", "Met Coral's wake", "Stalled in Coral's wake"]
  expect tab.texts(css(".log button:first-of-type .when")) == ["0.0 s", "2.0 s", "4.0 s"]
  expect tab.has_text(css(".advice"), "Iris docks when it's alone")
  expect not tab.is_visible("Next level")

  tab.click("Change boats")
  expect dish(tab) == "Soap: 0 left, 7 placed"
  launch_first(tab, "iris")
  race_to_the_end(tab)
  expect tab.is_visible("The whole fleet is home!") and tab.count(css(".advice")) == 0
  tab.click("Next level")
  expect tab.is_visible("Tight Squeeze") and tab.is_visible("Launch!")
}

test "the replay tints each wake with its boat's color, as it was at that moment" {
  set_time_limit(120s)
  tab = open_crossroads()
  race_to_the_end(tab)
  places = [(200.0, 90.0), (355.0, 285.0), (15.0, 200.0)]
  expect places.map(((x, y)) => hue(tray_color(tab, x, y))) == ["coral", "sunny", "iris"]

  tab.type("Replay time", "57")
  expect clock(tab) == "1.9 s"
  expect places.map(((x, y)) => hue(tray_color(tab, x, y))) == ["coral", "water", "water"]
  tab.click("Tint")
  expect hue(tray_color(tab, 200.0, 90.0)) == "water"
}

// Whether the replay has drawn its dark line across the middle of Coral's wake.
fn is_crossing_marked(tab: BrowserTab) -> Bool {
  [178.0, 180.0, 182.0, 184.0, 186.0].any(y => tray_color(tab, 165.0, y).b < 80)
}

test "the replay marks the stretch of used water, once the boat has reached it" {
  set_time_limit(120s)
  tab = open_crossroads()
  race_to_the_end(tab)
  expect is_crossing_marked(tab)
  tab.click(css(".log.boat-iris button:first-of-type"))
  expect clock(tab) == "4.0 s" and not is_crossing_marked(tab)
}

test "the replay marks where a boat met used water and where it stalled, but not ahead of time" {
  set_time_limit(120s)
  var plan = Plan(:level(:crossroads))
  for boat in [Crew.coral, :sunny, :iris, :iris] { plan.add_dab(boat, 0) }
  iris = race_of(plan).voyages[2]
  steps = [iris.encounters[0].first_step, iris.encounters[0].stalled_at else panic("no stall")]
  places = steps.map(step => iris.track[step - 120].position)

  tab = open_crossroads()
  race_to_the_end(tab)
  expect places.all(place => hue(tray_color(tab, place.x, place.y)) == "white")
  tab.type("Replay time", "120")
  expect places.all(place => hue(tray_color(tab, place.x, place.y)) != "white")
}

test "a race gives nothing away until it happens, and ends by itself" {
  set_time_limit(120s)
  tab = open_level(1)
  tab.click("Launch!")
  wait(3s)
  expect tab.texts(css(".log .what")) == ["Launched", "Launched"]
  expect not tab.is_visible("One boat home") and tab.count(css(".side-card .earned")) == 0
  wait(8s)
  expect tab.is_visible("One boat home") and log_of(tab, "sunny") == ["Launched", "Out of soap"]
}

test "the replay starts from the beginning, and can be paused" {
  set_time_limit(120s)
  tab = open_level(1)
  race_to_the_end(tab)
  tab.click("Play the replay")
  wait(1.3s)
  tab.click("Pause")
  wait(1s)
  expect clock(tab) == "1.3 s"
}

test "a double click launches once, and a double click goes back once" {
  set_time_limit(120s)
  tab = open_level(1)
  tab.double_click("Launch!")
  expect tab.is_visible("And they're off!")
  tab.double_click("Change boats")
  expect tab.is_visible("Launch!")
}

fn colors_at(tab: BrowserTab, step: Int, places: [Vector]) -> List<TestColor> {
  tab.type("Replay time", "{step}")
  tray_colors(tab, places)
}

// A ring of places on the hull, `share` of the way out to its edge, and clear of its fold.
fn places_on(sailed: Voyage, step: Int, share: F64 = 0.6) -> List<Vector> {
  vessel = sailed.boat
  [5, 11, 17, 23, 37, 43, 49, 55].map(spoke => {
    on_sheet = vessel.design.hull.corner(spoke) * share
    sailed.pose_at(F64(step)).place(on_sheet - vessel.body.balance_point)
  })
}

fn difference(a: TestColor, b: TestColor) -> Int {
  max((Int(a.r) - b.r).abs(), max((Int(a.g) - b.g).abs(), (Int(a.b) - b.b).abs()))
}

// The thin parts of a waiting boat that hide what's beneath them are its rim and its soap.
fn is_under_rim_or_soap(place: Vector, held: Boat, berth: Pose) -> Bool {
  on_sheet = (place - berth.position).turned(-berth.heading) + held.body.balance_point
  held.design.notches.any(it => held.design.hull.edge_at(it.bearing).distance_to(on_sheet) < 5.0)
    or edges_of(held.design.hull.outline()).any(((from, to)) => {
      along = (on_sheet - from).dot((to - from).direction()).clamp(0.0, from.distance_to(to))
      on_sheet.distance_to(from + (to - from).direction() * along) < 1.5
    })
}

// Whether a boat makes a plain difference to the picture everywhere else on its hull, compared with
// the start of the race, when it was far away.
fn can_be_made_out(tab: BrowserTab, sailed: Voyage, step: Int, above: Voyage) -> Bool {
  places = (places_on(sailed, step) + places_on(sailed, step, share: 0.35)).filter(
    it => not is_under_rim_or_soap(it, above.boat, above.track[0])
  )
  (without, crossing) = (colors_at(tab, 1, places), colors_at(tab, step, places))
  places.size >= 6
    and List.filled_by(places.size, i => difference(crossing[i], without[i])).all(it => it > 30)
}

test "Sunny shows beneath Iris while Iris waits, and Iris is solid once it's launched" {
  set_time_limit(120s)
  tab = open_level(4)
  add_dabs(tab, "Sunny", 1)
  for _ in 0..14 { tab.click("Move notch A right") }
  expect tab.texts(css(".position")) == ["14° right"]
  for button in ["Scissors", "Pip"] { tab.click(button) }
  launch_first(tab, "sunny")
  race_to_the_end(tab)
  expect tab.texts(css(".log.boat-iris button:first-of-type .when")) == ["4.0 s"]
  expect log_of(tab, "iris").last() == "Bumped to a stop"
  expect tab.texts(css(".log.boat-iris button:last-of-type .when")) == ["10.5 s"]

  plan = saved_logbook(tab).plan_for(:squeeze)
  [sunny, _, iris] = race_of(plan).voyages else panic("a fleet has three boats")
  tab.click("Tint")
  for _ in 0..2 {
    // Two of the places are under Iris's rim and its string, which change their hue.
    expect colors_at(tab, 117, places_on(sunny, 117)).count(color => hue(color) == "sunny") >= 6
    expect can_be_made_out(tab, sunny, 117, iris)
    expect clock(tab) == "3.9 s"
    expect colors_at(tab, 135, places_on(iris, 135)).all(color => color.b > 250 and color.r > 180)
  }
}

// Whether this is just the color of either half of a boat's paper.
fn is_solid(color: TestColor, name: Crew) -> Bool {
  [color_of(name), color_of(name).mixed(white, 0.25)].any(paper => {
    [(color.r, paper.red), (color.g, paper.green), (color.b, paper.blue)].all(
      ((seen, painted)) => F64(seen).is_near(painted, 2.0)
    )
  })
}

// About one drawn race in fifty has a boat that crosses another's berth, and these are some.
const crossings: List<(Level, Int)> = [
  (:fan, 30), (:fan, 978), (:crossroads, 1163), (:suds, 562), (:suds, 1255),
]

test "whatever the hulls, a boat is solid only from its launch, and hides none before that" {
  set_time_limit(240s)
  (level, seed) = each(crossings)
  entries = rules.drawn_entries(seed)
  designs = entries.sorted_by(it => Int(it.crew)).map(it => it.design)
  plan =
    Plan.restore(:level(level), designs, entries.map(it => it.crew)) else panic("too much soap")
  tab = open_planned(plan)
  race_to_the_end(tab)
  tab.click("Tint")

  [first, _, last] = race_of(plan).voyages else panic("a fleet has three boats")
  berth = last.track[0].position
  nearest = List
      .filled_by(last.launch_step, step => step)
      .min_by(step => first.pose_at(F64(step)).position.distance_to(berth))
    else panic("no steps")
  expect first.pose_at(F64(nearest)).position.distance_to(berth) < 10.0
  expect can_be_made_out(tab, first, nearest, last)

  // The waiting boat's outline still shows in its own color, though its string crosses it once.
  rim = [2, 10, 18, 26, 34, 42, 50, 58].map(
    spoke => last.track[0].place(last.boat.body.outline[spoke])
  )
  expect colors_at(tab, nearest, rim).count(it => hue(it) == last.boat.crew.name) >= 7

  // Any hull has paper this near the middle of its sheet, and its rim is further out.
  middle = [(3, 3), (3, -3), (-3, 3), (-3, -3)].map(
    ((x, y)) => last.track[0].place(Vector(F64(x), F64(y)) - last.boat.body.balance_point)
  )
  for step in [0, last.launch_step - 1, last.launch_step] {
    solid = colors_at(tab, step, middle).count(it => is_solid(it, last.boat.crew))
    expect (solid > 0) == (step >= last.launch_step)
  }
}

// The number's ink is darker than anything else at a berth.
fn has_number_near(tab: BrowserTab, step: Int, center: Vector) -> Bool {
  places = List.filled_by(11, i => center + Vector(0, F64(i) * 1.5 - 7.5))
  colors_at(tab, step, places).count(color => color.b < 100 and color.r < 60) >= 2
}

test "on a phone, a waiting boat's number shows on a balloon, which leaves after the launch" {
  set_time_limit(120s)
  tab = open_level(1)
  race_to_the_end(tab)
  tab.resize(320, 640)

  // Iris is at (55, 300), and its balloon is 50 mm above that.
  expect [0, 117, 135, 117].map(step => has_number_near(tab, step, Vector(55, 250)))
    == [true, true, false, true]
}

test "a boat that moves on after a bump has her last line, and her label, where she stops for good" {
  set_time_limit(120s)
  var plan = Plan(:level(:sink))
  plan.set_hull(:sunny, Pattern.fish.hull())
  plan.move_notch(:sunny, 0, astern + 50)
  for boat in [Crew.sunny, :iris, :iris] { plan.add_dab(boat, 0) }
  tab = open_planned(plan)
  race_to_the_end(tab)
  expect tab.texts(css(".log.boat-sunny button")).last() == "Bumped to a stop 11.0 s"

  // The label is above her, since she's against the bottom side.
  sunny = race_of(plan).voyages[1]
  place = sunny.pose_at(330.0).position
  expect tray_color(tab, place.x, place.y - sunny.boat.body.reach() - 19.0).b < 100
}

// Each boat has a pattern, and one notch that's this many degrees to the left, with these dabs.
fn open_rigged(level: Level, rigs: [(Crew, Pattern, Int, Int)]) -> BrowserTab {
  var plan = Plan(:level(level))
  for (boat, pattern, degrees, dabs) in rigs {
    plan.set_hull(boat, pattern.hull())
    plan.move_notch(boat, 0, astern + 2 * degrees)
    for _ in 1..dabs { expect plan.add_dab(boat, 0) }
  }

  open_planned(plan)
}

fn timed_log_of(tab: BrowserTab, boat: Str) -> List<Text> {
  tab.texts(css(".log.boat-{boat} button"))
}

fn last_lines(tab: BrowserTab) -> List<Text> { tab.texts(css(".log button:last-of-type")) }

test "a race is called at 30 s, and a boat that docks just before that has her star" {
  set_time_limit(120s)
  tab = open_rigged(:suds, [
    (:coral, :skiff, -10, 5), (:sunny, :fish, -15, 3), (:iris, :barge, -25, 1),
  ])
  race_to_the_end(tab)
  expect last_lines(tab) == ["Bumped to a stop 8.6 s", "Docked! 29.6 s", "Bumped to a stop 7.6 s"]
  expect clock(tab) == "30.0 s" and tab.is_visible("One boat home")
}

test "a boat that's still under way after her last dab is out of soap only once she slows" {
  set_time_limit(120s)
  tab = open_rigged(:sink, [(:coral, :skiff, 15, 3), (:iris, :skiff, 15, 5)])
  race_to_the_end(tab)
  expect timed_log_of(tab, "coral")
    == ["Launched 0.0 s", "Met Iris's wake 10.2 s", "Out of soap 13.0 s"]
  expect last_lines(tab)[1..] == ["Out of soap 8.0 s", "Docked! 16.6 s"] and clock(tab) == "17.5 s"
}
