import ./crew { Crew }
import ./design { Notch }
import ./helpers { drawn_entries }
import ./hull { Resize }

test "any fleet is the same after it has been written out and read back" (
  level: Level,
  seed: u16,
  presses: List<(Crew, Resize)>,
  notches: List<(Crew, Notch)>,
) {
  var plan = Plan(:level(level)), book = Logbook {}
  for entry in drawn_entries(seed) { plan.set_hull(entry.crew, entry.design.hull) }
  for (boat, way) in presses { plan.resize(boat, way) }
  for (boat, notch) in notches {
    plan.launch_at(boat, 0)
    plan.add_notch(boat, notch.bearing)
    for _ in 0..notch.dabs { plan.add_dab(boat, plan.design(boat).notches.size - 1) }
  }

  book.keep(plan)
  expect json.decode<Logbook>(json.encode(book)).plan_for(level) == plan
}

test "a race's stars and dabs go to the level that it was sailed on" {
  var plan = Plan(:level(:lanes)), book = Logbook {}
  plan.add_dab(:iris, 0)
  plan.launch_at(:iris, 0)
  shown = Recording(plan, :fresh)
  book.record(shown, shown.race.steps)
  expect Level.all.filter_map(level => book.best(level)) == [Score { docked: 2, dabs_used: 4 }]
  expect book.best(:lanes) is not none
}

test "stars that the first version saved are still read" {
  saved = `{"fleets":{},"best_scores":{"fan":{"docked":2,"dabs_used":5}}}`
  expect json.decode<Logbook>(saved).best(:fan) == Score { docked: 2, dabs_used: 5 }
}
