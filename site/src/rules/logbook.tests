import ./crew { Crew }
import ./design { Notch }
import ./helpers { drawn_fleet }
import ./hull { Resize }

test "any fleet is the same after it has been written out and read back" (
  level: Level,
  seed: u16,
  presses: List<(Crew, Resize)>,
  notches: List<(Crew, Notch)>,
) {
  var fleet = Plan(:level(level)), book = Logbook {}
  for entry in drawn_fleet(seed) { fleet.set_hull(entry.crew, entry.design.hull) }
  for (boat, way) in presses { fleet.resize(boat, way) }
  for (boat, notch) in notches {
    fleet.launch_at(boat, 0)
    fleet.add_notch(boat, notch.bearing)
    for _ in 0..notch.dabs { fleet.add_dab(boat, fleet.design(boat).notches.size - 1) }
  }

  book.keep(fleet)
  expect json.decode<Logbook>(json.encode(book)).plan_for(level) == fleet
}

test "a race's stars and dabs go to the level that it was sailed on" {
  var fleet = Plan(:level(:lanes)), book = Logbook {}
  fleet.add_dab(:iris, 0)
  fleet.launch_at(:iris, 0)
  shown = Recording(fleet, :fresh)
  book.record(shown, shown.race.steps)
  expect Level.all.filter_map(level => book.best(level)) == [Score { docked: 2, dabs_used: 4 }]
  expect book.best(:lanes) is not none
}

test "stars that the first version saved are still read" {
  saved = `{"fleets":{},"best_scores":{"fan":{"docked":2,"dabs_used":5}}}`
  expect json.decode<Logbook>(saved).best(:fan) == Score { docked: 2, dabs_used: 5 }
}
