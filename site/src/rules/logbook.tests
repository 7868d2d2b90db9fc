import ./design { Notch }
import ./hull { Hull }

test "any fleet is the same after it has been written out and read back" (
  level: Level,
  hulls: List<(Crew, Hull)>,
  notches: List<(Crew, Notch)>,
) {
  var fleet = Plan(level), book = Logbook {}
  for (boat, paper) in hulls { fleet.set_hull(boat, paper) }
  for (boat, notch) in notches {
    fleet.launch_at(boat, 0)
    fleet.add_notch(boat, notch.bearing)
    for _ in 0..notch.dabs { fleet.add_dab(boat, fleet.design(boat).notches.size - 1) }
  }

  book.keep(fleet)
  expect json.decode<Logbook>(json.encode(book)).plan_for(level) == fleet
}
