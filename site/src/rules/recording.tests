import ./water

test "the replay shows the water as it was at that step, or at the one before" {
  fleet = Plan(:level(:sink))
  shown = Recording(fleet, :cloudy)
  expect shown.soap_at(0.0) == Snapshot.of(water.Water.even(5_000))
  _ = race.run(fleet.venue.course().stirred(:cloudy), fleet.entries(), (step, surface) => {
    if step % 2 == 1 { return }
    for moment in [F64(step), F64(step) + 1.9] {
      expect shown.soap_at(moment) == Snapshot.of(surface)
    }
  })
}
