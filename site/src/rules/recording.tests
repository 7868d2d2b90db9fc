import ./water

test "the replay shows the water as it was at that step, or at the one before" {
  plan = Plan(:level(:sink))
  shown = Recording(plan, :cloudy)
  expect shown.soap_at(0.0) == Snapshot.of(water.Water.even(5_000))
  _ = race.run(plan.venue.course().stirred(:cloudy), plan.entries(), (step, surface) => {
    if step % 2 == 1 { return }
    for moment in [F64(step), F64(step) + 1.9] {
      expect shown.soap_at(moment) == Snapshot.of(surface)
    }
  })
}
