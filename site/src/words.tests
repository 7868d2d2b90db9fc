import ./rules/helpers { course_of, drawn_entries, entry, rigged }
import ./rules/levels { Level }
import ./rules/patterns { Pattern }
import ./rules/race

fn advice_for(level: Level, name: Crew, pattern: Pattern, offset: Int, dabs: Int) -> Text {
  sailed = race.trial(course_of(level), entry(name, pattern, dabs, bearing: astern + offset))
  advice(sailed, :fresh, docks_alone: false)
}

expect advice_for(:lanes, :iris, :skiff, 0, 0) == "Iris can't sail without a dab of soap."
expect advice_for(:lanes, :sunny, :skiff, 0, 1).starts_with("Give Sunny more soap")
expect advice_for(:squeeze, :sunny, :barge, 0, 2).starts_with("Sunny is too big")
expect advice_for(:squeeze, :coral, :skiff, 0, 3).starts_with("So close!")

// Soap at the bow backs this boat into the side of the tray.
expect advice_for(:lanes, :sunny, :skiff, -astern, 2).starts_with("Move Sunny's notch")

test "a boat that's smothered by its own soap doesn't blame the suds" {
  smothered = rigged(:sunny, Pattern.pip.hull(), [(0, 2), (240, 2), (480, 2)])
  expect forecast(race.trial(course_of(:lanes), smothered))
    == "Alone in the tray, Sunny would stall in its own wake."
}

test "the words about any boat speak only of water that's there, and of soap that could help" {
  set_time_limit(120s)
  stirring = each(Stirring.all)
  for drawn in drawn_entries(each(0..15)) {
    sailed = race.trial(course_of(:sink).stirred(stirring), drawn)
    said = forecast(sailed) + advice(sailed, stirring, docks_alone: false)
    expect not said.contains(if stirring == :fresh { "suds" } else { "clear water" })
    if stirring == :dishwater {
      expect not ["dab", "more soap", "notch"].any(it => said.contains(it))
    }
  }
}
