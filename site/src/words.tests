import ./rules/design { Design, Notch }
import ./rules/helpers { drawn_fleet }
import ./rules/levels { Level }
import ./rules/patterns { Pattern }
import ./rules/race { Entry }
import ./rules/venue { Venue }

fn advice_for(level: Level, name: Crew, pattern: Pattern, offset: Int, dabs: Int) -> Text {
  built = Design { hull: pattern.hull(), notches: [Notch { bearing: astern + offset, dabs }] }
  advice(
    race.trial(level.course(), Entry { crew: name, design: built }),
    :fresh,
    docks_alone: false,
  )
}

expect advice_for(:lanes, :iris, :skiff, 0, 0) == "Iris can't sail without a dab of soap."
expect advice_for(:lanes, :sunny, :skiff, 0, 1).starts_with("Give Sunny more soap")
expect advice_for(:squeeze, :sunny, :barge, 0, 2).starts_with("Sunny is too big")
expect advice_for(:squeeze, :coral, :skiff, 0, 3).starts_with("So close!")

// Soap at the bow backs this boat into the side of the tray.
expect advice_for(:lanes, :sunny, :skiff, -astern, 2).starts_with("Move Sunny's notch")

test "a boat that's smothered by its own soap doesn't blame the suds" {
  notches = [0, 240, 480].map(bearing => Notch { bearing, dabs: 2 })
  smothered = Entry { crew: :sunny, design: Design { hull: Pattern.pip.hull(), notches } }
  expect forecast(race.trial(Level.lanes.course(), smothered))
    == "Alone in the tray, Sunny would stall in its own wake."
}

test "the words about any boat speak only of water that's there, and of soap that could help" {
  set_time_limit(120s)
  stirring = each(Stirring.all)
  for entry in drawn_fleet(each(0..15)) {
    sailed = race.trial(Venue.level(:sink).tray(stirring), entry)
    said = forecast(sailed) + advice(sailed, stirring, docks_alone: false)
    expect not said.contains(if stirring == :fresh { "suds" } else { "clear water" })
    if stirring == :dishwater {
      expect not ["dab", "more soap", "notch"].any(it => said.contains(it))
    }
  }
}
