// The fleet that's being built.
import ../rules/crew { Crew }
import ../rules/levels { Level }
import ../rules/plan { Plan }
import ../rules/race { Entry }
import ../rules/snapshot { Snapshot }
import ../rules/voyage { Voyage }

pub var fleet = Plan(:lanes)
pub var selected = Crew.coral

pub live level = @fleet.level
pub live tray = @level.course()
pub live starting_soap = Snapshot.of(@tray.starting_water())

// A trial takes a while, so each has live values of its own, and only the edited boat's is rerun.
live coral = Entry { crew: :coral, design: @fleet.design(:coral) }
live sunny = Entry { crew: :sunny, design: @fleet.design(:sunny) }
live iris = Entry { crew: :iris, design: @fleet.design(:iris) }
live coral_trial = race.trial(@tray, @coral)
live sunny_trial = race.trial(@tray, @sunny)
live iris_trial = race.trial(@tray, @iris)

// How this boat would do with the tray to itself.
pub fn trial_of(boat: Crew) -> Voyage {
  match boat {
    :coral => @coral_trial
    :sunny => @sunny_trial
    :iris => @iris_trial
  }
}

pub fn open(chosen: Level) {
  @fleet = Plan(chosen)
  @selected = :coral
}

pub fn select(boat: Crew) { @selected = boat }
