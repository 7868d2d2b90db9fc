// Where a fleet sails.
import ./course { Course }
import ./layout { Layout }
import ./levels { Level }
import ./puzzle { Puzzle }

// One of the players' own trays is named along with its puzzle, since that can change. So a plan
// or a race always knows which puzzle it was for.
pub type Venue = level(Level) | own(id: Int, puzzle: Puzzle)

// Which level or tray a venue is, whatever its puzzle.
pub type VenueId = level(Level) | own(Int)

pub fn Venue.id(self) -> VenueId {
  match self {
    :level(level) => :level(level)
    :own(id, _) => :own(id)
  }
}

// What the browser remembers it by.
pub fn VenueId.key(self) -> Text {
  match self {
    :level(level) => level.name
    :own(id) => "{id}"
  }
}

pub fn VenueId.from_key(key: Str) -> VenueId? {
  if Level.from_name(key) is some(level) { :level(level) } else { :own(try key.to_int()) }
}

expect ["fan", "12", ""].map(VenueId.from_key) == [:level(:fan), :own(12), none]
expect [VenueId.level(:fan), :own(12)].map(it => it.key()) == ["fan", "12"]

pub fn Venue.allowance(self) -> Int {
  claim 3 <= result <= 30

  match self {
    :level(level) => level.allowance
    :own(_, set) => set.allowance
  }
}

pub fn Venue.layout(self) -> Layout {
  match self {
    :level(level) => level.layout()
    :own(_, set) => set.layout
  }
}

pub fn Venue.puzzle(self) -> Puzzle {
  Puzzle(@layout(), @allowance()) catch _ { panic("every level is legal") }
}

pub fn Venue.course(self) -> Course { @layout().course() }
