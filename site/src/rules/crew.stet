import json { Json }

// The three boats of the fleet. Each has a berth, a harbor and a color of its own.
pub table Crew | title: Str {
  coral        | "Coral"
  sunny        | "Sunny"
  iris         | "Iris"
}

Crew is Json

// Where some soap came from. A spill is soap that was in the tray before the race.
pub type Source = boat(Crew) | spill

pub const sources: List<Source> = [:boat(:coral), :boat(:sunny), :boat(:iris), :spill]

// This source's position in `sources`.
pub fn Source.index(self) -> Int {
  match self {
    :boat(crew) => Int(crew)
    :spill => Crew.all.size
  }
}

expect sources.map(source => source.index()) == [0, 1, 2, 3]
