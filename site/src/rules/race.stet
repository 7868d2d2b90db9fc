// A race has no chance in it, so the same boats in the same order always end the same way.
import ./boat { Boat, steps_per_second }
import ./course { Course, Disc }
import ./crew { Crew }
import ./design { Design }
import ./voyage { Voyage }
import ./water { Water }

pub const seconds_between_launches = 2

// The race goes on this long after the last boat has stopped, to let the tray settle.
const settling_steps = steps_per_second

// No boat has soap for anything like this long.
const step_limit = 30 * steps_per_second

pub data Entry { crew: Crew, design: Design }

// The voyages are in launch order.
pub data Race { voyages: List<Voyage>, steps: Int = 0 }

// Launches the entries in turn. `watch` is shown the water at the start, and after each step.
pub fn run(tray: Course, entries: [Entry], watch: fn(Int, Water)) -> Race {
  var race = Race { voyages: line_up(tray, entries) }
  var surface = tray.starting_water(), quiet_steps = 0
  watch(0, surface)
  while quiet_steps < settling_steps and race.steps < step_limit {
    race.advance(tray, edit surface)
    watch(race.steps, surface)
    quiet_steps = if race.voyages.all(it => it.is_over()) { quiet_steps + 1 } else { 0 }
  }

  race
}

// Sails one boat with the tray to itself.
pub fn trial(tray: Course, entry: Entry) -> Voyage {
  run(tray, [entry], (_, _) => {}).voyages[0]
}

pub fn Race.docked_count(self) -> Int { @voyages.count(it => it.boat.is_docked) }

pub fn Race.dabs_used(self) -> Int { @voyages.sum(it => it.boat.design.dabs()) }
pub fn Race.is_won(self) -> Bool { @docked_count() == Crew.all.size }

pub fn Race.docked_by(self, step: Int) -> Int {
  @voyages.count(it => it.docked_at is some(arrival) and arrival <= step)
}

// Returns the voyages as they are before the first launch.
pub fn line_up(tray: Course, entries: [Entry]) -> List<Voyage> {
  List.filled_by(entries.size, place => {
    entry = entries[place]
    leg = tray.leg(entry.crew)
    launch_step = place * seconds_between_launches * steps_per_second
    Voyage(Boat(entry.crew, entry.design, leg.berth, leg.harbor), launch_step)
  })
}

fn Race.advance(edit self, tray: Course, edit surface: Water) {
  afloat = @voyages.count(it => it.launch_step <= @steps)
  @steps += 1
  for place in 0..afloat { @voyages[place].boat.shed_soap(edit surface) }
  surface.spread()

  for place in 0..afloat {
    var others = List<Disc>()
    for other in 0..afloat {
      if other != place { others.push(@voyages[other].boat.fender()) }
    }

    edit current = @voyages[place]
    has_bumped = current.boat.take_step(surface, tray, others)
    current.log(@steps, surface, has_bumped)
  }
}
