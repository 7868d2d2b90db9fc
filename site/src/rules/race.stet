// A race has no chance in it, so the same boats in the same order always end the same way.
import ./boat { Boat, steps_per_second }
import ./course { Course }
import ./crew { Crew }
import ./design { Design }
import ./voyage { Voyage }
import ./water { Water, saturation }

pub const seconds_between_launches = 2

// The race goes on this long after the last boat has stopped, to let the tray settle.
const settling_steps = steps_per_second

// A race is called at this step at the latest. That's long after the last dab has gone, but in a
// rare race the spreading soap still has a boat under way.
const step_limit = 30 * steps_per_second

pub data Entry { crew: Crew, design: Design }

// The voyages are in launch order.
pub type Race { pub readonly voyages: List<Voyage>, pub readonly steps: Int = 0 }

// Each entry sails once, as it was built, from its own berth for its own harbor.
pub spec fn Race.is_between(self, entries: [Entry], course: Course) -> Bool {
  @voyages.size == entries.size
    and (every place, sailed in @voyages { is_voyage_of(sailed, entries[place], course) })
}

spec fn is_voyage_of(sailed: Voyage, entry: Entry, course: Course) -> Bool {
  leg = course.legs[Int(entry.crew)]
  (sailed.boat.crew, sailed.boat.design) == (entry.crew, entry.design)
    and sailed.boat.harbor == leg.harbor
    and identical(sailed.track[0], leg.berth)
}

// The boats leave in turn, two seconds apart, and from then on each takes every step of the race,
// and sheds its soap once in each.
pub spec fn Race.keeps_time(self) -> Bool {
  every place, sailed in @voyages {
    has_sailed_until(sailed, place, @steps) and has_shed_until(sailed, @steps)
  }
}

spec fn has_shed_until(sailed: Voyage, step: Int) -> Bool {
  sailed.boat.steps_afloat == max(step - sailed.launch_step, 0)
}

spec fn has_sailed_until(sailed: Voyage, place: Int, step: Int) -> Bool {
  sailed.launch_step == place * 2 * steps_per_second
    and sailed.track.size == 1 + max(step - sailed.launch_step, 0)
    and (sailed.docked_at else step) <= step
}

spec fn Race.keeps_to(self, course: Course) -> Bool {
  every sailed in @voyages { sailed.keeps_to(course) }
}

pub spec fn Race.is_becalmed(self) -> Bool {
  every sailed in @voyages { sailed.boat.velocity.is_nil() }
}

// Launches the entries in turn. `watch` is shown the water at the start, and after each step.
pub fn run(course: Course, entries: [Entry], watch: fn(Int, Water)) -> Race {
  claim result.is_between(entries, course)
  claim result.keeps_time()
  claim result.keeps_to(course)

  // In dishwater no boat gets under way, however much soap the fleet pours.
  claim if course.stirred_soap >= saturation { result.is_becalmed() }

  var race = Race { voyages: line_up(course, entries) }
  var surface = course.starting_water(), quiet_steps = 0
  watch(0, surface)
  while quiet_steps < settling_steps and race.steps < step_limit {
    invariant race.is_between(entries, course) and race.keeps_time() and race.keeps_to(course)
    invariant if course.stirred_soap >= saturation { surface.is_dishwater() and race.is_becalmed() }

    race.advance(course, edit surface)
    watch(race.steps, surface)
    quiet_steps = if race.voyages.all(it => it.is_over()) { quiet_steps + 1 } else { 0 }
  }

  race
}

// Sails one boat with the tray to itself.
pub fn trial(course: Course, entry: Entry) -> Voyage {
  run(course, [entry], (_, _) => {}).voyages[0]
}

pub fn Race.docked_count(self) -> Int { @voyages.count(it => it.boat.is_docked) }

pub fn Race.dabs_used(self) -> Int { @voyages.sum(it => it.boat.design.dabs()) }
pub fn Race.is_won(self) -> Bool { @docked_count() == Crew.all.size }

pub fn Race.docked_by(self, step: Int) -> Int {
  // No star is shown during a race that isn't there at its end, and by then they all are.
  claim result <= @docked_count()
  claim if @keeps_time() and step >= @steps { result == @docked_count() }

  @voyages.count(it => it.docked_at is some(arrival) and arrival <= step)
}

// Returns the voyages as they are before the first launch.
pub fn line_up(course: Course, entries: [Entry]) -> List<Voyage> {
  List.filled_by(entries.size, place => {
    entry = entries[place]
    leg = course.leg(entry.crew)
    launch_step = place * seconds_between_launches * steps_per_second
    Voyage(Boat(entry.crew, entry.design, leg.berth, leg.harbor), launch_step)
  })
}

fn Race.advance(edit self, course: Course, edit surface: Water) {
  proved require @keeps_time()
  spec is_stuck = (old surface).is_dishwater() and (old self).is_becalmed()
  claim @carries_on(old self, course) and @keeps_time()
  claim if is_stuck { surface.is_dishwater() and @is_becalmed() }

  afloat = @voyages.find_where(it => it.launch_step > @steps) else @voyages.size
  @steps += 1
  for place in 0..afloat {
    // The boats before this one have shed this step's soap, and none has moved.
    invariant @carries_on(old self, course)
    invariant every i, sailed in @voyages {
      has_sailed_until(sailed, i, old @steps)
        and has_shed_until(sailed, if i < place { @steps } else { old @steps })
    }

    invariant if is_stuck { surface.is_dishwater() and @is_becalmed() }

    @voyages[place].shed_soap(edit surface)
  }

  surface.spread()
  proof water.dishwater_is_even(surface)

  for place in 0..afloat {
    // Every boat has shed its soap, and the ones before this have moved.
    invariant @carries_on(old self, course)
    invariant every i, sailed in @voyages {
      has_sailed_until(sailed, i, if i < place { @steps } else { old @steps })
        and has_shed_until(sailed, @steps)
    }

    // In dishwater, moving has got none of them under way.
    invariant if is_stuck { @is_becalmed() }

    var fenders = @voyages[..afloat].map(it => it.boat.fender())
    _ = fenders.remove(place)
    for collision in @voyages[place].take_step(surface, course, fenders) {
      @voyages[@place_of(collision.other)].feel_bump(collision.contact)
    }
  }
}

fn Race.place_of(self, name: Crew) -> Int {
  @voyages.find_where(it => it.boat.crew == name) else panic("that boat isn't in the race")
}

// These are the earlier race's voyages, and none that kept to the tray has left it.
spec fn Race.carries_on(self, earlier: Race, course: Course) -> Bool {
  @voyages.size == earlier.voyages.size
    and (every place, sailed in @voyages {
      was = earlier.voyages[place]
      sailed.boat.is_same_boat_as(was.boat)
        and identical(sailed.track[0], was.track[0])
        and (sailed.keeps_to(course) or not was.keeps_to(course))
    })
}
