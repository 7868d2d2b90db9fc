// The moments of a voyage that are worth telling. The race log lists them and the replay marks
// them.
import ./crew { Source }
import ./voyage { Encounter, Stop, Voyage }

// A boat has left used water behind once it's this many millimeters on, or about a hull's width.
const clear_distance = 30.0

pub type Happening = launched | met(Source) | stopped(Stop) | freed

pub data Incident { step: Int, what: Happening }

pub fn of(sailed: Voyage) -> List<Incident> {
  var incidents: List<Incident> = [Incident { step: sailed.launch_step, what: :launched }]
  for encounter in sailed.encounters {
    if not is_skirting(sailed, encounter) {
      incidents.push(Incident { step: encounter.first_step, what: :met(encounter.source) })
    }

    if encounter.stalled_at is some(step) {
      incidents.push(Incident { step, what: :stopped(:stalled(encounter.source)) })
    }

    if encounter.freed_at is some(step) { incidents.push(Incident { step, what: :freed }) }
  }

  ending = ending_of(sailed)
  if not incidents.has(ending) { incidents.push(ending) }
  incidents.sorted_by(it => it.step)
}

// A boat that skirts a wake dips in and out of it, which is only told once.
fn is_skirting(sailed: Voyage, encounter: Encounter) -> Bool {
  (source, entered) = (encounter.source, encounter.first_step)
  earlier = sailed.encounters.last_where(it => it.source == source and it.last_step < entered)
    else return false
  left_at = sailed.pose_at(F64(earlier.last_step)).position
  left_at.distance_to(sailed.pose_at(F64(entered)).position) < clear_distance
}

// What a boat's label says at this step. A wake that reaches it after its ending doesn't change
// that.
pub fn latest(sailed: Voyage, step: Int) -> Incident? {
  ending = ending_of(sailed)
  if ending.step <= step { ending } else { of(sailed).last_where(it => it.step <= step) }
}

fn ending_of(sailed: Voyage) -> Incident {
  (stop, step) = sailed.ending()
  Incident { step, what: :stopped(stop) }
}
