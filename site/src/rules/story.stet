// The moments of a voyage that are worth telling. The race log lists them and the replay marks
// them.
import ./crew { Source }
import ./voyage { Voyage }

pub type Happening =
  | launched
  | met(Source)
  | stalled(Source)
  | freed
  | docked
  | no_soap
  | blocked
  | out_of_soap

pub data Incident { step: Int, what: Happening }

pub fn of(sailed: Voyage) -> List<Incident> {
  var incidents: List<Incident> = [Incident { step: sailed.launch_step, what: :launched }]
  for encounter in sailed.encounters {
    // A boat that skirts a wake dips in and out of it, which is only told once.
    met = Happening.met(encounter.source)
    if not incidents.any(it => it.what == met) {
      incidents.push(Incident { step: encounter.first_step, what: met })
    }

    if encounter.stalled_at is some(step) {
      incidents.push(Incident { step, what: :stalled(encounter.source) })
    }

    if encounter.freed_at is some(step) { incidents.push(Incident { step, what: :freed }) }
  }

  ending = ending_of(sailed)
  if not incidents.has(ending) { incidents.push(ending) }
  incidents.sorted_by(it => it.step)
}

// What a boat's label says at this step. A wake that reaches it after its ending doesn't change
// that.
pub fn latest(sailed: Voyage, step: Int) -> Incident? {
  ending = ending_of(sailed)
  if ending.step <= step { ending } else { of(sailed).last_where(it => it.step <= step) }
}

fn ending_of(sailed: Voyage) -> Incident {
  (ending, step) = sailed.ending()
  what: Happening = match ending {
    :stalled(source) => :stalled(source)
    :docked => :docked
    :no_soap => :no_soap
    :blocked => :blocked
    :out_of_soap => :out_of_soap
  }

  Incident { step, what }
}
