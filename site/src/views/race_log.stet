import ../rules/story { Incident }
import ../rules/race { Race }
import ../rules/voyage { Voyage }
import ../state/playback
import ../state/trials
import ../state/venues
import ../words
import ./silhouette { Silhouette }
import ./stars { Stars }

pub view RaceLog(shown: Race) {
  <section class="side-card" aria-label="Race log">
    <header role="status">
      if playback.is_over {
        <Stars count={shown.docked_count()}/>
        <h3>{words.verdict(shown.docked_count())}</h3>
      } else {
        <Stars count={shown.docked_by(playback.steps_revealed)}/>
        <h3>"And they're off!"</h3>
      }
    </header>
    for sailed in shown.voyages key sailed.boat.crew { <BoatLog sailed={sailed}/> }
    if playback.is_over {
      if shown.voyages.first_where(it => not it.boat.is_docked) is some(lost) {
        docks_alone = trials.of(lost.boat.crew)?.docked_at is not none
        <p class="advice">{words.advice(lost, venues.stirring, docks_alone)}</p>
      } else if venues.best is some(best) {
        <p class="score">"You used {shown.dabs_used()} dabs. Your best is {best.dabs_used}."</p>
      }
      <p class="hint">
        "Each wake is tinted with its boat's color. Press play, or pick a line above to see that moment."
      </p>
    }
  </section>
}

view BoatLog(sailed: Voyage) {
  live incidents = story.of(sailed)
  live name = sailed.boat.crew

  <div class="log boat-{@name.name}">
    <Silhouette paper={sailed.boat.design.hull}/>
    <div>
      <h4>{@name.title}</h4>
      for i, incident in @incidents key i {
        if incident.step > playback.steps_revealed { continue }
        <button
          class="plain"
          disabled={not playback.is_over}
          on.click={playback.seek(incident.step)}
        >
          <Mark incident={incident}/>
          <span class="what">{words.account_of(incident.what, @name)}</span>
          <span class="when">{words.time_of(F64(incident.step))}</span>
        </button>
      }
    </div>
  </div>
}

// These match the marks that the replay draws in the tray.
view Mark(incident: Incident) {
  <span
    class="mark"
    class.met={incident.what is :met(_)}
    class.stalled={incident.what is :stopped(:stalled(_))}
    class.docked={incident.what == :stopped(:docked)}
    aria-hidden="true"
  ></span>
}
