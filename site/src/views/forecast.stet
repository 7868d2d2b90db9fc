import icons { Icon }
import ../rules/crew { Crew }
import ../state/trials
import ../words

pub view Forecast(boat: Crew) {
  live trial = trials.of(boat)
  live would_dock = @trial?.docked_at is not none

  <p class="forecast" class.good={@would_dock} role="status">
    <Icon name={if @would_dock { icons.circle_check } else { icons.circle_dashed }}/>
    if @trial is some(trial) { {words.forecast(trial)} } else { "Testing the water…" }
  </p>
}
