// The controls under the tray once a race has begun.
import icons { Icon }
import ../rules/race { Race }
import ../state/playback
import ../state/venues
import ../words

pub view ReplayControls(shown: Race) {
  live next = if playback.is_over and shown.is_won() { venues.level?.next() } else { none }

  <div class="player">
    if playback.is_over {
      <Player/>
    } else {
      <span class="clock">{words.time_of(playback.step)}</span>
      <button class="ghost skip" on.click={playback.finish()}>
        <Icon name={icons.skip_forward}/>"Skip to the end"
      </button>
    }
  </div>
  <button class="back" autofocus on.click={return_to_bench()}>
    <Icon name={icons.scissors}/>"Change boats"
  </button>
  if @next is some(next) {
    <button class="go" on.click={playback.leave_for(:level(next))}>"Next level"</button>
  }
}

fn return_to_bench() {
  playback.close()
  Window.focus("launch")
}

view Player() {
  <button
    class="primary icon"
    aria-label={if playback.is_playing { "Pause" } else { "Play the replay" }}
    on.click={playback.play_or_pause()}
  >
    <Icon name={if playback.is_playing { icons.pause } else { icons.play }}/>
  </button>
  <input
    type="range"
    aria-label="Replay time"
    aria-valuetext={words.time_of(playback.step)}
    min="0"
    max={playback.last_step}
    value={playback.whole_step}
    on.input={playback.seek(value)}
  />
  <span class="clock">{words.time_of(playback.step)}</span>
  <label>
    <input
      type="checkbox"
      role="switch"
      checked={playback.is_tinted}
      on.change={playback.set_tinted(checked)}
    />
    "Tint"
  </label>
}
