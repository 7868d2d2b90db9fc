// What's above one of the players' own trays.
import icons { Icon }
import ../state/drafting
import ../state/playback
import ../state/workshop
import ./race_log { Stars }

pub view OwnBriefing() {
  <div class="briefing own">
    <div class="title">
      <h2>{workshop.title}</h2>
      <Stars count={workshop.best?.docked else 0}/>
    </div>
    <div class="segmented" role="group" aria-label="What to do">
      <button aria-pressed={not drafting.is_on} on.click={drafting.stop()}>
        <Icon name={icons.sailboat}/>"Play"
      </button>
      <button aria-pressed={drafting.is_on} on.click={playback.leave_to_lay_out()}>
        <Icon name={icons.move}/>"Lay out"
      </button>
    </div>
  </div>
}
