import ../rules/course { Stirring }
import ../state/playback
import ../state/venues

// The Kitchen Sink's experiment, which shows that evenly soapy water gives no push.
pub view StirringChoice() {
  <div class="segmented" role="group" aria-label="Soap stirred into the water">
    for choice in Stirring.all {
      <button
        disabled={playback.showing is not none}
        aria-pressed={venues.stirring == choice}
        on.click={venues.stir(choice)}
      >
        {choice.title}
      </button>
    }
  </div>
}
