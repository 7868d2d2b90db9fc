// What's above one of the players' own trays.
import icons { Icon }
import widgets/dialog
import ../state/drafting
import ../state/exits
import ../state/links
import ../state/playback
import ../state/venues
import ./stars { Stars }

pub view OwnBriefing() {
  <div class="briefing own">
    <div class="title">
      <h2>{venues.title}</h2>
      <Stars count={venues.best?.docked else 0}/>
    </div>
    <div class="segmented" role="group" aria-label="What to do">
      <button
        id="play"
        aria-pressed={not drafting.is_on}
        on.mousedown={exits.keep_focus_in_field(event)}
        on.click={exits.play()}
      >
        <Icon name={icons.sailboat}/>"Play"
      </button>
      <button aria-pressed={drafting.is_on} on.click={playback.leave_to_lay_out()}>
        <Icon name={icons.move}/>"Lay out"
      </button>
    </div>
    <button class="copy" aria-live="polite" on.click={links.copy_link()}>
      <Icon name={if links.is_copied { icons.check } else { icons.link }}/>
      if links.is_copied { "Copied!" } else { "Copy link" }
    </button>
  </div>
  if links.was_refused { <LinkAsText/> }
}

view LinkAsText() {
  <dialog.Dialog aria-label="Copy the link" on.close={links.dismiss()}>
    <p>"This browser wouldn't copy the link, so select it and copy it yourself."</p>
    <textarea aria-label="Link" readonly autofocus value={links.address}></textarea>
    <button class="primary done" on.click={links.dismiss()}>"Done"</button>
  </dialog.Dialog>
}
