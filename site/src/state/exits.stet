// Launch and Play, which are the two presses that close Lay out and stay in its tray.
//
// A number that's still being typed counts at either, just as it would at Enter. If it's refused or
// takes dabs, its sentence mustn't go unread as Lay out closes. So Launch waits for another press,
// and Play moves the sentence above the tray.
import ./drafting
import ./notice
import ./playback

// Both buttons call this as they go down. Otherwise they'd take the focus, and the number would
// count as its field was left. The click would then find nothing being typed, and no sentence.
pub fn keep_focus_in_field(event: PointerEvent) {
  if drafting.is_typing { event.prevent_default() }
}

pub fn launch() {
  if drafting.finish_typing() is none { return playback.start() }
  Window.focus("launch")

  // On an upright screen, the sentence is pinned in view already.
  if Window.matches_media("(orientation: landscape)") { Window.scroll_into_view("remark") }
}

pub fn play() {
  if drafting.finish_typing() is some(said) { notice.show(said) }
  drafting.stop()
  Window.focus("play")
}
