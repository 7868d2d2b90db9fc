// Sending a tray by link, and opening one that was sent.
import browser
import router
import ../rules/link
import ../rules/names { Name }
import ../words
import ./drafting
import ./notice
import ./playback
import ./saves
import ./turns
import ./venues

// The clipboard is behind a port, so that a test can have it refuse.
pub port Copier {
  offer(text: Str) within forever -> copied | refused
}

pub data BrowserCopier {}

pub BrowserCopier is Copier {
  fn offer(self, text: Str) -> Copier.offer {
    if await Clipboard.write(text) { :copied } else { :refused }
  }
}

data Attempt { fragment: Text, was_copied: Bool }

var latest: Attempt? = none

live fragment: Text? = if venues.tray_id is some(id)
    and saves.my_trays.trays.get(id) is some(tray) {
  link.write(Name(tray.name), tray.puzzle)
} else {
  none
}

// What's said of a link goes once the tray no longer matches it.
live attempt: Attempt? = if @latest?.fragment == @fragment { @latest } else { none }
pub live is_copied = @attempt?.was_copied == true
pub var address = ""
pub live was_refused = @attempt?.was_copied == false

pub action copy_link() {
  restart if running

  drafting.finish_typing()
  sent = @fragment else return
  @address = "{window.origin}{own_path()}#{sent}"
  was_copied = (await Copier.offer(@address)) is :copied
  @latest = Attempt { fragment: sent, was_copied }
  if not was_copied { return }
  await sleep(3s)
  dismiss()
}

pub fn dismiss() { @latest = none }

fn own_path() -> Text { Text(router.url.cut('#').0) }

task receive {
  restart on router.fragment()

  if not router.fragment().is_empty() { open(router.fragment()) }
}

action open(arrived: Text) {
  queue if running

  await show_tray_in(arrived)

  // Left in the address, it would be opened again at each reload.
  if router.fragment() == arrived { router.replace(Href.on_this_site(own_path()) else "/") }
}

fn show_tray_in(arrived: Str) {
  (name, set) = link.read(arrived) catch fault { return notice.show(words.bad_link(fault)) }
  await turns.take_turn(() => {
    id = saves.receive_tray(name, set)
      else return notice.show("That link's tray wasn't added. {words.shelf_is_full}")

    playback.leave_for(:own(id))
  })
}
