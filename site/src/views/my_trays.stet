// The list of the players' own trays.
import icons { Icon }
import widgets/dialog
import ../rules/names { BadName, name_from }
import ../rules/shelf { OwnTray, most_trays }
import ../state/playback
import ../state/saves
import ../state/venues
import ../words
import ./stars { Stars }

pub view MyTraysButton() {
  var is_open = false

  <button class="my-trays" class.current={venues.tray_id is not none} on.click={@is_open = true}>
    <Icon name={icons.pencil_ruler}/>"My trays"
  </button>
  if @is_open { <MyTrays on.close={@is_open = false}/> }
}

view MyTrays(on.close) {
  var was_refused = false
  live trays = saves.my_trays.trays

  fn make_tray() {
    id = saves.add_tray(venues.current.puzzle()) else {
      @was_refused = true
      return
    }

    playback.leave_for(:own(id))
    playback.leave_to_lay_out()
    on.close()
  }

  <dialog.Dialog class="shelf" aria-label="My trays" on.close={on.close()}>
    <div class="heading">
      <h2 tabindex="-1" autofocus>"My trays"</h2>
      <span class="hint">"{@trays.size} of {most_trays}"</span>
      <button class="ghost icon" aria-label="Close" on.click={on.close()}>
        <Icon name={icons.x}/>
      </button>
    </div>
    if @trays.is_empty() {
      <p class="first-steps">
        "You have no trays yet. Press New tray to copy the one that's open, and then lay it out your own way."
      </p>
    }
    <ul tabindex="-1" aria-label="Trays">
      for id, tray in @trays {
        <TrayRow
          id={id}
          tray={tray}
          on.open={
            playback.leave_for(:own(id))
            on.close()
          }
        />
      }
    </ul>
    if @was_refused and @trays.size == most_trays {
      <p class="alert warning" role="alert">{words.shelf_is_full}</p>
    }
    <button class="primary new" on.click={make_tray()}><Icon name={icons.plus}/>"New tray"</button>
    <p class="hint">"It starts as a copy of {venues.title}."</p>
  </dialog.Dialog>
}

view TrayRow(id: Int, tray: OwnTray, on.open) {
  var is_renaming = false

  fn stop_renaming() {
    @is_renaming = false
    Window.focus("rename-{id}")
  }

  <li class.current={venues.tray_id == id}>
    if @is_renaming {
      <NameForm id={id} present={tray.name} on.close={stop_renaming()}/>
    } else {
      <button class="plain open" aria-current={venues.tray_id == id} on.click={on.open()}>
        <span class="name">{tray.name}</span><Stars count={tray.best?.docked else 0}/>
      </button>
      <button
        id="rename-{id}"
        class="ghost icon"
        aria-label="Rename {tray.name}"
        on.click={@is_renaming = true}
      >
        <Icon name={icons.pencil}/>
      </button>
      <button
        class="ghost icon"
        aria-label="Delete {tray.name}"
        on.click={await ask_to_delete(id, tray.name)}
      >
        <Icon name={icons.trash_2}/>
      </button>
    }
  </li>
}

fn ask_to_delete(id: Int, name: Str) {
  is_sure = await dialog.confirm(
    "Delete {name}?",
    detail: "Its boats and its stars go too, and Undo can't bring them back.",
    accept: "Delete",
    decline: "Keep it",
    is_destructive: true,
  )
  if is_sure { venues.delete_tray(id) }
}

view NameForm(id: Int, present: Str, on.close) {
  var typed = Text(present)
  var refusal: BadName? = none

  fn save() {
    name = name_from(@typed) catch fault {
      @refusal = fault
      return
    }

    saves.rename_tray(id, name)
    on.close()
  }

  <form on.submit={save()} on.keydown.escape.prevent={on.close()}>
    <input aria-label="Name" autofocus autocomplete="off" value={edit @typed}/>
    <button class="primary">"Save"</button>
    <button type="button" on.click={on.close()}>"Cancel"</button>
    if @refusal is some(fault) {
      <p role="alert">{words.bad_name(fault)}</p>
    }
  </form>
}
