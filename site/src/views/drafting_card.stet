// The tools for laying out a tray, which take the workbench's place.
import icons { Icon }
import ../rules/crew { Crew }
import ../rules/layout { Piece }
import ../state/commands
import ../state/drafting { Field }
import ../words
import ./forecast { Forecast }
import ./order_list { OrderList }
import ./undo_buttons { UndoButtons }

pub view DraftingCard() {
  <section class="side-card" aria-label="Laying out">
    // These come first, or a second press would land on the new piece's Remove.
    <div class="extras">
      <button on.click={drafting.add(:duck)}><Icon name={icons.bird}/>"Add a duck"</button>
      <button on.click={drafting.add(:spill)}><Icon name={icons.bubbles}/>"Add a spill"</button>
    </div>
    <hr/>
    <div class="picker">
      <PiecePicker/>
      <UndoButtons/>
    </div>
    <PieceNumbers key={words.piece_name(drafting.picked)} piece={drafting.picked}/>
    <hr/>
    <NumberField field={:allowance}/>
    <OrderList/>
    <hr/>
    <div class="forecasts">
      for boat in Crew.all { <Forecast boat={boat}/> }
    </div>
  </section>
}

view PiecePicker() {
  live all = drafting.pieces.all()

  <select
    id="piece"
    aria-label="Piece"
    value={@all.find(drafting.picked) else 0}
    on.change={drafting.pick(@all[value])}
  >
    for i, piece in @all key i { <option value={i}>{words.piece_name(piece)}</option> }
  </select>
}

table caption_of(field: Field) -> (Str, Str, Int) {
  :allowance            => ("Allowance", "dabs of soap", 1)
  :measure(_, :x)       => ("Across (x)", "millimeters", 5)
  :measure(_, :y)       => ("Down (y)", "millimeters", 5)
  :measure(_, :heading) => ("Heading", "degrees", 15)
  :measure(_, :radius)  => ("Radius", "millimeters", 2)
}

view PieceNumbers(piece: Piece) {
  for measure in piece.measures() { <NumberField field={:measure(piece, measure)}/> }
  if piece is :duck(_) | :spill(_) {
    <button
      on.click={
        drafting.remove_picked()
        Window.focus("piece")
      }
    >
      <Icon name={icons.trash_2}/>"Remove {words.piece_name(piece)}"
    </button>
  }
}

view NumberField(field: Field) {
  (label, unit, step) = caption_of(field)

  <div class="field">
    <span class="label">{label}<small>{unit}</small></span>
    <button class="icon" aria-label="{label}: less" on.click={drafting.step_by(field, -step)}>
      <Icon name={icons.minus}/>
    </button>
    <input
      aria-label={label}
      inputmode="numeric"
      autocomplete="off"
      value={drafting.text_in(field)}
      on.input={drafting.type_in(field, value)}
      on.keydown={key_in_field(event)}
      on.blur={drafting.finish_typing()}
    />
    <button class="icon" aria-label="{label}: more" on.click={drafting.step_by(field, step)}>
      <Icon name={icons.plus}/>
    </button>
  </div>
}

// Once a number has been entered, the keys for Undo and Redo are the tray's, and not the field's.
fn key_in_field(event: KeyEvent) {
  if event.key == "Enter" { drafting.finish_typing() }
  if (event.ctrl or event.meta) and not drafting.is_typing {
    commands.press(KeyEvent { ..event, in_text_field: false })
  }
}

// This stays with the tray, so that on a phone it's in view whichever tool is in use.
pub view DraftingRemark() {
  hint = "Drag any piece. The white knob {if drafting.picked is :berth(_) { "turns" } else { "resizes" }} {words.piece_name(drafting.picked)}."

  <p
    id="remark"
    class="remark"
    class.refusal={drafting.remark?.is_refusal else false}
    role="status"
  >
    {drafting.remark?.text else hint}
  </p>
}
