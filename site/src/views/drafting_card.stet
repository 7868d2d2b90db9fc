// The tools for laying out a tray, which take the workbench's place.
import icons { Icon }
import ../rules/crew { Crew }
import ../rules/layout { Measure, Piece }
import ../state/drafting
import ../words
import ./bench { Forecast, UndoButtons }

pub view DraftingCard() {
  <section class="side-card" aria-label="Laying out">
    <div class="picker">
      <PiecePicker/>
      <UndoButtons/>
    </div>
    <PieceNumbers key={words.piece_name(drafting.picked)} piece={drafting.picked}/>
    <div class="extras">
      <button on.click={drafting.add(:duck)}><Icon name={icons.bird}/>"Add a duck"</button>
      <button on.click={drafting.add(:spill)}><Icon name={icons.bubbles}/>"Add a spill"</button>
    </div>
    <NumberField
      label="Allowance"
      unit="dabs"
      number={drafting.allowance}
      step={1}
      on.set={drafting.set_allowance(value)}
    />
    <div class="forecasts">
      for boat in Crew.all { <Forecast boat={boat}/> }
    </div>
  </section>
}

view PiecePicker() {
  live all = drafting.pieces.all()

  <select
    id="piece"
    aria-label="Piece"
    value={@all.find(drafting.picked) else 0}
    on.change={drafting.pick(@all[value])}
  >
    for i, piece in @all key i { <option value={i}>{words.piece_name(piece)}</option> }
  </select>
}

table field_for(measure: Measure) -> (Str, Str, Int) {
  :x       => ("Across (x)", "mm", 5)
  :y       => ("Down (y)", "mm", 5)
  :heading => ("Heading", "°", 15)
  :radius  => ("Radius", "mm", 2)
}

view PieceNumbers(piece: Piece) {
  for measure in piece.measures() {
    (label, unit, step) = field_for(measure)
    <NumberField
      label={label}
      unit={unit}
      number={drafting.pieces.get(piece, measure)}
      step={step}
      on.set={drafting.set_measure(measure, value)}
    />
  }
  if piece is :duck(_) | :spill(_) {
    <button
      class="remove"
      on.click={
        drafting.remove_picked()
        Window.focus("piece")
      }
    >
      <Icon name={icons.trash_2}/>"Remove {words.piece_name(piece)}"
    </button>
  }
}

// What's typed counts at Enter, or on leaving the field, so the 3 of 30 takes nobody's soap.
view NumberField(label: Str, unit: Str, number: Int, step: Int, on.set: Int) {
  fn enter(typed: Str) {
    whole = typed.trim().to_int() else return drafting.refuse("{label} has to be a whole number.")
    on.set(whole)
  }

  <div class="field">
    <span class="label">{label}</span>
    <button class="icon" aria-label="{label}: less" on.click={on.set(number - step)}>
      <Icon name={icons.minus}/>
    </button>
    <label class="input">
      <input
        aria-label={label}
        inputmode="numeric"
        autocomplete="off"
        value="{number}"
        on.change={enter(value)}
      />
      <span>{unit}</span>
    </label>
    <button class="icon" aria-label="{label}: more" on.click={on.set(number + step)}>
      <Icon name={icons.plus}/>
    </button>
  </div>
}

// This stays with the tray, so that on a phone it's in view whichever tool is in use.
pub view DraftingRemark() {
  <p class="remark" class.refusal={drafting.remark?.is_refusal else false} role="status">
    {drafting.remark?.text else "Pick a piece, and change its numbers."}
  </p>
}
