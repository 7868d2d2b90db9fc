import icons { Icon }
import ../state/planning

pub view UndoButtons() {
  <button
    class="ghost icon"
    aria-label="Undo"
    data-tip="Undo"
    disabled={not planning.can_undo}
    on.click={planning.go_back()}
  >
    <Icon name={icons.undo_2}/>
  </button>
  <button
    class="ghost icon"
    aria-label="Redo"
    data-tip="Redo"
    disabled={not planning.can_redo}
    on.click={planning.go_forward()}
  >
    <Icon name={icons.redo_2}/>
  </button>
}
