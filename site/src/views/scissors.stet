import icons { Icon }
import ../rules/hull { Resize }
import ../rules/patterns { Pattern }
import ../state/key_scissors
import ../state/workshop
import ./silhouette { Silhouette }

pub view Scissors() {
  <div class="patterns boat-{workshop.selected.name}" role="group" aria-label="Patterns">
    for pattern in Pattern.all { <PatternButton pattern={pattern}/> }
  </div>
  <div class="options">
    <label>
      <input
        type="checkbox"
        role="switch"
        checked={workshop.is_folded}
        on.change={workshop.set_folded(checked)}
      />
      "Fold"
    </label>
    <ResizeButton way={:smaller}><Icon name={icons.shrink}/>"Smaller"</ResizeButton>
    <ResizeButton way={:bigger}><Icon name={icons.expand}/>"Bigger"</ResizeButton>
  </div>
  <p class="hint">
    if key_scissors.shown is none {
      "Pick a pattern, or draw your own outline round the middle of the mat. "
    } else {
      "Move the scissors with the arrow keys, and hold Shift to cut. "
    }
    if workshop.is_folded {
      "The fold cuts both sides at once."
    } else {
      "A lopsided hull will curve."
    }
  </p>
}

// With `disabled`, it would drop the keyboard's focus on reaching the limit.
view ResizeButton(way: Resize, children: view()) {
  <button aria-disabled={workshop.on_mat.hull.is_at_limit(way)} on.click={workshop.resize(way)}>
    children()
  </button>
}

view PatternButton(pattern: Pattern) {
  live paper = pattern.hull()

  <button
    aria-pressed={workshop.on_mat.hull == @paper}
    data-tip={pattern.habit}
    on.click={workshop.set_hull(@paper)}
  >
    <Silhouette paper={@paper}/>
    {pattern.title}
  </button>
}
