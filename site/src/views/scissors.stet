import icons { Icon }
import ../rules/hull { Hull }
import ../rules/patterns { Pattern }
import ../state/key_scissors
import ../state/workshop

const resize_step = 1.12

pub view Scissors() {
  <div class="patterns boat-{workshop.selected.name}" role="group" aria-label="Patterns">
    for pattern in Pattern.all { <PatternButton pattern={pattern}/> }
  </div>
  <div class="options">
    <label>
      <input
        type="checkbox"
        role="switch"
        checked={workshop.is_folded}
        on.change={workshop.set_folded(checked)}
      />
      "Fold"
    </label>
    <button on.click={resize(1.0 / resize_step)}><Icon name={icons.shrink}/>"Smaller"</button>
    <button on.click={resize(resize_step)}><Icon name={icons.expand}/>"Bigger"</button>
  </div>
  <p class="hint">
    if key_scissors.shown is none {
      "Pick a pattern, or draw your own outline round the middle of the mat. "
    } else {
      "Move the scissors with the arrow keys, and hold Shift to cut. "
    }
    if workshop.is_folded {
      "The fold cuts both sides at once."
    } else {
      "A lopsided hull will curve."
    }
  </p>
}

fn resize(factor: F64) { workshop.set_hull(workshop.on_mat.hull.scaled(factor)) }

view PatternButton(pattern: Pattern) {
  live paper = pattern.hull()

  <button
    aria-pressed={workshop.on_mat.hull == @paper}
    data-tip={pattern.habit}
    on.click={workshop.set_hull(@paper)}
  >
    <Silhouette paper={@paper}/>
    {pattern.title}
  </button>
}

pub view Silhouette(paper: Hull) {
  points = paper.outline().map(corner => "{corner.y.to_fixed(1)},{(-corner.x).to_fixed(1)}")

  <svg class="silhouette" viewBox="-34 -34 68 68" aria-hidden="true">
    <polygon points={points.join(" ")}/>
  </svg>
}
