import icons { Icon }
import ../rules/design { Notch, max_notches, notch_capacity }
import ../state/planning
import ../state/workshop
import ../words

pub view Notches() {
  <ul aria-label="Notches" tabindex="-1">
    for index, notch in workshop.on_mat.notches key index {
      <NotchRow index={index} notch={notch}/>
    }
  </ul>
  if workshop.on_mat.notches.size < max_notches {
    <button on.click={workshop.add_notch()}><Icon name={icons.plus}/>"Add a notch"</button>
  }
  <p class="hint">
    if workshop.on_mat.notches.is_empty() {
      "A boat needs a notch to hold its soap."
    } else if planning.plan.dabs_remaining == 0 {
      "The dish is empty. Take a dab off one notch to use it on another."
    } else {
      "Drag a bubble round the boat to move its notch. Soap on the left of the stern turns it right."
    }
  </p>
}

view NotchRow(index: Int, notch: Notch) {
  live name = "notch {words.notch_letter(index)}"

  <li>
    <span class="dab letter">{words.notch_letter(index)}</span>
    <div class="stepper">
      <button
        class="ghost icon"
        aria-label="Move {@name} left"
        on.click={workshop.nudge_notch(index, 1, is_fine: event.shift)}
      >
        <Icon name={icons.chevron_left}/>
      </button>
      <span class="position">{words.notch_position(notch.bearing)}</span>
      <button
        class="ghost icon"
        aria-label="Move {@name} right"
        on.click={workshop.nudge_notch(index, -1, is_fine: event.shift)}
      >
        <Icon name={icons.chevron_right}/>
      </button>
    </div>
    <div class="stepper soapy">
      <button
        class="ghost icon"
        aria-label="Take a dab off {@name}"
        disabled={notch.dabs == 0}
        on.click={workshop.remove_dab(index)}
      >
        <Icon name={icons.minus}/>
      </button>
      <span class="dabs">{notch.dabs.with_noun("dab", "dabs")}</span>
      <button
        class="ghost icon"
        aria-label="Add a dab to {@name}"
        disabled={notch.dabs == notch_capacity or planning.plan.dabs_remaining == 0}
        on.click={workshop.add_dab(index)}
      >
        <Icon name={icons.plus}/>
      </button>
    </div>
    <button class="ghost icon" aria-label="Remove {@name}" on.click={workshop.remove_notch(index)}>
      <Icon name={icons.x}/>
    </button>
  </li>
}
