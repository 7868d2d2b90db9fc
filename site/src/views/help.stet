import icons { Icon }
import widgets/dialog
import widgets/shortcuts
import ../rules/boat { seconds_per_dab }
import ../rules/shelf
import ../state/commands

pub view HelpButton() {
  var is_open = false

  <button class="ghost" aria-label="How it works" on.click={@is_open = true}>
    <Icon name={icons.lightbulb}/><span class="wide-only">"How it works"</span>
  </button>
  if @is_open { <Help on.close={@is_open = false}/> }
}

view Help(on.close) {
  <dialog.Dialog class="help" aria-label="How it works" on.close={on.close()}>
    <h2 tabindex="-1" autofocus>"Why does a soap boat go?"</h2>
    <div class="figures">
      <TugOfWar bow={46.0} stern={46.0} soap_width={0.0}>
        <strong>"Clean water "</strong>"pulls on every edge alike, so nothing moves."
      </TugOfWar>
      <TugOfWar bow={46.0} stern={18.0} soap_width={80.0}>
        <strong>"Soap at the stern "</strong>"weakens the pull behind. The bow wins!"
      </TugOfWar>
      <TugOfWar bow={18.0} stern={18.0} soap_width={180.0}>
        <strong>"Used water "</strong>"is weak all round. It's a tie again, and the boat stalls."
      </TugOfWar>
    </div>
    <h2>"How to play"</h2>
    <ol>
      <li>
        <strong>"Cut "</strong>"each hull. All of it has to fit inside the ring of its own color."
      </li>
      <li>
        <strong>"Dab "</strong>
        "its notches, and slide them to steer. Each notch uses up a dab in {seconds_per_dab} seconds. "
        "The dotted line shows where the boat would go alone."
      </li>
      <li>
        <strong>"Launch "</strong>
        "in an order that leaves clean water for the boats behind. "
        "Until its turn, a boat hangs above the water from a balloon, and others can sail beneath it."
      </li>
    </ol>
    <p>
      <strong>"Copy to "</strong>
      "turns another boat into a twin of the one on the mat: hull, notches, soap and all. "
      "There has to be enough soap for both."
    </p>
    <OwnTrays/>
    <p>
      <strong>"Try it for real. "</strong>
      "Cut a boat from a milk carton, float it in a tray, and touch its notch with dish soap. "
      "Change the water before you try again!"
    </p>
    <details class="wide-only">
      <summary>"Keys"</summary><shortcuts.Sheet commands={commands.all}/>
      <p>
        "On the mat, the arrows move the scissors, which cut while Shift is held. "
        "With Shift, a notch's buttons move it by half a degree. "
        "On a tray that's being laid out, the arrows move the picked piece by 5 mm, or 1 mm with Shift."
      </p>
    </details>
    <button class="primary" on.click={on.close()}>"Let's sail"</button>
  </dialog.Dialog>
}

view OwnTrays() {
  <h2>"Set a puzzle of your own"</h2>
  <ol>
    <li>
      <strong>"My trays "</strong>
      "holds up to {shelf.most_trays}. A new one starts as a copy of whatever is open."
    </li>
    <li>
      <strong>"Lay out "</strong>
      "lets you drag the harbors, ducks, spills and berths, where the boats start. "
      "Drag the white knob to turn or resize a piece, or type its numbers. "
      "They count from the top left, and a heading goes clockwise from east. "
      "Everything has to fit in the tray, ducks keep out of harbors, and berths need room. "
      "A piece turns red where it can't go."
    </li>
    <li>
      <strong>"The allowance "</strong>
      "is how many dabs the fleet gets. Changing it or the layout clears the tray's stars, "
      "and Undo brings them back."
    </li>
    <li>
      <strong>"Try every order "</strong>
      "races your boats all six ways, and lists who docks. It earns no stars."
    </li>
    <li>
      <strong>"Copy link "</strong>
      "lets you send the tray to someone. They get the puzzle, but not your boats or your stars."
    </li>
  </ol>
}

// `bow` and `stern` are the lengths of the arrows that show the pull at each end.
view TugOfWar(bow: F64, stern: F64, soap_width: F64, children: view()) {
  <figure>
    <svg viewBox="0 0 180 90" aria-hidden="true">
      <rect width="180" height="90" fill="#127091"/>
      <rect width={soap_width} height="90" fill="#6fb2c4"/>
      <path class="hull" d="M66 26 Q100 26 118 45 Q100 64 66 64 V49 H75 V41 H66 Z"/>
      <path class="arrow" d="M124 45 h{bow} m-8 -7 l8 7 l-8 7"/>
      <path class="arrow" d="M59 45 h{-stern} m8 -7 l-8 7 l8 7"/>
    </svg>
    <figcaption>children()</figcaption>
  </figure>
}
