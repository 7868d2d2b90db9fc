import icons { Icon }
import ../state/every_order
import ../words

pub view OrderList() {
  <button aria-busy={every_order.is_racing} on.click={every_order.ask()}>
    <Icon name={icons.list_ordered}/>"Try every order"
  </button>
  <ol aria-label="Who docks in each order" aria-live="polite">
    for i, outcome in every_order.outcomes key i {
      <li class.won={outcome.docked.size == 3}>
        <strong>{outcome.order.map(boat => boat.title).join(", ")}</strong>
        <span>{words.who_docks(outcome.docked)}</span>
      </li>
    }
  </ol>
}
