// The controls under the tray before a race.
import icons { Icon }
import extra/sortable { Sortable }
import ../rules/crew { Crew }
import ../rules/race { seconds_between_launches }
import ../state/exits
import ../state/planning
import ./dish { SoapDish }

pub view Slipway() {
  <section class="order">
    <h3 class="caption">
      "Launch order "
      <span class="hint">"Drag to change. They go {seconds_between_launches} s apart."</span>
    </h3>
    <Sortable
      items={planning.plan.launch_order}
      id={boat => Int(boat)}
      name={boat => Text(boat.title)}
      label="Launch order"
      flow={:across}
      on.move={planning.change(it => it.launch_at(Crew.all[value.id], value.to.index))}
    >
      view row(boat) {
        <span class="entrant boat-{boat.name}"><span class="pennant"></span>{boat.title}</span>
      }
    </Sortable>
  </section>
  <SoapDish/>
  <button
    id="launch"
    class="go"
    on.mousedown={exits.keep_focus_in_field(event)}
    on.click={exits.launch()}
  >
    <Icon name={icons.sailboat}/>"Launch!"
  </button>
}
