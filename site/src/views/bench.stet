// The workbench, where one boat at a time is worked on.
import icons { Icon }
import widgets/tabs
import ../rules/crew { Crew }
import ../state/workshop
import ../words
import ./cutting_mat { CuttingMat }
import ./notches { Notches }

pub view Bench() {
  live trial = workshop.trial_of(workshop.selected)

  <section class="side-card" aria-label="Workbench">
    <tabs.Tabs
      id="boats"
      class="boats"
      aria-label="Boats"
      items={Crew.all}
      selected={workshop.selected}
      on.select={workshop.select(value)}
    >
      view label(boat) {
        <span class="pennant boat-{boat.name}"></span>
        {boat.title}
      }
    </tabs.Tabs>
    <tabs.Panel id="boats" class="work">
      <CuttingMat/>
      <p class="forecast" class.good={@trial.boat.is_docked} role="status">
        <Icon name={if @trial.boat.is_docked { icons.circle_check } else { icons.circle_dashed }}/>
        {words.forecast(@trial)}
      </p>
      <Notches/>
    </tabs.Panel>
  </section>
}
