// The workbench, where one boat at a time is worked on.
import icons { Icon }
import widgets/tabs
import ../rules/crew { Crew }
import ../state/planning
import ../state/trials
import ../state/workshop
import ../words
import ./copy_to { CopyTo }
import ./cutting_mat { CuttingMat }
import ./notches { Notches }
import ./scissors { Scissors }

pub view Bench() {
  <section class="side-card" aria-label="Workbench">
    <tabs.Tabs
      id="boats"
      class="boats"
      aria-label="Boats"
      items={Crew.all}
      selected={workshop.selected}
      on.select={workshop.select(value)}
    >
      view label(boat) {
        <span class="pennant boat-{boat.name}"></span>
        {boat.title}
      }
    </tabs.Tabs>
    <tabs.Panel id="boats" class="work">
      <CuttingMat/>
      <Forecast boat={workshop.selected}/>
      <Tools/>
      match workshop.tool {
        :soap => <Notches/>
        :scissors => <Scissors/>
      }
      <CopyTo key={workshop.selected}/>
    </tabs.Panel>
  </section>
}

pub view Forecast(boat: Crew) {
  live trial = trials.of(boat)
  live would_dock = @trial?.docked_at is not none

  <p class="forecast" class.good={@would_dock} role="status">
    <Icon name={if @would_dock { icons.circle_check } else { icons.circle_dashed }}/>
    if @trial is some(trial) { {words.forecast(trial)} } else { "Testing the water…" }
  </p>
}

view Tools() {
  <div class="tools">
    <div class="segmented" role="group" aria-label="Tool">
      <button aria-pressed={workshop.tool == :soap} on.click={workshop.pick_up(:soap)}>
        <Icon name={icons.droplet}/>"Soap"
      </button>
      <button aria-pressed={workshop.tool == :scissors} on.click={workshop.pick_up(:scissors)}>
        <Icon name={icons.scissors}/>"Scissors"
      </button>
    </div>
    <UndoButtons/>
  </div>
}

pub view UndoButtons() {
  <button
    class="ghost icon"
    aria-label="Undo"
    data-tip="Undo"
    disabled={not planning.can_undo}
    on.click={planning.go_back()}
  >
    <Icon name={icons.undo_2}/>
  </button>
  <button
    class="ghost icon"
    aria-label="Redo"
    data-tip="Redo"
    disabled={not planning.can_redo}
    on.click={planning.go_forward()}
  >
    <Icon name={icons.redo_2}/>
  </button>
}
