// The workbench, where one boat at a time is worked on.
import icons { Icon }
import widgets/tabs
import ../rules/crew { Crew }
import ../state/workshop
import ./copy_to { CopyTo }
import ./cutting_mat { CuttingMat }
import ./forecast { Forecast }
import ./notches { Notches }
import ./scissors { Scissors }
import ./undo_buttons { UndoButtons }

pub view Bench() {
  <section class="side-card" aria-label="Workbench">
    <tabs.Tabs
      id="boats"
      class="boats"
      aria-label="Boats"
      items={Crew.all}
      selected={workshop.selected}
      on.select={workshop.select(value)}
    >
      view label(boat) {
        <span class="pennant boat-{boat.name}"></span>
        {boat.title}
      }
    </tabs.Tabs>
    <tabs.Panel id="boats" class="work">
      <CuttingMat/>
      <Forecast boat={workshop.selected}/>
      <Tools/>
      match workshop.tool {
        :soap => <Notches/>
        :scissors => <Scissors/>
      }
      <CopyTo key={workshop.selected}/>
    </tabs.Panel>
  </section>
}

view Tools() {
  <div class="tools">
    <div class="segmented" role="group" aria-label="Tool">
      <button aria-pressed={workshop.tool == :soap} on.click={workshop.pick_up(:soap)}>
        <Icon name={icons.droplet}/>"Soap"
      </button>
      <button aria-pressed={workshop.tool == :scissors} on.click={workshop.pick_up(:scissors)}>
        <Icon name={icons.scissors}/>"Scissors"
      </button>
    </div>
    <UndoButtons/>
  </div>
}
