// Which level or tray is open.
import ../rules/course { Stirring }
import ../rules/levels { Level }
import ../rules/plan { Plan }
import ../rules/venue { VenueId }
import ./notice
import ./planning
import ./saves
import ./workshop

// This isn't saved, so every venue opens in fresh water.
pub var stirring = Stirring.fresh

pub live current = planning.plan.venue
pub live level: Level? = if @current is :level(it) { it } else { none }
pub live tray_id: Int? = if @current is :own(id, _) { id } else { none }
pub live best = saves.best(@current)

pub live title: Text = match @current {
  :level(it) => it.title
  :own(id, _) => saves.my_trays.trays.get(id)?.name else ""
}

pub fn stir(chosen: Stirring) { @stirring = chosen }

pub fn open(id: VenueId) {
  planning.finish_gesture()
  start_on(saves.plan_for(id) else return)
  saves.note_opened(id)
}

fn start_on(take opened: Plan) {
  planning.start_on(opened)
  workshop.reset()
  notice.dismiss()
  @stirring = :fresh
}

pub fn delete_tray(id: Int) {
  saves.delete_tray(id)
  if @tray_id == id { start_on(saves.first_level_plan()) }
}

// The saves call this whenever they hear that another tab has changed them.
pub fn follow_other_tab() {
  if saves.plan_for(@current.id()) is some(theirs) { return planning.follow(theirs) }
  start_on(saves.first_level_plan())
  notice.show("That tray was deleted in another tab.")
}
