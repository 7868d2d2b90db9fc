// What's above one of the players' own trays.
import ../state/workshop
import ./race_log { Stars }

pub view OwnBriefing() {
  <div class="briefing own">
    <div class="title">
      <h2>{workshop.title}</h2>
      <Stars count={workshop.best?.docked else 0}/>
    </div>
  </div>
}
