import widgets/tabs
import ../rules/levels { Level }
import ../state/playback
import ../state/saves
import ../state/venues
import ./stars { Stars }

// No level is selected while one of the players' own trays is open.
pub view LevelTabs() {
  <tabs.Tabs
    id="levels"
    class="levels"
    aria-label="Levels"
    items={Level.all.map(level => some(level))}
    selected={venues.level}
    on.select={if value is some(level) { playback.leave_for(:level(level)) }}
  >
    view label(item) {
      level = item else return
      <span class="level" data-tip={level.title}>
        <strong>"{Int(level) + 1}"</strong>
        <span class="sr-only">{level.title}</span>
        <Stars count={saves.best(:level(level))?.docked else 0}/>
      </span>
    }
  </tabs.Tabs>
}
