import widgets/tabs
import ../rules/levels { Level }
import ../state/playback
import ../state/workshop
import ./race_log { Stars }

pub view LevelTabs() {
  <tabs.Tabs
    id="levels"
    class="levels"
    aria-label="Levels"
    items={Level.all}
    selected={workshop.level}
    on.select={playback.leave_for(value)}
  >
    view label(level) {
      <span class="level" data-tip={level.title}>
        <strong>"{Int(level) + 1}"</strong>
        <span class="sr-only">{level.title}</span>
        <Stars count={workshop.best_score(level)?.docked else 0}/>
      </span>
    }
  </tabs.Tabs>
}
