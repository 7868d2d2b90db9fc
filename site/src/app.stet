import widgets/tabs
import widgets/tooltips
import ./rules/levels { Level, briefing }
import ./state/playback
import ./state/workshop
import ./views/bench { Bench }
import ./views/level_tabs { LevelTabs }
import ./views/race_log { RaceLog }
import ./views/replay { ReplayControls }
import ./views/slipway { Slipway }
import ./views/tray { Tray }

view Page() {
  <div class="regatta light">
    <header>
      <h1>"Soap Boat Regatta"</h1>
      <LevelTabs/>
    </header>
    <main>
      <tabs.Panel id="levels" class="table-top">
        <div class="briefing">
          <h2>{workshop.level.title}</h2>
          <p>{briefing(workshop.level)}</p>
        </div>
        <div class="stage"><Tray/></div>
        if playback.showing is some(shown) {
          <RaceLog shown={shown.race}/>
          <div class="controls"><ReplayControls shown={shown.race}/></div>
        } else {
          <Bench/>
          <div class="controls"><Slipway/></div>
        }
      </tabs.Panel>
    </main>
    <tooltips.Tooltips/>
  </div>
}
