import icons { Icon }
import widgets/shortcuts
import widgets/tabs
import widgets/tooltips
import ./rules/levels { Level, briefing }
import ./state/commands
import ./state/playback
import ./state/workshop
import ./views/bench { Bench }
import ./views/help { Help }
import ./views/level_tabs { LevelTabs }
import ./views/race_log { RaceLog }
import ./views/replay { ReplayControls }
import ./views/slipway { Slipway }
import ./views/stirring { StirringChoice }
import ./views/tray { Tray }

view Page() {
  var is_help_open = false

  <div class="regatta light" on.keydown={commands.press(event)}>
    <header>
      <h1><img src="/icon.svg" alt=""/>"Soap Boat Regatta"</h1>
      <button class="ghost" aria-label="How it works" on.click={@is_help_open = true}>
        <Icon name={icons.lightbulb}/><span class="wide-only">"How it works"</span>
      </button>
      <LevelTabs/>
    </header>
    <main>
      <tabs.Panel id="levels" class="table-top">
        <div class="briefing">
          <h2>{workshop.level.title}</h2>
          <p>{briefing(workshop.level)}</p>
          if workshop.level == :sink { <StirringChoice/> }
        </div>
        <div class="stage"><Tray/></div>
        if playback.showing is some(shown) {
          <div class="controls"><ReplayControls shown={shown.race}/></div>
          <RaceLog shown={shown.race}/>
        } else {
          <Bench/>
          <div class="controls"><Slipway/></div>
        }
      </tabs.Panel>
    </main>
    if @is_help_open {
      <Help on.close={@is_help_open = false}>
        <details class="wide-only">
          <summary>"Keys"</summary><shortcuts.Sheet commands={commands.all}/>
        </details>
      </Help>
    }
    <tooltips.Tooltips/>
  </div>
}
