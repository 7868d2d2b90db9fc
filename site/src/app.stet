import icons { Icon }
import widgets/dialog
import widgets/tabs
import widgets/tooltips
import ./rules/levels { briefing }
import ./state/commands
import ./state/drafting
import ./state/links { BrowserCopier, Copier }
import ./state/playback
import ./state/sound
import ./state/venues
import ./views/bench { Bench }
import ./views/drafting_card { DraftingCard, DraftingRemark }
import ./views/help { HelpButton }
import ./views/level_tabs { LevelTabs }
import ./views/my_trays { MyTraysButton }
import ./views/notice { Notice }
import ./views/race_log { RaceLog }
import ./views/own_tray { OwnBriefing }
import ./views/replay { ReplayControls }
import ./views/slipway { Slipway }
import ./views/stirring { StirringChoice }
import ./views/tray { Tray }

with Copier = BrowserCopier {}

view Page() {
  <div class="regatta light" on.keydown={commands.press(event)}>
    <header>
      <h1><img src="/icon.svg" alt=""/>"Soap Boat Regatta"</h1>
      <HelpButton/>
      <button
        class="ghost icon"
        aria-label={if sound.is_on { "Mute" } else { "Unmute" }}
        on.click={sound.toggle()}
      >
        <Icon name={if sound.is_on { icons.volume_2 } else { icons.volume_x }}/>
      </button>
      <LevelTabs/>
      <MyTraysButton/>
    </header>
    <main><Notice/><TableTop/></main>
    <dialog.ConfirmDialog/>
    <tooltips.Tooltips/>
  </div>
}

view TableTop() {
  <tabs.Panel id="levels" class="table-top">
    if venues.level is some(level) {
      <div class="briefing">
        <h2>{level.title}</h2>
        <p>{briefing(level)}</p>
        if level == :sink { <StirringChoice/> }
      </div>
    } else {
      <OwnBriefing/>
    }
    <div class="stage">
      <Tray/>
      if drafting.is_on { <DraftingRemark/> }
    </div>
    if playback.showing is some(shown) {
      <div class="controls"><ReplayControls shown={shown.race}/></div>
      <RaceLog shown={shown.race}/>
    } else {
      if drafting.is_on { <DraftingCard/> } else { <Bench/> }
      <div class="controls"><Slipway/></div>
    }
  </tabs.Panel>
}
