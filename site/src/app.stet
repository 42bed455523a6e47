import widgets/dialog
import widgets/tabs
import widgets/toasts
import ./basket { Basket, Edits, Hint }
import ./bench { Tools, WorkshopSlate }
import ./board { Board }
import ./dock { Dock }
import ./game
import ./help { Help, press_key }
import ./level { Level }
import ./levels { levels }
import ./mine { FrameButtons, MyFrames }
import ./pin { SteadyPage }
import ./rename { RenameDialog }
import ./report { Findings, Goals, Outcome, StarRow, YourBest }
import ./saved_progress
import ./sea { Sea }
import ./workshop
import ./years

view Page() {
  <SteadyPage class="dark" on.keydown={press_key(event)}>
    <Sea/>
    <header id="top">
      <h1>"The Coral Frame"</h1>
      <Help/>
      <nav aria-label="Your own frames">
        <button aria-current={if game.is_in_workshop { "page" }} on.click={game.open_workshop()}>
          "Make a frame"
        </button>
        <button on.click={mine.open_list()}>"My frames"</button>
      </nav>
      <LevelTabs/>
    </header>
    <tabs.Panel id="levels" class="stage">
      if game.is_in_workshop { <Tools/> }
      <Board/>
      <Dock/>
    </tabs.Panel>
    if game.place is :playing(level, _) { <Slate level={level}/> } else { <WorkshopSlate/> }
    if mine.is_listing { <MyFrames/> }
    if rename.chosen is some(kept) { <RenameDialog kept={kept}/> }
    <dialog.ConfirmDialog/>
    <toasts.ToastList/>
  </SteadyPage>
}

view LevelTabs() {
  <tabs.Tabs
    id="levels"
    aria-label="Frames"
    items={List.filled_by(levels.size, i => i)}
    selected={game.level_index else -1}
    on.select={game.open_level(levels[value])}
  >
    view label(index) {
      "{index + 1}"
      <span class="sr-only">" {levels[index].key}"</span>
      <StarRow earned={saved_progress.most_stars(levels[index].key)}/>
    }
  </tabs.Tabs>
}

view Slate(level: Level) {
  <aside class="slate">
    <hgroup>
      <h2 class="name" dir="auto">{game.level_name}</h2>
      if game.stars is none { <p>{level.advice}</p> }
    </hgroup>
    <div role="status">
      if years.verdict is some(verdict) { <Outcome verdict={verdict}/> }
    </div>
    if years.survey is some(survey) { <Findings survey={survey}/> } else { <Basket/> }
    <Goals level={level}/>
    <YourBest/>
    <Edits><Hint/></Edits>
    <div class="extras">
      <button class="small" on.click={workshop.start_from(level.frame)}>
        "Start from this frame"
      </button>
      if game.made is some(kept) {
        <div class="extras"><FrameButtons key={level.key} kept={kept}/></div>
      }
    </div>
  </aside>
}
