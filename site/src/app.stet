import widgets/tabs
import widgets/toasts
import ./basket { Basket, Edits }
import ./board { Board }
import ./dock { Dock }
import ./game
import ./help { Help, press_key }
import ./levels { levels }
import ./progress
import ./report { Findings, Goals, Outcome, StarRow, YourBest }
import ./sea { Sea }
import ./years

view Page() {
  <main class="dark" on.keydown={press_key(event)}>
    <Sea/>
    <header>
      <h1>"The Coral Frame"</h1>
      <Help/>
      <LevelTabs/>
    </header>
    <tabs.Panel id="levels" class="stage">
      <div class="water"><Board/></div>
      <Dock/>
    </tabs.Panel>
    <Slate/>
    <toasts.ToastList/>
  </main>
}

view LevelTabs() {
  <tabs.Tabs
    id="levels"
    aria-label="Frames"
    items={List.filled_by(levels.size, i => i)}
    selected={game.level_index else -1}
    on.select={game.open_level(levels[value])}
  >
    view label(index) {
      "{index + 1}"
      <span class="sr-only">" {levels[index].name}"</span>
      <StarRow earned={progress.most_stars(levels[index])}/>
    }
  </tabs.Tabs>
}

view Slate() {
  <aside class="slate">
    <hgroup>
      <h2>{game.level.name}</h2>
      if game.stars is none { <p>{game.level.advice}</p> }
    </hgroup>
    <div role="status">
      if years.verdict is some(verdict) { <Outcome verdict={verdict}/> }
    </div>
    if years.survey is some(survey) { <Findings survey={survey}/> } else { <Basket/> }
    <Goals/>
    <YourBest/>
    <Edits/>
  </aside>
}
