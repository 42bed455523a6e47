import ./basket { Basket, Edits }
import ./board { Board }
import ./dock { Dock }
import ./game
import ./report { Findings, Goals, Verdict }
import ./years

view Page() {
  <main class="dark">
    <header><h1>"The Coral Frame"</h1></header>
    <div class="stage">
      <div class="water"><Board/></div>
      <Dock/>
    </div>
    <aside class="slate">
      <hgroup>
        <h2>{game.level.name}</h2>
        if game.stars is none { <p>{game.level.advice}</p> }
      </hgroup>
      <div role="status">
        if game.stars is some(stars) and years.survey is some(survey) {
          <Verdict stars={stars} survey={survey}/>
        }
      </div>
      if years.survey is some(survey) { <Findings survey={survey}/> } else { <Basket/> }
      <Goals/>
      <Edits/>
    </aside>
  </main>
}
