import ./basket { Basket, Edits, Selection }
import ./board { Board }
import ./game

view Page() {
  <main class="dark">
    <header><h1>"The Coral Frame"</h1></header>
    <div class="stage">
      <div class="water"><Board/></div>
      <div class="dock"><Selection/></div>
    </div>
    <aside class="slate">
      <hgroup>
        <h2>{game.level.name}</h2>
        <p>{game.level.advice}</p>
      </hgroup>
      <Basket/>
      <Edits/>
    </aside>
  </main>
}
