import ./board { Board }
import ./controls { Edits, Things }
import ./game

view Page() {
  <main class="game dark">
    <header><h1>"The Dragon’s Sliding Hoard"</h1></header>
    <Board/>
    <p class="speech" role="status">
      if game.is_restored { "Every piece where it lay!" } else { "Put everything back exactly." }
    </p>
    <div class="controls">
      <Things/>
      <Edits/>
    </div>
  </main>
}
