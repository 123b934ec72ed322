import ./board { Board }
import ./controls { Edits, Things, Tries }
import ./speech { Speech }

view Page() {
  <main class="game dark">
    <header><h1>"The Dragon’s Sliding Hoard"</h1></header>
    <Board/>
    <Speech/>
    <div class="controls">
      <Things/>
      <Tries/>
      <Edits/>
    </div>
  </main>
}
