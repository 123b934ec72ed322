import ./board { Board }
import ./controls { Controls }
import ./game
import ./header { Header }
import ./help { Legend }
import ./keys
import ./sound
import ./speech { Speech }

// The saved game only changes by a move, so the claims of Progress.play cover every handler and
// task.
claim never uses Storage.set except [game.play, sound.toggle]

view Page() {
  <main class="game dark" on.keydown={keys.press(event)}>
    <Header/>
    <Board/>
    <Speech/>
    <Legend/>
    <Controls/>
  </main>
}
