import ./board { Board }
import ./controls { Controls }
import ./header { Header }
import ./help { Legend }
import ./keys
import ./speech { Speech }

view Page() {
  <main class="game dark" on.keydown={keys.press(event)}>
    <Header/>
    <Board/>
    <Speech/>
    <Legend/>
    <Controls/>
  </main>
}
