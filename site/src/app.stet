import ./board { Board }
import ./controls { Controls }
import ./header { Header }
import ./speech { Speech }

view Page() {
  <main class="game dark">
    <Header/>
    <Board/>
    <Speech/>
    <Controls/>
  </main>
}
