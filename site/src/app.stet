import widgets/toasts
import ./board { Board }
import ./controls { Controls }
import ./header { Header }
import ./help { Legend }
import ./keys
import ./saving
import ./sound
import ./speech { Speech }

// No handler or task can go round these two. What they themselves write is only tested: saving.play
// saves what Progress.play gives, and sound.toggle has a key of its own.
claim never uses Storage.set except [saving.play, sound.toggle]

view Page() {
  <main class="game dark" on.keydown={keys.press(event)}>
    <Header/>
    <Board/>
    <Speech/>
    <Legend/>
    <Controls/>

    // A screen reader may pass over what a plain live region has in it as the page opens.
    <toasts.ToastList role="alert"/>
  </main>
}
