// How to play, and what the clues in a sketch mean.
import icons { Icon }
import widgets/dialog
import widgets/shortcuts
import ./keys
import ./picture { Picture }
import ./rules/sketch { Clue }
import ./rules/slide { Thing, slide }

const example: List<Thing> = [:empty, :gem, :empty, :coin, :cup]

pub view Legend() {
  <ul class="legend" aria-label="The marks in a sketch">
    <li>
      <Picture subject={:clue(:smudged)}/><span><b>"Smudge"</b>" Some treasure, but which?"</span>
    </li>
    <li>
      <Picture subject={:clue(:burnt)}/><span><b>"Burn"</b>" Treasure, or maybe not"</span>
    </li>
    <li>
      <Picture subject={:clue(:clear(:empty))}/><span><b>"Dot"</b>" Nothing after the slide"</span>
    </li>
  </ul>
}

pub view HelpButton() {
  var is_open = false

  <button class="ghost icon" aria-label="How to play" on.click={@is_open = true}>
    <Icon name={icons.circle_question_mark}/>
  </button>
  if @is_open {
    <dialog.Dialog class="help" aria-label="How to play" on.close={@is_open = false}>
      <h2 tabindex="-1" autofocus>"How to play"</h2>
      <Rules/>
      <Keys/>
      <button class="primary" on.click={@is_open = false}>"Back to the hoard"</button>
    </dialog.Dialog>
  }
}

view Rules() {
  <p>
    "The dragon sketched her hoard after it slid left, and after it slid toward the door. "
    "Both slides began from the same layout, and she wants that layout back."
  </p>
  <Example/>
  <p>
    "Choose a treasure and press a square, or drag over several. Press again to take it back. "
    "Putting Empty on a square, which a right click does too, is only to help you think."
  </p>
  <p>
    <b>"Tilt"</b>" the floor to hold your layout against a sketch. A "<b>"hint"</b>
    " chalks what each column could leave in one row, so that you can fit the row’s sequence to it. "
    "Every hoard has just one answer, and you never need to guess."
  </p>
  <p>
    <b>"Press a row of the left sketch"</b>" for just her chalk, on the row that you choose. "
    "That counts as a hint. If a wrong square would spoil the chalk, she points out a mistake instead."
  </p>
  <p>
    "Switch on the "<b>"pencil"</b>" to note what a square could hold. A press or a drag then adds "
    "the chosen thing to an undecided square’s marks, or rubs it out. Marks decide nothing, but a "
    "hint will tell you if they leave out what lay there. "<b>"Keep chalk"</b>
    " turns her chalk into marks, and where you have some, keeps only those that are chalked."
  </p>
}

view Example() {
  <figure>
    <div
      class="example"
      role="img"
      aria-label="Empty, gem, empty, coin, cup slides into gem, coin, cup"
    >
      <div class="as-it-lay">
        for i, thing in example key i { <Picture subject={:thing(thing)}/> }
      </div>
      <Icon name={icons.arrow_right}/>
      <div class="as-sketched">
        for i, thing in slide(example) key i { <Picture subject={:clue(Clue.clear(thing))}/> }
      </div>
    </div>
    <figcaption>"A slide closes the gaps in a line, but keeps its treasures in order."</figcaption>
  </figure>
}

view Keys() {
  <details>
    <summary>"Keys"</summary>
    <p>
      "On the floor, the arrows move, and Space puts down or pencils. Delete takes back, or rubs out an undecided square’s marks. "
      "C asks for her chalk on that square’s row."
    </p>
    <shortcuts.Sheet commands={keys.commands}/>
  </details>
}
