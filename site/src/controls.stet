// The buttons beside the board.
import icons { Icon }
import ./advice
import ./game
import ./picture { Picture }
import ./rules/caves { Cave }
import ./rules/slide { Thing }
import ./tilt
import ./tool
import ./words { title_of }

pub const things_to_place: List<Thing> = [:coin, :gem, :cup, :empty]

pub view Controls() {
  <div class="controls" tabindex="-1">
    <div class="tools">
      if game.is_restored { <NextHoard/> } else { <Things/> }
      <PencilButton/>
    </div>
    <Tries/>
    <Edits/>
  </div>
}

view NextHoard() {
  <div class="next">
    if not game.is_last_hoard {
      <button class="primary" on.click={game.next_hoard()}>"Next hoard"</button>
    }
    if Cave.all.get(Int(game.cave) + 1) is some(deeper) {
      <button on.click={game.enter(deeper)}>"On to the {deeper.title}"</button>
    }
  </div>
}

view Things() {
  <div class="things" role="group" aria-label="What to put down">
    for thing in things_to_place {
      <button aria-pressed={tool.chosen == thing} on.click={tool.choose(thing)}>
        <Picture subject={:thing(thing)}/>
        {title_of(thing)}
      </button>
    }
  </div>
}

view PencilButton() {
  <button id="pencil" aria-pressed={tool.is_pencil_on} on.click={tool.toggle_pencil()}>
    <Icon name={if tool.is_pencil_on { icons.pencil_line } else { icons.pencil_off }}/>"Pencil"
  </button>
}

view Tries() {
  <div class="tries">
    <button aria-pressed={tilt.toward == some(:left)} on.click={tilt.toggle(:left)}>
      <Icon name={icons.arrow_left_to_line}/>"Tilt left"
    </button>
    <button aria-pressed={tilt.toward == some(:door)} on.click={tilt.toggle(:door)}>
      <Icon name={icons.arrow_up_to_line}/>"Tilt to door"
    </button>
    <HintButton/>
  </div>
}

view HintButton() {
  <button disabled={game.is_restored} on.click={advice.ask()}>
    <Icon name={icons.lightbulb}/>
    match advice.showing.topic {
      :hint(:mistake(_) | :wrong_marks(_)) => "Take it back"
      :hint(:row(_)) => "Show me"
      :nothing | :answer(_) | :asked_chalk(_) => "Hint"
    }
  </button>
}

view Edits() {
  <div class="edits">
    <button class="ghost" disabled={not game.can_undo} on.click={game.undo_step()}>
      <Icon name={icons.undo_2}/>"Undo"
    </button>
    <button class="ghost" disabled={not game.can_redo} on.click={game.redo_step()}>
      <Icon name={icons.redo_2}/>"Redo"
    </button>
    <button class="ghost" disabled={not game.can_clear} on.click={game.clear()}>
      <Icon name={icons.eraser}/>"Clear"
    </button>
    <button class="ghost" disabled={not advice.can_keep_chalk} on.click={advice.keep_chalk()}>
      <Icon name={icons.pin}/>"Keep chalk"
    </button>
  </div>
}
