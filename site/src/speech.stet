// What the dragon says.
import ./game
import ./rules/trial { Trial }
import ./tilt
import ./words { line_names }

fn remark() -> Text {
  if tilt.result is some(trial) and not game.is_restored { return about_trial(trial) }
  if game.is_restored { "Every piece where it lay!" } else { "Put everything back exactly." }
}

fn about_trial(trial: Trial) -> Text {
  wrong = trial.wrong_lines()
  if not wrong.is_empty() {
    verb = if wrong.size == 1 { "doesn’t" } else { "don’t" }
    return "Hmph. {line_names(trial.wall, wrong)} {verb} match my sketch. Touch the floor to level it."
  }

  match trial.wall {
    :left =>
      "Every row slides just as I drew it. But are the gaps in the right places? Try the door."
    :door =>
      "Every column slides just as I drew it. But are the gaps in the right places? Try the left."
  }
}

pub view Speech() {
  <section class="speech" aria-label="The dragon says">
    <p role="status">{remark()}</p>
  </section>
}
