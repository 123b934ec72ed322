// Asking the dragon for help. She first shows where to look, and only then gives the answer.
import ./game
import ./rules/caves { Cave }
import ./rules/chalk { chalk_for }
import ./rules/given { Advice, Asked }
import ./rules/hints { Hint, hint_for }
import ./rules/notes { has_undecided }
import ./saving
import ./tilt

var advice = Map<Cave, Advice>()
var asked = Map<Cave, Asked>()

live current = if @advice.get(game.cave) is some(given) and given.applies_to(saving.progress) {
  some(given)
} else {
  none
}

pub live asked_chalk = if @asked.get(game.cave) is some(given) and is_still_chalked(given) {
  some(given.chalk)
} else {
  none
}

pub live framed_hint = if @current is some(given) and not given.is_carried_out {
  some(given.hint)
} else {
  none
}

// A mistake stays framed while she chalks a row, but her remark and the Hint button leave it be.
pub live open_hint = if @asked_chalk is none { @framed_hint } else { none }

live is_mistake_framed = @framed_hint is some(:mistake(_) | :wrong_marks(_))

pub live carried_out = if @current is some(given) and given.is_carried_out {
  some(given.hint)
} else {
  none
}

// The chalk of a row's hint, or that was asked for, for as long as it covers that row's marks.
pub live chalk = if @open_hint is some(:row(matched))
    and not game.pencilled_rows.has((game.cave, matched.chalk.row)) {
  some(matched.chalk)
} else {
  @asked_chalk
}

// Chalk only shows on a level floor, and on undecided squares.
pub live can_keep_chalk = @chalk is some(chalk)
  and tilt.toward is none
  and tilt.lean.has_reached(none)
  and has_undecided(game.notes, chalk.row)

fn is_still_chalked(given: Asked) -> Bool {
  given.applies_to(saving.progress)
    and not game.pencilled_rows.has((given.stage.cave, given.chalk.row))
}

// Otherwise an undo would bring back advice that the player had moved on from.
task forget_stale_advice {
  run while @advice.any((_, given) => not given.applies_to(saving.progress))

  @advice.retain((_, given) => given.applies_to(saving.progress))
}

task forget_stale_chalk {
  run while @asked.any((_, given) => not is_still_chalked(given))

  @asked.retain((_, given) => is_still_chalked(given))
}

// Her hint and her chalk in one cave, at some moment.
pub type Help { cave: Cave, hints_taken: Int, advice: Advice?, asked: Asked? }

pub fn help() -> Help {
  Help {
    cave: game.cave,
    hints_taken: game.hints_taken,
    advice: @advice.get(game.cave),
    asked: @asked.get(game.cave),
  }
}

// What a press ended comes back when a pinch takes that press back, unless she has said more since.
pub fn bring_back(help: Help) {
  if saving.progress.attempt(help.cave).hints != help.hints_taken { return }
  if help.advice is some(given) { @advice[help.cave] = given }
  if help.asked is some(given) { @asked[help.cave] = given }
}

pub fn ask() {
  if game.is_restored { return }
  tilt.level()
  if @open_hint is some(hint) { carry_out(hint) } else { give_hint() }
}

fn give_hint() {
  // She goes back to a mistake that's still framed, which has been counted already.
  if @is_mistake_framed {
    _ = @asked.swap_remove(game.cave)
    return
  }

  hint = hint_for(game.puzzle, game.work) else panic("an unfinished hoard always has a hint")
  if game.count_hint() {
    @advice[game.cave] = Advice { hint, stage: game.stage, work: game.work }
    _ = @asked.swap_remove(game.cave)
  }
}

pub fn can_chalk(row: Size) -> Bool { not game.is_restored and has_undecided(game.notes, row) }

pub fn ask_for_chalk(row: Size) {
  // All that it saves is the count of hints, so it changes no square or mark, and makes no step.
  claim never uses Storage.set except [game.count_hint]

  if not can_chalk(row) { return }
  tilt.level()
  if @chalk?.row == row { return }

  // There's no chalk only if a wrong square has spoiled it, and then her hint is a mistake.
  chalked = chalk_for(game.puzzle, game.notes, row) else return give_hint()
  if not game.count_hint() { return }
  @asked[game.cave] = Asked { chalk: chalked, stage: game.stage, notes: game.notes }
  if not @is_mistake_framed { _ = @advice.swap_remove(game.cave) }
}

pub fn keep_chalk() {
  if @can_keep_chalk and @chalk is some(chalk) { game.keep_chalk(chalk) }
}

fn carry_out(hint: Hint) {
  // A tab that was behind may be showing another cave once it has played.
  stage = copy game.stage
  var work = copy game.work
  hint.carry_out(edit work)

  // A tab that had only missed some marks still has its row's hint once it has caught up.
  if not game.step_to(work) { return }
  @advice[stage.cave] = Advice { hint, stage, work, is_carried_out: true }
}
