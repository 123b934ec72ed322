// Two tabs take random turns at one game, and after each turn both have to show what a plain model
// does. That covers the page's own state, which lies between the controls and the proved rules.
import random
import test_tabs { BrowserTab, wait }
import ./playing { enter_cave, floor, heard_chalk, marks, open_still_tab, speech, square_at, tally }
import ./rules/caves { Cave }
import ./rules/notation { hoard_text, line_of }
import ./rules/sketch { slides_into }

with test_tabs

// A floor is a letter for each square, in reading order, and the letters of its marks.
data Square { letter: u8 = '_', marks: List<u8> = [] }

type Squares = List<Square>

data Steps { to_undo: List<Squares> = [], to_redo: List<Squares> = [] }

// Chalk that a tab has asked for, as the letters on each square of its row.
data Asked { row: Size, chalk: List<List<u8>>, given_for: Squares }

// Each tab has its own steps and chalk in each cave.
data CaveModel {
  cave: Cave,
  number: Int = 1,
  squares: Squares,
  steps: List<Steps> = [Steps {}, Steps {}],
  asked: List<Asked?> = [none, none],
}

data Model { caves: List<CaveModel>, shown: Size = 0 }

fn blank(cave: Cave) -> Squares { List.filled(cave.size * cave.size, Square {}) }

fn CaveModel.hoard(self) -> List<u8> {
  hoard_text(@cave.puzzle(@number)).bytes.filter(letter => letter != ' ')
}

fn CaveModel.is_restored(self) -> Bool {
  @squares.map(square => if square.letter == '_' { u8('.') } else { square.letter }) == @hoard()
}

fn CaveModel.shown_marks(self) -> Text {
  var shown = List<Text>()
  for at, square in @squares {
    if square.letter != '_' or square.marks.is_empty() or @is_restored() { continue }
    shown.push("{Char('A' + u8(at % @cave.size))}{at / @cave.size + 1}:{square.marks.utf8_lossy()}")
  }

  shown.join(" ")
}

fn CaveModel.is_full(self, row: Size) -> Bool {
  @squares[row * @cave.size..(row + 1) * @cave.size].all(square => square.letter != '_')
}

// Tries every way of laying out the column.
fn CaveModel.could_leave(self, row: Size, column: Size) -> List<u8> {
  var layouts: List<Text> = [""]
  for depth in 0..@cave.size {
    letter = @squares[depth * @cave.size + column].letter
    letters = ".ogu".bytes.filter(other => letter == '_' or other == letter)
    layouts = layouts.flat_map(above => letters.map(next => "{above}{Char(next)}"))
  }

  sketched = @cave.puzzle(@number).sketches.line(:door, column)
  layouts.retain(layout => slides_into(line_of(layout), sketched))
  ".ogu".bytes.filter(letter => layouts.any(layout => layout[row] == letter))
}

fn Asked.stays_on(self, here: CaveModel) -> Bool {
  for at, square in here.squares {
    was = @given_for[at].letter
    if square.letter != was and (was != '_' or at / here.cave.size != @row) { return false }
  }

  not here.is_restored() and not here.is_full(@row)
}

fn Asked.in_words(self, here: CaveModel) -> Text {
  var phrases = List<Text>()
  for column, letters in @chalk {
    if here.squares[@row * here.cave.size + column].letter != '_' { continue }
    names = line_of(letters.utf8_lossy()).map(thing => thing.name)
    phrases.push("{Char('A' + u8(column))}{@row + 1}: {names.join(" or ")}.")
  }

  phrases.join(" ")
}

fn Model.here(self) -> CaveModel { @caves[@shown] }

fn Model.write(edit self, player: Size, squares: Squares) {
  @caves[@shown].squares = squares
  @caves[@shown].steps[1 - player] = Steps {}
  here = @here()
  for edit asked in @caves[@shown].asked {
    if asked is some(given) and not given.stays_on(here) { asked = none }
  }
}

// A press, a drag or Delete that changes the marks in a row ends the chalk that was asked for
// there.
fn Model.step_by_hand(edit self, player: Size, squares: Squares) {
  here = @here()
  for at, square in squares {
    if square.marks != here.squares[at].marks and here.asked[player]?.row == at / here.cave.size {
      @caves[@shown].asked[player] = none
    }
  }

  @step_to(player, squares)
}

fn Model.ask(edit self, player: Size, tab: BrowserTab, row: Size) {
  (here, size) = (@here(), @here().cave.size)
  is_hinted = speech(tab).starts_with("Row {row + 1} reads") and heard_chalk(tab) != ""
  tab.press_in(@target(row * size), "c")
  if here.is_restored() or here.is_full(row) or is_hinted or here.asked[player]?.row == row {
    return
  }

  chalk = List.filled_by(size, column => here.could_leave(row, column))
  @caves[@shown].asked[player] = Asked { row, chalk, given_for: here.squares }
  for column, letters in chalk {
    at = row * size + column
    if here.squares[at].letter == '_' and not letters.has(here.hoard()[at]) {
      @caves[@shown].asked[player] = none
      expect tab.is_visible("Take it back")
    }
  }
}

fn Model.step_to(edit self, player: Size, squares: Squares) {
  here = @here()
  if here.is_restored() or squares == here.squares { return }
  @caves[@shown].steps[player].to_undo.push(here.squares)
  @caves[@shown].steps[player].to_redo.clear()
  @write(player, squares)
}

fn Model.press(edit self, player: Size, tab: BrowserTab, at: Size, letter: u8) {
  choose(tab, letter)
  tab.click(@target(at))
  var squares = @here().squares
  squares[at].letter = if squares[at].letter == letter { '_' } else { letter }
  @step_to(player, squares)
}

fn choose(tab: BrowserTab, letter: u8) {
  tab.press("{("ogu.".bytes.find(letter) else panic("it's a thing's letter")) + 1}")
}

fn Model.target(self, at: Size) -> Text {
  square_at(at / @here().cave.size, at % @here().cave.size)
}

// Drags the pencil from a square to the end of its row.
fn Model.pencil(edit self, player: Size, tab: BrowserTab, from: Size, letter: u8) {
  size = @here().cave.size
  to = from / size * size + size - 1
  choose(tab, letter)
  tab.press("p")
  if from == to { tab.click(@target(from)) } else { tab.drag(@target(from), @target(to)) }
  tab.press("p")
  var squares = @here().squares
  if squares[from].letter != '_' { return }
  is_added = not squares[from].marks.has(letter)
  for at in from..=to {
    if squares[at].letter != '_' { continue }
    squares[at].marks = "ogu.".bytes.filter(mark => if mark == letter {
      is_added
    } else {
      squares[at].marks.has(mark)
    })
  }

  @step_by_hand(player, squares)
}

// The model takes the chalk from what a screen reader is told, as in "A1: empty or coin. ".
fn Model.keep_chalk(edit self, player: Size, tab: BrowserTab) {
  var squares = @here().squares
  for offer in heard_chalk(tab).split_text(". ") {
    at = Int(offer[1] - '1') * @here().cave.size + Int(offer[0] - 'A')
    if squares[at].letter != '_' { continue }
    chalked = [("coin", u8('o')), ("gem", 'g'), ("cup", 'u'), ("empty", '.')]
      .filter(((name, _)) => offer.contains(name))
      .map(((_, letter)) => letter)
    had = copy squares[at].marks
    squares[at].marks = if had.is_empty() { chalked } else { had.filter(mark => chalked.has(mark)) }
  }

  tab.press("k")
  @caves[@shown].asked[player] = none
  @step_to(player, squares)
}

type Turn =
  | press
  | pencil
  | delete
  | solve
  | undo
  | redo
  | clear
  | tilt
  | hint
  | ask
  | go_on
  | change_cave
  | reload

const turns: List<Turn> = [
  :press, :press, :press, :press, :undo, :undo, :undo, :redo, :redo, :clear, :tilt, :solve, :go_on,
  :change_cave, :change_cave, :change_cave, :hint, :reload, :pencil, :pencil, :pencil, :delete,
  :delete, :hint, :ask, :ask, :ask, :ask,
]

fn Model.take_turn(edit self, turn: Turn, player: Size, tab: BrowserTab, edit rng: random.Rng) {
  here = @here()
  match turn {
    :press => @press(player, tab, rng.below(here.squares.size), "ogu."[rng.below(4)])
    :pencil => @pencil(player, tab, rng.below(here.squares.size), "ogu."[rng.below(4)])
    :delete => {
      at = rng.below(here.squares.size)
      tab.press_in(@target(at), "delete")
      var squares = copy here.squares
      if squares[at].letter == '_' { squares[at].marks = [] } else { squares[at].letter = '_' }
      @step_by_hand(player, squares)
    }
    :solve => for at, letter in here.hoard() {
      if here.squares[at].letter != letter and (here.squares[at].letter != '_' or letter != '.') {
        @press(player, tab, at, letter)
      }
    }
    :undo => {
      tab.press("ctrl+z")
      if here.is_restored() { return }
      earlier = @caves[@shown].steps[player].to_undo.pop() else return
      @caves[@shown].steps[player].to_redo.push(here.squares)
      @write(player, earlier)
    }
    :redo => {
      tab.press("ctrl+shift+z")
      if here.is_restored() { return }
      later = @caves[@shown].steps[player].to_redo.pop() else return
      @caves[@shown].steps[player].to_undo.push(here.squares)
      @write(player, later)
    }
    :clear => {
      if tab.is_enabled("Clear") { tab.click("Clear") }
      @step_to(player, blank(here.cave))
    }
    :tilt => {
      key = if rng.chance(0.5) { "l" } else { "d" }
      tab.press(key)
      wait(100ms)
      tab.press(key)
    }
    :hint => {
      if tab.is_visible("Hint") { tab.press("h") }
      @caves[@shown].asked[player] = none
      if tab.is_enabled("Keep chalk") and rng.chance(0.7) { @keep_chalk(player, tab) }
    }
    :ask => {
      @ask(player, tab, rng.below(here.cave.size))
      if tab.is_enabled("Keep chalk") and rng.chance(0.25) { @keep_chalk(player, tab) }
    }
    :go_on => {
      if tab.is_visible("Next hoard") { tab.click("Next hoard") }
      if not here.is_restored() { return }
      @caves[@shown] = CaveModel {
        cave: here.cave,
        number: here.number + 1,
        squares: blank(here.cave),
      }
    }
    :change_cave => {
      @shown = 1 - @shown
      enter_cave(tab, @here().cave.title)
    }
    :reload => {
      tab.reload()
      for edit cave in @caves {
        cave.steps[player] = Steps {}
        cave.asked[player] = none
      }
    }
  }
}

fn Model.expect_shown(self, player: Size, tab: BrowserTab) {
  here = @here()
  restored = @caves.sum(cave => cave.number - if cave.is_restored() { 0 } else { 1 })
  expect floor(tab).replace(" ", "") == here.squares.map(square => square.letter).utf8_lossy()
  expect marks(tab) == here.shown_marks()
  if here.asked[player] is some(asked) {
    expect speech(tab) == "I’ve chalked what each column could leave in row {asked.row + 1}."
    expect heard_chalk(tab) == asked.in_words(here) and tab.is_visible("Hint")
  } else {
    expect not speech(tab).starts_with("I’ve chalked")
  }

  expect tab.is_enabled("Clear") == not (here.is_restored() or here.squares == blank(here.cave))
  expect tally(tab) == [
    "{here.cave.title} hoard no. {here.number}",
    "{restored.with_noun("hoard", "hoards")} restored",
  ]
  expect tab.is_enabled("Undo") == not (here.is_restored() or here.steps[player].to_undo.is_empty())
  expect tab.is_enabled("Redo") == not (here.is_restored() or here.steps[player].to_redo.is_empty())
}

test "two tabs that take turns at random both show what a plain model does" {
  set_time_limit(120s)
  var rng = random.new(each(1..=6)), player: Size = 0
  var model = Model {
    caves: [Cave.nook, :den].map(cave => CaveModel { cave, squares: blank(cave) }),
  }

  tabs = [open_still_tab(), open_still_tab()]
  for _ in 0..40 {
    if rng.chance(0.15) { player = 1 - player }
    is_done = model.here().is_restored() and rng.chance(0.3)
    turn = if is_done { Turn.go_on } else { turns[rng.below(turns.size)] }
    model.take_turn(turn, player, tabs[player], edit rng)
    for index, tab in tabs { model.expect_shown(index, tab) }
  }
}
