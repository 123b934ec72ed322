// Two tabs take random turns at one game, and after each turn both have to show what a plain model
// does. That covers the page's own state, which lies between the controls and the proved rules.
import random
import test_tabs { BrowserTab, css, wait }
import ./playing { enter_cave, floor, open_still_tab }
import ./rules/caves { Cave }
import ./rules/notation { hoard_text }

with test_tabs

// A floor is a letter for each square, in reading order.
type Squares = List<u8>

data Steps { to_undo: List<Squares> = [], to_redo: List<Squares> = [] }

// Each tab has its own steps in each cave.
data CaveModel {
  cave: Cave,
  number: Int = 1,
  squares: Squares,
  steps: List<Steps> = [Steps {}, Steps {}],
}

data Model { caves: List<CaveModel>, shown: Size = 0 }

fn blank(cave: Cave) -> Squares { List.filled(cave.size * cave.size, u8('_')) }

fn CaveModel.hoard(self) -> Squares {
  hoard_text(@cave.puzzle(@number)).bytes.filter(letter => letter != ' ')
}

fn CaveModel.is_restored(self) -> Bool {
  @squares.map(letter => if letter == '_' { u8('.') } else { letter }) == @hoard()
}

fn Model.here(self) -> CaveModel { @caves[@shown] }

fn Model.write(edit self, player: Size, squares: Squares) {
  @caves[@shown].squares = squares
  @caves[@shown].steps[1 - player] = Steps {}
}

fn Model.step_to(edit self, player: Size, squares: Squares) {
  here = @here()
  if here.is_restored() or squares == here.squares { return }
  @caves[@shown].steps[player].to_undo.push(here.squares)
  @caves[@shown].steps[player].to_redo.clear()
  @write(player, squares)
}

fn Model.press(edit self, player: Size, tab: BrowserTab, at: Size, letter: u8) {
  size = @here().cave.size
  tab.press("{("ogu.".bytes.find(letter) else panic("it's a thing's letter")) + 1}")
  tab.click(css("#square-{at / size}-{at % size}"))
  var squares = @here().squares
  squares[at] = if squares[at] == letter { '_' } else { letter }
  @step_to(player, squares)
}

type Turn = press | solve | undo | redo | clear | tilt | hint | go_on | change_cave | reload

const turns: List<Turn> = [
  :press, :press, :press, :press, :undo, :undo, :undo, :redo, :redo, :clear, :tilt, :solve, :go_on,
  :change_cave, :change_cave, :change_cave, :hint, :reload,
]

fn Model.take_turn(edit self, turn: Turn, player: Size, tab: BrowserTab, edit rng: random.Rng) {
  here = @here()
  match turn {
    :press => @press(player, tab, rng.below(here.squares.size), "ogu."[rng.below(4)])
    :solve => for at, letter in here.hoard() {
      if here.squares[at] != letter and (here.squares[at] != '_' or letter != '.') {
        @press(player, tab, at, letter)
      }
    }
    :undo => {
      tab.press("ctrl+z")
      if here.is_restored() { return }
      earlier = @caves[@shown].steps[player].to_undo.pop() else return
      @caves[@shown].steps[player].to_redo.push(here.squares)
      @write(player, earlier)
    }
    :redo => {
      tab.press("ctrl+shift+z")
      if here.is_restored() { return }
      later = @caves[@shown].steps[player].to_redo.pop() else return
      @caves[@shown].steps[player].to_undo.push(here.squares)
      @write(player, later)
    }
    :clear => {
      if tab.is_enabled("Clear") { tab.click("Clear") }
      @step_to(player, blank(here.cave))
    }
    :tilt => {
      key = if rng.chance(0.5) { "l" } else { "d" }
      tab.press(key)
      wait(100ms)
      tab.press(key)
    }
    :hint => if tab.is_visible("Hint") { tab.press("h") }
    :go_on => {
      if tab.is_visible("Next hoard") { tab.click("Next hoard") }
      if not here.is_restored() { return }
      @caves[@shown] = CaveModel {
        cave: here.cave,
        number: here.number + 1,
        squares: blank(here.cave),
      }
    }
    :change_cave => {
      @shown = 1 - @shown
      enter_cave(tab, @here().cave.title)
    }
    :reload => {
      tab.reload()
      for edit cave in @caves { cave.steps[player] = Steps {} }
    }
  }
}

fn Model.expect_shown(self, player: Size, tab: BrowserTab) {
  here = @here()
  restored = @caves.sum(cave => cave.number - if cave.is_restored() { 0 } else { 1 })
  expect floor(tab).replace(" ", "") == here.squares.utf8_lossy()
  expect tab.texts(css(".tally span")) == [
    "{here.cave.title} hoard no. {here.number}",
    "{restored.with_noun("hoard", "hoards")} restored",
  ]
  expect tab.is_enabled("Undo") == not (here.is_restored() or here.steps[player].to_undo.is_empty())
  expect tab.is_enabled("Redo") == not (here.is_restored() or here.steps[player].to_redo.is_empty())
}

test "two tabs that take turns at random both show what a plain model does" {
  set_time_limit(120s)
  var rng = random.new(each(1..=4)), player: Size = 0
  var model = Model {
    caves: [Cave.nook, :den].map(cave => CaveModel { cave, squares: blank(cave) }),
  }

  tabs = [open_still_tab(), open_still_tab()]
  for _ in 0..40 {
    if rng.chance(0.15) { player = 1 - player }
    is_done = model.here().is_restored() and rng.chance(0.3)
    turn = if is_done { Turn.go_on } else { turns[rng.below(turns.size)] }
    model.take_turn(turn, player, tabs[player], edit rng)
    for index, tab in tabs { model.expect_shown(index, tab) }
  }
}
