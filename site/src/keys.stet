// The keyboard's shortcuts. The keys that work on a square are in square_keys.stet.
import widgets/shortcuts { Command }
import ./advice
import ./game
import ./rules/grid { Wall }
import ./rules/slide { Thing }
import ./tilt
import ./tool

pub type Shortcut = choose(Thing) | pencil | tilt(Wall) | hint | keep_chalk | undo | redo

pub const commands: List<Command<Shortcut>> = [
  Command { id: :choose(:coin), label: "Choose the coin", keys: "1" },
  Command { id: :choose(:gem), label: "Choose the gem", keys: "2" },
  Command { id: :choose(:cup), label: "Choose the cup", keys: "3" },
  Command { id: :choose(:empty), label: "Choose Empty", keys: "4" },
  Command { id: :pencil, label: "Switch the pencil on or off", keys: "p" },
  Command { id: :tilt(:left), label: "Tilt left", keys: "l" },
  Command { id: :tilt(:door), label: "Tilt to the door", keys: "d" },
  Command { id: :hint, label: "Ask for a hint", keys: "h" },
  Command { id: :keep_chalk, label: "Keep her chalk", keys: "k" },
  Command { id: :undo, label: "Undo", keys: "mod+z" },
  Command { id: :redo, label: "Redo", keys: "mod+shift+z" },
]

var listener = shortcuts.Listener()

pub fn press(event: KeyEvent) {
  shortcut = @listener.press(event, commands) else return

  // A held key would flick the pencil, rock the floor, or spend every hint there is.
  if event.repeat and shortcut is :pencil | :tilt(_) | :hint { return }
  match shortcut {
    :choose(thing) => tool.choose(thing)
    :pencil => tool.toggle_pencil()
    :tilt(wall) => tilt.toggle(wall)
    :hint => advice.ask()
    :keep_chalk => advice.keep_chalk()
    :undo => game.undo_step()
    :redo => game.redo_step()
  }
}
