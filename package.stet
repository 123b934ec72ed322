stet 56 sha384:658c0ceddce032c2ec93ad0d6c2df790ca35b82e3f3ce2910de0543e517042ed50e513aa28f6096ac7d51be6bb79e9c1

// The sites that the page may load from or send to. It checks each address against this as it runs (stet doc NEEDS, Pages).
limits site
  may connect to self

  // Every move reaches the save by way of the game.
  only site/src/game may use site/src/saving.play
  only site/src/saving may use site/src/game.catch_up

  // Only the player's own presses change the floor. A tilt, an animation or a drawing can't.
  only site/src/squares may use site/src/press.land, site/src/press.move, site/src/press.leave, site/src/press.by_key, site/src/square_keys.handle
  only site/src/pinch may use site/src/press.lift, site/src/press.take_back
  only site/src/press may use site/src/game.open_step, site/src/game.add_to_step, site/src/game.go_back, site/src/advice.go_back
  only site/src/square_keys may use site/src/game.erase
  only site/src/controls, site/src/keys may use site/src/game.clear, site/src/game.undo_step, site/src/game.redo_step, site/src/game.next_hoard, site/src/advice.ask, site/src/advice.keep_chalk
  only site/src/advice may use site/src/game.step_to

  // The same goes for asking for her chalk, and for lifting it.
  only site/src/square_keys, site/src/sketch_rows may use site/src/advice.ask_for_chalk
  only site/src/press, site/src/square_keys may use site/src/advice.lift_chalk

  // Every canvas is a Picture, which knows when it has to be painted again.
  only site/src/picture may use site/src/art/pen.pen_for

ui site/
