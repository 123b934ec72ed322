// What a press on the floor puts down, and whether it only pencils that in.
import ./rules/slide { Thing }

pub var chosen = Thing.coin
pub var is_pencil_on = false

pub fn choose(thing: Thing) { @chosen = thing }

pub fn toggle_pencil() { @is_pencil_on = not @is_pencil_on }
