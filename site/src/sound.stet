// The page's sounds, which are all made of bell-like notes.
import browser
import storage
import ./rules/notes { Notes }
import ./rules/slide { Thing }

live setting = storage.slot("sliding-hoard-sound", true)

pub live is_on = @setting.value

// A browser allows sound only after a click or a key press, so this is made for the first note.
var audio: AudioContext? = none

pub fn toggle() { @setting.set(not @is_on) }

table pitch_of(thing: Thing) -> F64 {
  :empty => 196.0
  :coin  => 1568.0
  :gem   => 1175.0
  :cup   => 659.0
}

pub fn clink(thing: Thing, delay: F64 = 0.0) {
  ring(pitch_of(thing), delay, if thing == :empty { 0.08 } else { 0.35 })
}

// Several squares can change at once, and then they sound one after another.
pub fn clink_placed(before: Notes, after: Notes) {
  placed = after.spots()
    .filter(spot => after.at(spot) != before.at(spot))
    .filter_map(spot => after.at(spot))
  for i, thing in placed { clink(thing, delay: 0.03 * F64(i)) }
}

pub fn fanfare() {
  for i, pitch in [392.0, 494.0, 587.0, 784.0, 988.0, 1175.0] {
    ring(pitch, 0.15 + 0.1 * F64(i), 1.2)
  }
}

// An overtone that isn't a whole multiple of the pitch is what makes a note sound like metal.
fn ring(pitch: F64, delay: F64, seconds: F64) {
  if not @is_on { return }
  if @audio is none and window.supports("AudioContext") { @audio = AudioContext() }
  context = @audio else return
  start = context.current_time + delay
  for (multiple, loudness) in [(1.0, 0.08), (2.76, 0.02)] {
    tone = OscillatorNode(context, frequency: pitch * multiple)
    volume = GainNode(context)
    volume.gain.set_value_at_time(loudness, start)
    volume.gain.exponential_ramp_to_value_at_time(0.0001, start + seconds)
    tone.connect(volume)
    volume.connect(context.destination)
    tone.start(start)
    tone.stop(start + seconds)
  }
}
