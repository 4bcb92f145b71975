// A note for each move. Smaller crabs ring higher, so a rush runs up the scale.
import browser
import ./rules/fit { Millimeters, largest_size }

const lowest_hertz = 196.0

// These are semitones. Any notes of a pentatonic scale sound well together.
const scale = [0, 2, 4, 7, 9]

pub var is_on = false
var audio: AudioContext? = none

// A browser allows sound only after a click or a key press, so call this from one.
pub fn toggle() {
  @is_on = not @is_on
  if @audio is none and window.supports("AudioContext") { @audio = AudioContext() }
}

// Neighbors in a line are at least 3 mm apart, so each gets a note of its own.
fn pitch_of(size: Millimeters) -> F64 {
  note = (largest_size - size) / 3
  semitones = note / scale.size * 12 + scale[note % scale.size]
  lowest_hertz * (2.0).pow(F64(semitones) / 12)
}

pub fn ring(size: Millimeters) {
  context = @audio else return
  if not @is_on { return }

  now = context.current_time
  tone = OscillatorNode(context, frequency: pitch_of(size), type: :sine)
  volume = GainNode(context)
  volume.gain.set_value_at_time(0, now)
  volume.gain.linear_ramp_to_value_at_time(0.12, now + 0.01)
  volume.gain.exponential_ramp_to_value_at_time(0.001, now + 1.2)
  tone.connect(volume)
  volume.connect(context.destination)
  tone.start(now)
  tone.stop(now + 1.2)
}
