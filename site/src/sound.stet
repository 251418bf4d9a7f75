// Each boat has a bell, tuned to the harmonic of its seats, so every split has its own chord.
import browser
import ./settings
import ./week { Trip }

const fundamental = 220.0
const highest_bell = 880.0

// A browser allows sound only after a click or a key press, so this is made for the first note.
var audio: AudioContext? = none

pub fn cast_off(trip: Trip) {
  ring(bell(trip.small))
  ring(bell(trip.large), delay: 0.12)
}

pub fn give_up() {
  ring(196.0)
  ring(138.6, delay: 0.22)
}

// A pitch that would be shrill is brought down by whole octaves.
fn bell(seats: Int) -> F64 {
  var frequency = fundamental * F64(seats)
  while frequency > highest_bell { frequency /= 2.0 }
  frequency
}

expect bell(3) == 660.0
expect bell(41) == 563.75

fn ring(frequency: F64, delay: F64 = 0.0) {
  if settings.is_muted { return }
  if @audio is none and window.supports("AudioContext") { @audio = AudioContext() }
  context = @audio else return
  start = context.current_time + delay
  tone = OscillatorNode(context, frequency: frequency, type: :triangle)
  volume = GainNode(context, gain: 0.0)
  volume.gain.set_value_at_time(0.12, start)
  volume.gain.exponential_ramp_to_value_at_time(0.001, start + 1.0)
  tone.connect(volume)
  volume.connect(context.destination)
  tone.start(start)
  tone.stop(start + 1.0)
}
