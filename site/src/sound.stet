// The patter of rice and the clerk's bell, made in the browser without any recordings.
import browser
import storage
import ./rules/tally { Grade }

live muted = storage.slot("muted", false)
pub live is_muted = @muted.value

// A browser allows sound only after a click or a key press, so this is made for the first one.
var audio: AudioContext? = none

pub fn toggle() { @muted.set(not @muted.value) }

// Rice patters at one rate however fast it runs, so the ear learns neither the count nor the pace.
const ticks_per_second = 24.0

pub fn is_tick_due(from_seconds: F64, to_seconds: F64) -> Bool {
  (to_seconds * ticks_per_second).floor() > (from_seconds * ticks_per_second).floor()
}

// Each tick is a little late, so that the beat doesn't sound like a machine's.
pub fn patter() {
  pitch = 2200.0 + F64(Random.below(2600))
  ring(pitch, volume: 0.035, seconds: 0.025, delay: F64(Random.below(40)) / 1000.0)
}

// The steps rise in pitch as the rows fill.
pub fn step(rows: Int) {
  ring(330.0 * (F64(rows) / 24.0).exp2(), volume: 0.06, seconds: 0.06)
}

pub fn bell(grade: Grade) {
  for i, pitch in tune(grade) {
    ring(pitch, volume: 0.09, seconds: 0.7, delay: 0.11 * F64(i))
  }
}

table tune(grade: Grade) -> List<F64> {
  :exact => [523.25, 659.25, 783.99, 1046.5]
  :close => [523.25, 783.99]
  :fair  => [440.0]
  :wide  => [293.66, 220.0]
}

// Asks the browser to allow sound. It gives no answer until it does, and a refusal just means
// silence.
pub action wake() {
  restart if running

  if @is_muted or not window.supports("AudioContext") { return }
  if @audio is none { @audio = AudioContext() }
  context = @audio else return
  if context.state != :running {
    await context.resume() catch _ {}
  }
}

fn ring(pitch: F64, volume: F64 = 0.1, seconds: F64 = 0.1, delay: F64 = 0.0) {
  wake()
  context = @audio else return

  // Until sound is allowed its clock stands still, and every note would wait for the same moment.
  if @is_muted or context.state != :running { return }
  start = context.current_time + delay
  tone = OscillatorNode(context, frequency: pitch, type: :triangle)
  loudness = GainNode(context)
  loudness.gain.set_value_at_time(volume, start)
  loudness.gain.exponential_ramp_to_value_at_time(0.0005, start + seconds)
  tone.connect(loudness)
  loudness.connect(context.destination)
  tone.start(start)
  tone.stop(start + seconds)
}
