// The extractor's noises, which are all made on the spot.
import browser
import storage
import ./motion { Spin }

live saved_choice = storage.slot("sound", true)
pub live is_on = @saved_choice.value

// A browser allows sound only after a click or a key press, so this is made for the first one.
var audio: AudioContext? = none

// A spin's sounds are all set up when it starts, and go through this so that they can be cut off.
var spin_output: GainNode? = none

// The notes of a rising C major chord, in hertz.
const fanfare = [523.25, 659.25, 783.99, 1046.5, 1318.5, 1568.0]

pub fn toggle() {
  @saved_choice.set(not @is_on)
  hush()
}

pub fn hush() {
  if @spin_output is some(output) { output.disconnect() }
  @spin_output = none
}

// Wood on wood, as a frame drops into its slot.
pub fn knock() {
  context = speaker() else return
  pluck(context, context.destination, 210.0, delay: 0.0, volume: 0.2, length: 0.09)
  pluck(context, context.destination, 160.0, delay: 0.08, volume: 0.2, length: 0.12)
}

pub fn play_spin(spin: Spin) {
  context = speaker() else return
  output = GainNode(context)
  output.connect(context.destination)
  @spin_output = output

  hum(context, output, spin)
  loudness = min(0.45, spin.pull.length() * 0.08 + if spin.run == :walk { 0.2 } else { 0.0 })
  if loudness > 0.0 {
    for delay in spin.turn_times() {
      pluck(context, output, 82.0, delay: delay, volume: loudness, length: 0.2)
    }
  }

  if spin.run == :harvest {
    for i, pitch in fanfare {
      pluck(context, output, pitch, delay: 5.2 + F64(i) * 0.17, volume: 0.11, length: 1.5)
    }
  }
}

fn speaker() -> AudioContext? {
  if not @is_on { return none }
  if @audio is none and window.supports("AudioContext") { @audio = AudioContext() }
  @audio
}

// The gears rise in pitch as the basket speeds up, and fall again.
fn hum(context: AudioContext, output: AudioNode, spin: Spin) {
  (start, length) = (context.current_time, spin.run.seconds)
  tone = OscillatorNode(context, type: :triangle)
  tone.frequency.set_value_at_time(50, start)
  tone.frequency.linear_ramp_to_value_at_time(
    110.0 * F64(spin.run.turns) / length,
    start + length / 2.0,
  )
  tone.frequency.linear_ramp_to_value_at_time(50, start + length)

  envelope = GainNode(context)
  envelope.gain.set_value_at_time(0, start)
  envelope.gain.linear_ramp_to_value_at_time(0.09, start + length / 2.0)
  envelope.gain.linear_ramp_to_value_at_time(0, start + length)
  tone.connect(envelope)
  envelope.connect(output)
  tone.start(start)
  tone.stop(start + length)
}

fn pluck(
  context: AudioContext,
  output: AudioNode,
  pitch: F64,
  delay: F64 = 0.0,
  volume: F64 = 0.2,
  length: F64 = 0.2,
) {
  start = context.current_time + delay
  tone = OscillatorNode(context, frequency: pitch, type: :triangle)
  envelope = GainNode(context)
  envelope.gain.set_value_at_time(volume, start)
  envelope.gain.exponential_ramp_to_value_at_time(0.001, start + length)
  tone.connect(envelope)
  envelope.connect(output)
  tone.start(start)
  tone.stop(start + length)
}
