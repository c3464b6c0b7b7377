// The game's sounds, which are all made on the spot from tones and noise.
import browser
import storage
import ./scene/brush { scatter }

live muted = storage.slot("causeway-muted", false)
pub live is_on = not @muted.value

// A browser allows sound only after a click or a key press, so this is made for the first sound.
var audio: AudioContext? = none
var noise: AudioBuffer? = none

pub fn toggle() { @muted.set(@is_on) }

pub fn lob(units: Int) {
  context = speaker() else return
  pitch = 190.0 - F64(units) * 1.6
  tone = OscillatorNode(context, frequency: pitch, type: :triangle)
  tone.frequency.exponential_ramp_to_value_at_time(pitch * 3.0, context.current_time + 0.25)
  play(context, tone, tone, 0.3, 0.35)
}

pub fn sizzle(units: Int) {
  context = speaker() else return
  thud = OscillatorNode(context, frequency: 130.0 - F64(units))
  play(context, thud, thud, 0.4, 0.4)

  if @noise is none { @noise = make_noise(context) }
  hiss = AudioBufferSourceNode(context, buffer: @noise)
  treble = BiquadFilterNode(context, type: :bandpass, frequency: 4200.0)
  hiss.connect(treble)
  play(context, hiss, treble, 0.14, 1.2 + F64(units) * 0.025)
}

pub fn hoof() {
  context = speaker() else return
  tap = OscillatorNode(context, frequency: 620.0 + F64(Random.below(200)), type: :triangle)
  play(context, tap, tap, 0.1, 0.07)
}

pub fn verdict(has_crossed: Bool) {
  context = speaker() else return
  tune: List<F64> = if has_crossed { [523.3, 659.3, 784.0, 1046.5] } else { [311.1, 233.1] }
  for at, pitch in tune {
    note = OscillatorNode(context, frequency: pitch, type: :triangle)
    play(context, note, note, 0.18, 0.8, delay: F64(at) * 0.14)
  }
}

fn speaker() -> AudioContext? {
  if not @is_on { return none }
  if @audio is none and window.supports("AudioContext") { @audio = AudioContext() }
  @audio
}

fn make_noise(context: AudioContext) -> AudioBuffer {
  rate = 22050
  samples = List.filled_by(3 * rate, at => F32(scatter(at) * 2.0 - 1.0))
  buffer = context.create_buffer(1, samples.size, rate)
  buffer.copy_to_channel(samples, 0)
  buffer
}

// Starts `source`, and lets what comes out of `output` die away.
fn play(
  context: AudioContext,
  source: AudioScheduledSourceNode,
  output: AudioNode,
  volume: F64,
  seconds: F64,
  delay: F64 = 0.0,
) {
  start = context.current_time + delay
  fade = GainNode(context, gain: 0.0)
  fade.gain.set_value_at_time(volume, start)
  fade.gain.exponential_ramp_to_value_at_time(0.001, start + seconds)
  output.connect(fade)
  fade.connect(context.destination)
  source.start(start)
  source.stop(start + seconds)
}
