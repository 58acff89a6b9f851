// Makes the page's sounds with Web Audio. It's behind a port, so that tests can listen.
import browser
import random
import ./score { Wave }

pub port Speaker {
  play(waves: [Wave])
  scrape(seconds: F64)

  // Damps whatever is sounding, as a hand on the bell would.
  hush()
}

pub data WebSpeaker {}

// Every sound goes through the damper, and then through the limiter, which stops loud ones
// clipping.
data Output { context: AudioContext, damper: GainNode, limiter: DynamicsCompressorNode }

// A browser allows sound only after a click or a key press, so this is made for the first sound.
var output: Output? = none

pub WebSpeaker is Speaker {
  fn play(self, waves: [Wave]) {
    out = open_output() else return

    // The waves share a start that's just ahead, or a true tone and its twin might cancel out.
    start = out.context.current_time + 0.03
    for wave in waves { sound_wave(out, wave, start) }
  }

  fn scrape(self, seconds: F64) {
    out = open_output() else return
    source = AudioBufferSourceNode(out.context, buffer: rasp(out.context, seconds))
    filter = BiquadFilterNode(out.context, type: :bandpass, frequency: 2800, q: 3)
    source.connect(filter)
    filter.connect(out.damper)
    source.start()
  }

  fn hush(self) { replace_damper() }
}

fn replace_damper() {
  out = @output else return
  out.damper.gain.set_target_at_time(0, out.context.current_time, 0.02)
  @output = with_new_damper(out.context, out.limiter)
}

fn open_output() -> Output? {
  if @output is none and window.supports("AudioContext") {
    context = AudioContext()
    @output = with_new_damper(context, new_limiter(context))
  }

  out = try @output
  wake(out.context)
  out
}

fn new_limiter(context: AudioContext) -> DynamicsCompressorNode {
  limiter = DynamicsCompressorNode(context, threshold: -6, knee: 3, ratio: 20, attack: 0.001)
  limiter.connect(context.destination)

  // Chromium's limiter starts shut, and at its usual pace would muffle the first sound.
  limiter.release.set_value_at_time(0, context.current_time)
  limiter.release.set_value_at_time(0.25, context.current_time + 0.03)
  limiter
}

// A phone suspends the page's sound for a call or a locked screen, and doesn't start it again.
action wake(context: AudioContext) {
  restart if running

  // If the browser refuses, the next sound asks again.
  await context.resume() catch _ {}
}

fn with_new_damper(context: AudioContext, limiter: DynamicsCompressorNode) -> Output {
  damper = GainNode(context)
  damper.connect(limiter)
  Output { context, damper, limiter }
}

fn sound_wave(out: Output, wave: Wave, start: F64) {
  oscillator = OscillatorNode(out.context, frequency: wave.hertz)
  envelope = GainNode(out.context, gain: 0)
  envelope.gain.set_value_at_time(0, start)
  envelope.gain.linear_ramp_to_value_at_time(wave.gain, start + 0.004)
  envelope.gain.exponential_ramp_to_value_at_time(wave.gain / 500.0, start + wave.seconds)
  oscillator.connect(envelope)
  envelope.connect(out.damper)
  oscillator.start(start)
  oscillator.stop(start + wave.seconds)
}

// Noise that swells and fades, and chatters as a lathe's tool does.
fn rasp(context: AudioContext, seconds: F64) -> AudioBuffer {
  length = (seconds * context.sample_rate).to_int() else panic("a cut is brief")
  var rng = random.new(0), samples = List<F32>()
  for i in 0..length {
    progress = F64(i) / F64(length)
    swell = progress * (1.0 - progress)
    chatter = 1.0 + 0.5 * (progress * 110.0).sin()
    samples.push(F32((rng.float() * 2.0 - 1.0) * swell * chatter))
  }

  buffer = AudioBuffer(length: length, sample_rate: context.sample_rate)
  buffer.copy_to_channel(samples, 0)
  buffer
}
