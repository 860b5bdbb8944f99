// What plays the game's tones. It's a port, so that a test can listen.
import browser

pub type Wave = sine | triangle | sawtooth

// It starts after `delay` seconds, and slides from one pitch to another as it dies away.
pub data Tone { wave: Wave, from: F64, to: F64, seconds: F64, volume: F64, delay: F64 }

pub port Speaker {
  play(tone: Tone)

  // Cuts off every tone that's sounding, or waiting to.
  hush()
}

pub data WebAudio {}

pub WebAudio is Speaker {
  fn play(self, tone: Tone) { start(tone) }

  fn hush(self) { unplug() }
}

var audio: AudioContext? = none

// The tones since the last hush all go through this.
var output: GainNode? = none

pub action wake() {
  overlap if running

  if not window.supports("AudioContext") { return }
  context = @audio else {
    @audio = AudioContext()
    return
  }

  // A new context starts by itself if it may. If the browser refuses again, the game goes on in
  // silence.
  if context.state != :running {
    await context.resume() catch _ { return }
  }
}

table oscillator_type(wave: Wave) -> OscillatorType {
  :sine     => :sine
  :triangle => :triangle
  :sawtooth => :sawtooth
}

fn start(tone: Tone) {
  context = @audio else return
  if context.state != :running { return }

  begins = context.current_time + tone.delay
  ends = begins + tone.seconds
  source = OscillatorNode(context, type: oscillator_type(tone.wave))
  source.frequency.set_value_at_time(tone.from, begins)
  source.frequency.exponential_ramp_to_value_at_time(tone.to, ends)
  level = GainNode(context, gain: 0)
  level.gain.set_value_at_time(0.0001, begins)
  level.gain.linear_ramp_to_value_at_time(max(tone.volume, 0.0001), begins + 0.008)
  level.gain.exponential_ramp_to_value_at_time(0.0001, ends)
  source.connect(level)
  level.connect(output_of(context))
  source.start(begins)
  source.stop(ends)
}

fn output_of(context: AudioContext) -> GainNode {
  if @output is some(output) { return output }
  fresh = GainNode(context)
  fresh.connect(context.destination)
  @output = fresh
  fresh
}

fn unplug() {
  if @output is some(output) { output.disconnect() }
  @output = none
}
