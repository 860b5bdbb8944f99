// The game's sounds, each of which is a few short tones.
import browser
import storage
import ./rules/survey { Verdict }

live setting = storage.slot("sound", true)

pub live is_on = @setting.value

var audio: AudioContext? = none

pub fn toggle() { @setting.set(not @is_on) }

// A browser allows sound only from a key press, a click or a lifted finger, so each calls this.
pub action wake() {
  overlap if running

  if not @is_on or not window.supports("AudioContext") { return }
  context = @audio else {
    @audio = AudioContext()
    return
  }

  // A new context starts by itself if it may. If the browser refuses again, the game goes on in
  // silence.
  if context.state != :running {
    await context.resume() catch _ { return }
  }
}

// One stroke of the pump.
pub fn chug(flow: F64) { tone(:triangle, 70.0 + 50.0 * flow, 45.0, 0.13, 0.22 * flow) }

pub fn thud() {
  tone(:sine, 110.0, 35.0, 0.6, 0.6)
  tone(:triangle, 220.0, 70.0, 0.15, 0.2)
}

pub fn crunch() {
  for i, pitch in [310.0, 173.0, 427.0, 139.0, 251.0, 97.0] {
    tone(:sawtooth, pitch, pitch * 0.4, 0.22, 0.09, delay: 0.045 * F64(i))
  }
}

// The dockmaster's bell rings once for each star.
pub fn ring(verdict: Verdict) {
  if verdict.stars == 0 { tone(:triangle, 147.0, 110.0, 0.9, 0.2) }
  for i, pitch in [523.25, 659.25, 783.99][..verdict.stars] {
    tone(:sine, pitch, pitch, 1.4, 0.16, delay: 0.2 * F64(i))
    tone(:sine, 2.76 * pitch, 2.76 * pitch, 0.5, 0.03, delay: 0.2 * F64(i))
  }
}

// A tone that slides from one pitch to another as it dies away.
fn tone(shape: OscillatorType, from: F64, to: F64, seconds: F64, volume: F64, delay: F64 = 0.0) {
  context = @audio else return
  if not @is_on or context.state != :running { return }

  start = context.current_time + delay
  source = OscillatorNode(context, type: shape)
  source.frequency.set_value_at_time(from, start)
  source.frequency.exponential_ramp_to_value_at_time(to, start + seconds)
  level = GainNode(context, gain: 0)
  level.gain.set_value_at_time(0.0001, start)
  level.gain.linear_ramp_to_value_at_time(max(volume, 0.0001), start + 0.008)
  level.gain.exponential_ramp_to_value_at_time(0.0001, start + seconds)
  source.connect(level)
  level.connect(context.destination)
  source.start(start)
  source.stop(start + seconds)
}
