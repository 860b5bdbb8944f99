// The game's sounds, and when each is heard. Each is a few short tones.
import storage
import ./rules/docking { Docking }
import ./rules/survey { Damage, Verdict }
import ./speaker { Speaker, Tone, Wave }

const stroke_seconds = 0.15

live setting = storage.slot("sound", true)

pub live is_on = @setting.value

pub fn toggle() { @setting.set(not @is_on) }

// A browser allows sound only from a key press, a click or a lifted finger, so each calls this.
pub fn wake() {
  if @is_on { speaker.wake() }
}

pub fn hush() { Speaker.hush() }

pub fn of_touches(before: Docking, now: Docking) {
  for _ in before.touch_count..now.touch_count { thud() }
}

// Each fitting has its own crunch, and the blocks that give way in a frame share one.
pub fn of_damage(before: Damage, now: Damage) {
  for _ in before.fittings.size..now.fittings.size { crunch() }
  if now.blocks.size > before.blocks.size { crunch() }
}

// The pump and the inflow are heard at each stroke, and the inflow as it begins too. The frame
// lasted for `seconds`, and ended at `time`.
pub fn of_water(before: Docking, now: Docking, time: F64, seconds: F64) {
  is_stroke = time.floor_mod(stroke_seconds) < seconds
  if now.flow > 0.0 and is_stroke { chug(now.flow) }
  if now.is_filling and (is_stroke or not before.is_filling) { gurgle(time) }
}

// The dockmaster's bell rings once for each star.
pub fn of_verdict(verdict: Verdict) {
  if verdict.stars == 0 { tone(:triangle, 147.0, 110.0, 0.9, 0.2) }
  for i, pitch in [523.25, 659.25, 783.99][..verdict.stars] {
    tone(:sine, pitch, pitch, 1.4, 0.16, delay: 0.2 * F64(i))
    tone(:sine, 2.76 * pitch, 2.76 * pitch, 0.5, 0.03, delay: 0.2 * F64(i))
  }
}

// One stroke of the pump.
fn chug(flow: F64) { tone(:triangle, 70.0 + 50.0 * flow, 45.0, 0.13, 0.22 * flow) }

// A moment of water pouring in, as a few bubbles. `time` is in seconds, and varies their pitch.
fn gurgle(time: F64) {
  for i in 0..3 {
    pitch = 420.0 + 160.0 * (37.0 * time + 2.0 * F64(i)).sin()
    tone(:sine, pitch, 1.9 * pitch, 0.09, 0.1, delay: 0.05 * F64(i))
  }
}

fn thud() {
  tone(:sine, 110.0, 35.0, 0.6, 0.6)
  tone(:triangle, 220.0, 70.0, 0.15, 0.2)
}

fn crunch() {
  for i, pitch in [310.0, 173.0, 427.0, 139.0, 251.0, 97.0] {
    tone(:sawtooth, pitch, pitch * 0.4, 0.22, 0.09, delay: 0.045 * F64(i))
  }
}

fn tone(wave: Wave, from: F64, to: F64, seconds: F64, volume: F64, delay: F64 = 0.0) {
  if @is_on {
    Speaker.play(Tone { wave, from, to, seconds, volume, delay })
  }
}
