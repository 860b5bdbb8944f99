// Decides when the game is played, and for how long.
//
// A moment is a Duration since the page loaded, so that the gaps between moments add up exactly.
// The browser's milliseconds go no further than `moment_of`, and the game is told only of seconds.
import browser
import ./commands
import ./game

// A longer gap between frames is a freeze, such as a computer's sleep, and counts as this long.
const longest_frame = 1s

// What the lamp offers is good for this long.
const lamp_life = 250ms

// The moment that the game has been played up to.
var played_to = now()

// `time_stamp` is a frame's or an event's.
pub fn moment_of(time_stamp: F64) -> Duration {
  Duration.from_float_seconds(time_stamp / 1000.0) else panic("a moment isn't finite")
}

pub fn now() -> Duration { moment_of(window.performance.now()) }

// The time since the game was last played won't be played at all.
pub fn skip_to_now() { @played_to = now() }

// Whatever changes how time passes goes through this, such as a press or a dialog. The time before
// `moment` is played as things were, so that the frames don't affect how long a hold or a pause
// lasts.
pub fn change_at(moment: Duration, change: fn()) {
  claim play_until(moment) called

  play_until(moment)
  make(change)
}

// The lamp answers a change without waiting for a frame.
fn make(change: fn()) {
  change()
  game.light_lamp()
}

task run_frames {
  @played_to = moment_of(await Window.next_frame())
  loop {
    play_until(moment_of(await Window.next_frame()))
    if commands.popup is none { game.light_lamp() }
  }
}

// A hidden tab gets no frames, and the docking stands still meanwhile.
task skip_hidden_time {
  loop {
    await Window.wait_for(["visibilitychange"])
    skip_to_now()
  }
}

fn play_until(moment: Duration) {
  var left = min(moment - @played_to, longest_frame)
  if left <= 0s { return }
  @played_to = moment
  if commands.popup is not none or not Window.is_visible() { return }

  // A press takes up what the lamp offers, so that mustn't grow stale in a long frame.
  while left > lamp_life {
    game.advance(lamp_life.float_seconds())
    game.light_lamp()
    left -= lamp_life
  }

  game.advance(left.float_seconds())
}
