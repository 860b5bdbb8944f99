// The docking that's under way, and the frame loop that moves it.
import ./pump
import ./rules/docking { Docking }
import ./rules/fleet { Ship }
import ./rules/survey { Survey }

pub var current = Docking(Ship(1))

pub live pose = @current.pose()
pub live readings = Survey(@current.ship.berth, @pose).readings

// The seconds since the page opened, which move the scenery.
pub var scenery_time = 0.0

task run_frames {
  var last_frame = await Window.next_frame()
  loop {
    now = await Window.next_frame()

    // A hidden tab gets no frames, so a long gap counts as a short one.
    seconds = min(now - last_frame, 100.0) / 1000.0
    last_frame = now
    @scenery_time += seconds
    @current.advance(seconds, pump.is_held)
  }
}
